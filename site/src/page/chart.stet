// A chart of the dissolved forms over the last few minutes.
import ../rules/tally { Tally }
import ../rules/unit { Form }

const width = 280
const height = 96

// The scale is the first of these that the highest count fits.
const scales: [Int; _] = [1000, 2000, 3000, 5000, 8000, 14_000]
const dissolved: [Form; _] = [:nitrate, :nitrite, :ammonia]

fn scale_for(history: [Tally]) -> Int {
  scales.first_where(scale => history.all(tally => dissolved.all(form => tally.of(form) <= scale)))
    else panic("a tank holds no more than the largest scale")
}

// The points of one form's line, which fills the chart's width however short the history is.
fn line_of(history: [Tally], form: Form, scale: Int) -> Text {
  List
    .filled_by(history.size, k => {
      x = k * width / max(history.size - 1, 1)
      y = F64(height) * (1 - F64(history[k].of(form)) / F64(scale))
      "{x},{y.to_fixed(1)}"
    })
    .join(" ")
}

// `history` has a tally for each second.
pub view Chart(history: [Tally]) {
  live scale = scale_for(history)

  <figure>
    <svg
      viewBox="0 0 {width} {height}"
      role="img"
      aria-label="Ammonia, nitrite and nitrate over time"
    >
      for form in dissolved if history.size > 1 {
        line = line_of(history, form, @scale)
        <g class="form-{form.name}">
          <polygon points="0,{height} {line} {width},{height}"/>
          <polyline points={line}/>
        </g>
      }
      <text x="4" y="12">{@scale.with_commas()}</text>
    </svg>
    <figcaption class="muted">
      "In the water, over the last {max(history.size - 1, 1).with_noun("second", "seconds")}"
    </figcaption>
  </figure>
}
