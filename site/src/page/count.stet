// Where all the nitrogen is, and what that means for the fish.
import ../keeper/reading { Reading, Verdict }
import ../rules/unit { Form }

table label_of(form: Form) -> Str {
  :food    => "Food"
  :ammonia => "Ammonia"
  :nitrite => "Nitrite"
  :nitrate => "Nitrate"
  :leaf    => "Leaves"
}

pub view Count(latest: Reading) {
  live most = max(Form.all.map(form => latest.tally.of(form)).max() else 0, 1)

  <section>
    <h2>"Every unit of nitrogen"</h2>
    <dl class="count">
      for form in Form.all {
        units = latest.tally.of(form)
        <div class="form-{form.name}" style.--share="{units * 100 / @most}%">
          <dt>{label_of(form)}</dt>
          <dd>{units.with_commas()}</dd>
        </div>
      }
      <div class="muted"><dt>"Gone with old water"</dt><dd>{latest.drained.with_commas()}</dd></div>
      <div class="muted"><dt>"Pruned"</dt><dd>{latest.pruned.with_commas()}</dd></div>
      <div class="total"><dt>"All that was fed"</dt><dd>{latest.fed.with_commas()}</dd></div>
    </dl>
  </section>
}

const gasping = " Fish are gasping."

// All that might be said lies unseen behind the advice, so the box is always as tall as the longest
// line is in this font and window, and the buttons below it never move.
pub view Advice(latest: Reading) {
  <div class="advice-box">
    for verdict in Verdict.all { <p data-unseen={verdict.advice + gasping}></p> }
    <p class="advice" role="status">
      {latest.verdict.advice}
      if latest.gasping > 0 { <span class="danger">{gasping}</span> }
    </p>
  </div>
}
