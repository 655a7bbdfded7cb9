// The key to the oxygen lens, from no oxygen to all that water can hold.
import ../draw/breath { bands, least_percent }

pub view OxygenScale() {
  <svg
    class="scale"
    viewBox="0 0 200 42"
    role="img"
    aria-label="Oxygen runs from orange for none, through purple and blue, to green for 100%. Bacteria stop below {least_percent}%."
  >
    // Each band is drawn over the right end of those before it.
    for band in bands key band.from {
      <rect
        x={band.from * 2}
        y="16"
        width={200 - band.from * 2}
        height="12"
        fill="rgb({band.color >> 16} {(band.color >> 8) & 255} {band.color & 255})"
      />
    }
    <line x1={least_percent * 2} y1="2" x2={least_percent * 2} y2="30"/>
    <text x={least_percent * 2 + 5} y="11" class="mark">
      "Bacteria stop below {least_percent}%"
    </text>
    <text x="0" y="41">"0%"</text>
    <text x="100" y="41" text-anchor="middle">"50%"</text>
    <text x="200" y="41" text-anchor="end">"100%"</text>
  </svg>
}
