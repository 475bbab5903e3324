// How to read the chart.
pub view Primer() {
  <section class="panel">
    <h2>"Reading the chart"</h2>
    <svg
      viewBox="0 0 300 112"
      role="img"
      aria-label="An up train waits at a siding until a down train has gone by"
    >
      <path class="siding" d="M 0 56 H 300"/>
      <text x="300" y="50" text-anchor="end">"a siding"</text>
      <text x="300" y="108" text-anchor="end">"time →"</text>
      <g class="goods">
        <path d="M 90 4 L 220 108"/>
        <text x="92" y="22" text-anchor="end">"down goods"</text>
      </g>
      <g class="express">
        <path d="M 62 108 L 90 56 H 155 L 183 4"/>
        <text x="62" y="94" text-anchor="end">"up express"</text>
        <text x="122" y="72" text-anchor="middle">"waits"</text>
      </g>
    </svg>
    <p class="muted">
      "The steeper the line, the faster the train. The track between two sidings holds one train at a "
      "time, so the next must wait, and it leaves in the very minute that its way is clear."
    </p>
  </section>
}
