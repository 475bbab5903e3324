// The view from beside the line.
import ../state/session
import ../state/watching
import ../words
import ./countryside { Distance, Fields, Lane, Railway, Sky }
import ./stage { mile_width }

pub view Scene() {
  live x = F64(watching.choice.mile) * mile_width

  <div id="scene" class="scene {session.season.name}">
    <svg
      viewBox="-750 0 1500 230"
      preserveAspectRatio="xMidYMax slice"
      role="img"
      aria-label="The line at {words.place(watching.choice.mile)}"
    >
      <Sky minute={F64(watching.choice.begins())}/>
      <Distance x={@x}/>
      <g class="ground" transform="translate({-@x} 0)">
        <Fields/>
        <Railway/>
        <Lane/>
      </g>
    </svg>
  </div>
}
