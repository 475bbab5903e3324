// The chart's printed parts: its hours, its places and the plan of the track.
import ../rules/line { last_mile }
import ../rules/season { Season }
import ../words
import ./paper

pub view Grid(season: Season) {
  for minute in season.opens()..=season.closes() by 10 {
    x = paper.x(season, F64(minute))
    <line class.major={minute % 60 == 0} x1={x} x2={x} y1={paper.top} y2={paper.bottom}/>
    if minute % 60 == 0 {
      <text class="hour" x={x} y="17">{words.clock(minute)}</text>
    }
  }
  for mile in 0..=last_mile {
    y = paper.y(F64(mile))
    <line
      class.major={not line.is_single_track(mile)}
      x1={paper.left}
      x2={paper.right}
      y1={y}
      y2={y}
    />
  }
}

// This is a picture of its own, so that it stays in view when the chart scrolls on a phone.
pub view Places() {
  <svg class="places" viewBox="0 0 150 {paper.height}" aria-hidden="true">
    <path class="track" d="M 134 {paper.top} V {paper.bottom}"/>
    for mile in 0..=last_mile {
      <g transform="translate(134 {paper.y(F64(mile))})">
        <text class.major={not line.is_single_track(mile)} x="-12" y="4">{words.place(mile)}</text>
        if line.is_siding(mile) {
          <path class="track" d="M 0 -13 l 8 7 v 12 l -8 7"/>
        } else if line.is_terminus(mile) {
          <path class="track" d="M -6 0 h 12"/>
        } else {
          <circle r="2.5"/>
        }
      </g>
    }
  </svg>
}
