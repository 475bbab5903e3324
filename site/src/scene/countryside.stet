// The sky, the hills, the fields and the track.
import math { pi }
import ../rules/line { last_mile }
import ../words
import ./landmarks { Landmark, Tree }
import ./stage { horizon, line_width, loop_end, loop_level, loop_rail, main_rail, mile_width }

// The sun crosses the scene between six in the morning and six in the evening.
pub view Sky(minute: F64) {
  live daylight = (minute - 360.0) / 720.0

  <linearGradient id="sky" x2="0" y2="1">
    <stop class="zenith" offset="0"/>
    <stop class="haze" offset="1"/>
  </linearGradient>
  <rect x="-760" width="1520" height={horizon} fill="url(#sky)"/>
  <g
    fill="#fff3b8"
    transform="translate({@daylight * 1600.0 - 800.0} {130.0 - 98.0 * (@daylight * pi).sin()})"
  >
    <circle r="27" opacity="0.4"/>
    <circle r="17"/>
  </g>
}

// The further off a layer is, the less it moves as the dog goes along the line.
pub view Distance(x: F64) {
  <g transform="translate({-x * 0.06} 0)" fill="white" opacity="0.85">
    for i in -2..6 {
      <path
        transform="translate({i * 310 + 70} {34 + (i + 2) * 37 % 30})"
        d="M 0 0 a 11 11 0 0 1 12 -13 a 17 17 0 0 1 31 -5 a 13 13 0 0 1 21 7 a 8 7 0 0 1 9 11 z"
      />
    }
  </g>
  <path class="far-hills" transform="translate({-x * 0.15} 0)" d={ridge(92.0, 150.0)}/>
  <path class="near-hills" transform="translate({-x * 0.35} 0)" d={ridge(124.0, 215.0)}/>
}

// Two waves of different lengths make a skyline that doesn't seem to repeat.
fn ridge(level: F64, wavelength: F64) -> Text {
  var path = "M -800 {horizon}"
  for x in -800..=5440 by 20 {
    angle = F64(x) / wavelength
    path.add(
      " L {x} {(level + 12.0 * angle.sin() + 6.0 * (angle * 2.3 + level).sin()).to_fixed(1)}"
    )
  }

  "{path} V {horizon} Z"
}

pub view Fields() {
  <rect class="grass" x="-760" y={horizon - 2.0} width={line_width + 1520.0} height="90"/>
  for mile in -1..last_mile {
    <g transform="translate({(F64(mile) + 0.5) * mile_width} {horizon})">
      <path class="fence" d="M -240 -5 H 240 M -240 -12 H 240"/>
      <path class="fence posts" d="M -240 -7 H 244"/>
      <Tree x={(mile + 1) * 53 % 90 - 170} size={0.85}/>
      <Tree x={(mile + 1) * 31 % 70 - 50} size={0.6}/>
      <Tree x={(mile + 1) * 71 % 110 + 60} size={1.0}/>
    </g>
  }
  for mile in 0..=last_mile {
    <g transform="translate({F64(mile) * mile_width} {horizon})">
      <Landmark place={line.place_at(mile)}/>
    </g>
  }
}

pub view Railway() {
  for mile in 0..=last_mile if line.is_siding(mile) {
    <g transform="translate({F64(mile) * mile_width} 0)">
      <Track path="M {-loop_end} {main_rail} L {-loop_level} {loop_rail} H {loop_level} L {loop_end} {main_rail}"/>
    </g>
  }
  <Track path="M -200 {main_rail} H {line_width + 200.0}"/>
  <path
    d="M -200 {main_rail} v -22 M {line_width + 200.0} {main_rail} v -22"
    stroke="#b5372e"
    stroke-width="9"
  />
}

view Track(path: Str) {
  <path class="ballast" d={path} transform="translate(0 5)"/>
  <path class="sleepers" d={path} transform="translate(0 4)"/>
  <path class="rail" d={path} transform="translate(0 1)"/>
}

pub view Lane() {
  <path class="lane" d="M -760 {stage.lane - 2.0} H {line_width + 300.0}"/>
  for mile in 0..=last_mile {
    <g class="sign" transform="translate({F64(mile) * mile_width + 150.0} 190)">
      <path d="M -52 0 v 27 M 52 0 v 27"/>
      <rect x="-72" y="-2" width="144" height="22" rx="6"/>
      <text y="14">{words.place(mile)}</text>
    </g>
  }
}
