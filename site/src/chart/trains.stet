// A drawn train, and the marks that show what's wrong with it.
import ../rules/flag as flags { Flag }
import ../rules/line { Stretch, stretch_miles }
import ../rules/pencil { Grip }
import ../rules/season { Season }
import ../rules/signalman { Standing }
import ../rules/train { Leg, Train }
import ../words
import ./handle
import ./labels { Labeled }
import ./paper

fn points(season: Season, train: Train) -> Text {
  paper.corners(train).map(((minute, mile)) => paper.point(season, minute, mile)).join(" ")
}

pub view TrainLine(
  season: Season,
  line: Labeled,
  is_selected: Bool = false,
  is_pointed: Bool = false,
) {
  live train = line.train
  live label_x = paper.x(season, F64(line.label_at))
  live is_down = @train.direction == :down
  live edge = if @is_down { paper.top } else { paper.bottom }

  <g
    class="train {@train.kind.name} {line.medium.name}"
    class.selected={is_selected}
    class.pointed={is_pointed}
  >
    <polyline class="halo" points={points(season, @train)}/>
    <polyline class="line" points={points(season, @train)}/>
    if line.medium == :players_ink { <polyline class="ticks" points={points(season, @train)}/> }
    <path
      class="leader"
      d="M {paper.x(season, F64(@train.departure()))} {@edge} L {@label_x} {labels.foot(@train.direction)}"
    />
    <text x={@label_x} y={@edge + (if @is_down { -9.0 } else { 17.0 })}>
      {words.clock(@train.departure())}
    </text>
  </g>
}

// The signalman's word runs along the train's first stretch, so that it's clear whose it is.
pub view StandingMark(season: Season, train: Train, standing: Standing) {
  live run = F64(train.kind.pace) * paper.minute_width(season)
  live rise = if train.direction == :down { paper.row_height } else { -paper.row_height }

  <text
    class="standing {standing.name}"
    transform="translate({paper.point(season, train.departure(), train.start_of(0))}) rotate({@rise.atan2(@run).to_degrees()})"
    x={1.5 * @run.hypot(@rise)}
    y="-6"
  >
    {standing.title}
  </text>
}

// The flag stands where the drawn train comes to the watched place, and is tied to what was seen.
pub view FlagMark(season: Season, train: Train, flag: Flag) {
  live drawn_at = match flag.reason {
    :unseen(found) => flag.watch.first_minute_of(found.drawn)
    else => train.reaches(flag.watch.mile)
  }

  <g class="flag" transform="translate({paper.point(season, @drawn_at, flag.watch.mile)})">
    if flag.seen() is some(seen) {
      x = F64(flag.watch.first_minute_of(seen) - @drawn_at) * paper.minute_width(season)
      <path class="tie" d="M 0 0 H {x}"/>
      <circle class="tie" cx={x} r="10"/>
    }
    <path class="pennant" d="M 0 0 v -24 l 15 5.5 l -15 5.5"/>
  </g>
}

// This covers the stretch for the minutes in which both trains are on it.
pub view ClashZone(season: Season, first: Train, second: Train, stretch: Stretch) {
  live from = second.enters(stretch)
  live minutes = min(first.clears(stretch), second.clears(stretch)) - @from

  <rect
    class="clash-zone"
    transform="translate({paper.point(season, @from, stretch * stretch_miles)})"
    width={F64(@minutes) * paper.minute_width(season)}
    height={F64(stretch_miles) * paper.row_height}
  />
}

// The unseen train clears the stretch at one end or the other, so both ends are marked.
pub view QuestionMarks(season: Season, train: Train, leg: Leg) {
  for gone in [leg * stretch_miles, (leg + 1) * stretch_miles] {
    <g
      class="question-mark"
      transform="translate({paper.point(season, train.starts[leg], train.direction.along(gone))})"
    >
      <circle r="9"/>
      <text x="-17" y="-8">"?"</text>
    </g>
  }
}

// `pointed` is the part of the train that a press would get.
pub view Handles(season: Season, train: Train, pointed: Grip?) {
  for i, part in handle.all_on(train) key i {
    <g
      class="handle {train.kind.name}"
      class.pointed={pointed == part.grip}
      transform="translate({paper.point(season, part.minute, part.mile)}) scale({part.facing} 1)"
    >
      <rect
        y={-handle.pad_height / 2.0}
        width={handle.pad_width}
        height={handle.pad_height}
        fill="transparent"
      />
      <path d="M {handle.base} {-handle.half_base} L {handle.tip} 0 L {handle.base} {handle.half_base} z"/>
    </g>
  }
}
