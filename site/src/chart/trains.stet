// A drawn train, and the marks that show what's wrong with it.
import ../rules/line { last_mile, stretch_miles }
import ../rules/season { Season }
import ../rules/sighting { Contradiction }
import ../rules/train { Train }
import ../words
import ./paper

fn points(season: Season, train: Train) -> Text {
  var corners = List<Text>()
  for gone in 0..=last_mile by stretch_miles {
    mile = train.direction.along(gone)
    corners.push(paper.point(season, train.reaches(mile), mile))
    if train.wait_at(mile) > 0 { corners.push(paper.point(season, train.leaves(mile), mile)) }
  }

  corners.join(" ")
}

pub view TrainLine(season: Season, train: Train, is_selected: Bool = false, ...g) {
  <g class="train {train.kind.name}" class.selected={is_selected} ...>
    <polyline class="halo" points={points(season, train)}/>
    <polyline class="line" points={points(season, train)}/>
    <text
      x={paper.x(season, F64(train.departure()))}
      y={if train.direction == :down { paper.top - 7.0 } else { paper.bottom + 16.0 }}
    >
      {words.clock(train.departure())}
    </text>
  </g>
}

// The flag stands where the drawn train would have been seen, and is tied to what was seen instead.
pub view Flag(season: Season, flag: Contradiction) {
  live drawn_at = flag.watch.first_minute_of(flag.drawn)

  <g class="flag" transform="translate({paper.point(season, @drawn_at, flag.watch.mile)})">
    if flag.seen is some(seen) {
      x = F64(flag.watch.first_minute_of(seen) - @drawn_at) * paper.minute_width(season)
      <path class="tie" d="M 0 0 H {x}"/>
      <circle class="tie" cx={x} r="10"/>
    }
    <path class="pennant" d="M 0 0 v -24 l 15 5.5 l -15 5.5"/>
  </g>
}
