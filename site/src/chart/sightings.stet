// The notebook as it appears on the chart.
import ../rules/season { Season }
import ../rules/sighting { Entry, Sighting, Watch }
import ../words
import ./paper

pub view WatchedHour(season: Season, entry: Entry) {
  <g
    class="watched"
    transform="translate({paper.point(season, entry.watch.begins(), entry.watch.mile)})"
  >
    <rect y="-11" width={60.0 * paper.minute_width(season)} height="22" rx="4"/>
  </g>
}

pub view ChosenHour(season: Season, watch: Watch) {
  <g class="chosen" transform="translate({paper.point(season, watch.begins(), watch.mile)})">
    <rect y="-13" width={60.0 * paper.minute_width(season)} height="26" rx="5"/>
  </g>
}

// A dot where the train was first seen, a bar for as long as it stood there, and an arrow at the
// slope of its speed.
pub view SightingMark(
  season: Season,
  watch: Watch,
  sighting: Sighting,
  watched_until: Int,
  is_explained: Bool,
  ...g,
) {
  live first = watch.first_minute_of(sighting)
  live stood = F64((sighting.left else watched_until) - @first) * paper.minute_width(season)
  live run = F64(sighting.kind.pace) * paper.minute_width(season)
  live rise = if sighting.direction == :down { paper.row_height } else { -paper.row_height }

  <g
    class="sighting {sighting.kind.name}"
    transform="translate({paper.point(season, @first, sighting.mile)})"
    data-tip="The {words.train_in(sighting)} {words.movement(sighting)}"
    class.explained={is_explained}
    ...
  >
    <circle class="reach" r="11"/>
    <path class="stood" d="M 0 0 h {@stood}"/>
    <path
      d="M 0 0 h 18 m -5 -4 l 5 4 l -5 4"
      transform="translate({@stood} 0) rotate({@rise.atan2(@run).to_degrees()})"
    />
    <circle r="5.5"/>
  </g>
}
