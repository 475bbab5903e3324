// Where things go on the chart. Time runs across it, and the mileposts run down it.
import ../rules/line { Mile, last_mile, stretch_miles }
import ../rules/season { Season }
import ../rules/spot { Spot }
import ../rules/train { Train }

pub const row_height = 30.0
pub const left = 20.0
pub const right = 860.0
pub const top = 40.0
pub const bottom = top + F64(last_mile) * row_height
pub const width = right + 20.0
pub const height = bottom + 22.0

pub fn x(season: Season, minute: F64) -> F64 {
  left + (minute - F64(season.opens())) * minute_width(season)
}

pub fn y(mile: F64) -> F64 { top + mile * row_height }

pub fn minute_width(season: Season) -> F64 {
  (right - left) / F64(season.closes() - season.opens())
}

// A point as SVG writes it, for a path, a polyline or a translation.
pub fn point(season: Season, minute: Int, mile: Mile) -> Text {
  "{x(season, F64(minute)).to_fixed(1)},{y(F64(mile)).to_fixed(0)}"
}

// The minutes and mileposts at which a train's line may turn.
pub fn corners(train: Train) -> List<(Int, Mile)> {
  var found = List<(Int, Mile)>()
  for gone in 0..=last_mile by stretch_miles {
    mile = train.direction.along(gone)
    found.push((train.reaches(mile), mile))
    if train.wait_at(mile) > 0 { found.push((train.leaves(mile), mile)) }
  }

  found
}

pub fn spot_under(event: PointerEvent, season: Season) -> Spot {
  scale = width / event.width
  Spot {
    minute: F64(season.opens()) + (event.x * scale - left) / minute_width(season),
    mile: (event.y * scale - top) / row_height,
  }
}

pub fn distance(a: Spot, b: Spot, season: Season) -> F64 {
  ((b.minute - a.minute) * minute_width(season)).hypot((b.mile - a.mile) * row_height)
}
