// A moment and a position on the line, such as the one under the pointer. It may be between minutes
// and mileposts, or off the chart.
import ./line { Mile, last_mile }
import ./season { Season }
import ./sighting { Watch }

pub data Spot { minute: F64, mile: F64 }

pub fn Spot.nearest_mile(self) -> Mile { @mile.round().to_int_clamped(0, last_mile) }

pub fn Spot.watch(self, season: Season) -> Watch {
  hour = (@minute / 60.0).floor().to_int_clamped(season.first_hour, season.end_hour - 1)
  Watch { mile: @nearest_mile(), hour }
}
