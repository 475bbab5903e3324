// The ways that the player draws a train and changes it.
import ./line { Mile, stretch_count, stretch_miles }
import ./season { Season }
import ./sighting { Sighting, Watch, sighting_of }
import ./train { Direction, Kind, Train, nonstop }

// A train that never waits, and passes this mile as near this minute as the line's hours allow.
pub fn passing(kind: Kind, direction: Direction, mile: Mile, minute: Int, season: Season) -> Train {
  claim season.has_room_for(result)

  departure = minute - direction.along(mile) * kind.pace
  latest = season.closes() - 1 - stretch_count * kind.stretch_minutes()
  nonstop(kind, direction, departure.clamp(season.opens(), latest))
}

// The simplest train that fits a sighting. It waits only where it was seen waiting.
pub fn through(sighting: Sighting, watch: Watch) -> Train {
  arrived = sighting.arrived else (watch.begins() - 1)
  left = sighting.left else watch.ends()
  gone = sighting.direction.along(sighting.mile)
  starts = List.filled_by(stretch_count, leg => {
    miles_ahead = leg * stretch_miles - gone
    (if miles_ahead < 0 { arrived } else { left }) + miles_ahead * sighting.kind.pace
  })

  Train { kind: sighting.kind, direction: sighting.direction, starts }
}

pub proof fn a_train_drawn_through_a_sighting_fits_it(real: Train, watch: Watch, season: Season) {
  require season.has_room_for(real)
  claim if sighting_of(real, watch) is some(seen) {
    if through(seen, watch) returns drawn {
      sighting_of(drawn, watch) == seen and season.has_room_for(drawn)
    }
  }
}
