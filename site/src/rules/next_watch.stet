// Where the signalman would send Fly next.
import ./game as games { Game }
import ./line { last_mile }
import ./sighting { Sighting, Watch }
import ./signalman as signalmen { Signalman }

// The unwatched place and hour at which the trains that aren't certain could give the most
// different sightings. It's none if they could give none.
pub fn where_next(signalman: Signalman, game: Game) -> Watch? {
  claim if result is some(watch) {
    not game.has_watched(watch) and game.season.first_hour <= watch.hour < game.season.end_hour
  }

  var sightings = Map<Watch, Set<Sighting>>()
  for visit in signalman.uncertain_visits() {
    for hour in visit.arrives / 60..=visit.leaves / 60 {
      watch = Watch { mile: visit.mile, hour }
      if visit.seen_in(watch) is some(seen) { sightings.get_or_insert(watch, Set()).add(seen) }
    }
  }

  // A tie goes to the earliest hour, and then to the place that's nearest the town.
  var best: Watch? = none, most = 0
  for hour in game.season.first_hour..game.season.end_hour {
    for mile in 0..=last_mile {
      watch = Watch { mile, hour }
      count = sightings.get(watch)?.size else 0
      if count > most and not game.has_watched(watch) { (best, most) = (watch, count) }
    }
  }

  best
}
