// A slow model of the signalman, from his rules in README.md. It lists whole trains, and strikes
// them out one at a time.
import random
import ./clues { Clues }
import ./flag { Evidence }
import ./game as games { Day, Game }
import ./line { last_mile, stretch_count }
import ./next_watch { where_next }
import ./puzzle { Number, Puzzle }
import ./season { Season }
import ./sighting { Entry, Watch, sighting_of }
import ./signalman { Signalman }
import ./track { Span }
import ./train { Direction, Kind, Train, count_of, nonstop, share }

data Trip { stretch: line.Stretch, kind: Kind, direction: Direction, enters: Int, clears: Int }

data Model { left: List<Train>, certain: List<Train>, known: Set<Trip> }

fn trip(train: Train, stretch: line.Stretch) -> Trip {
  (enters, clears) = (train.enters(stretch), train.clears(stretch))
  Trip { stretch, kind: train.kind, direction: train.direction, enters, clears }
}

fn trips(trains: [Train]) -> Set<Trip> {
  var found = Set<Trip>()
  for train in trains {
    for stretch in 0..stretch_count { found.add(trip(train, stretch)) }
  }

  found
}

// Whether the train has a flag that no wait after this leg could get rid of.
fn is_lost_by(leg: Int, train: Train, evidence: Evidence) -> Bool {
  evidence.flags_on(train).any(flag => match flag.reason {
    :unseen(_) => train.direction.along(flag.watch.mile) < 3 * leg + 3
    :obstructs(_, run) => train.direction.stretch(run.stretch()) <= leg
    :misses(_) => false
  })
}

// Every train that keeps to the line's hours and gets no flag, or none if there are too many to
// list. The waits stop just beyond the longest that any train could explain.
fn list_trains(season: Season, evidence: Evidence, limit: Int) -> List<Train>? {
  var trains = List<Train>()
  for departure in season.opens()..season.closes() {
    for kind in Kind.all {
      trains += Direction.all.map(way => nonstop(kind, way, departure))
    }
  }

  for leg in 1..stretch_count {
    trains.retain(train => season.has_room_for(train) and not is_lost_by(leg - 1, train, evidence))
    if trains.size * 23 > limit { return none }
    trains = trains.flat_map(train => List.filled_by(23, wait => {
      starts =
        List.filled_by(stretch_count, i => train.starts[i] + (if i < leg { 0 } else { wait }))
      Train { ..train, starts }
    }))
  }

  trains.filter(train => season.has_room_for(train) and evidence.flags_on(train).is_empty())
}

fn conclude(take left: List<Train>, notebook: [Entry], stationmasters_ink: [Train]) -> Model {
  var certain = Set.of(stationmasters_ink), known = trips(stationmasters_ink)
  for entry in notebook {
    for seen in entry.sightings {
      fitting = left.filter(train => sighting_of(train, entry.watch) == seen)
      if fitting is [only] { certain.add(only) }
      for stretch in 0..stretch_count {
        first = trip(fitting[0], stretch)
        if fitting.all(train => trip(train, stretch) == first) { known.add(first) }
      }
    }
  }

  Model { left, certain: certain.into_list(), known }
}

fn Model.strikes(self, train: Train, stretch: line.Stretch, made: Set<Trip>, number: Int) -> Bool {
  own = trip(train, stretch)
  if @certain.any(other => other != train and share(train, other, stretch)) { return true }
  if @known.any(
    other => other != own
      and other.stretch == stretch
      and other.enters < own.clears
      and own.enters < other.clears
  ) {
    return true
  }

  of_its_kind = @known.count(other => other.stretch == stretch and other.kind == train.kind)
  if of_its_kind == number and not @known.has(own) { return true }

  arrives = train.reaches(train.start_of(train.direction.stretch(stretch)))
  arrives < own.enters and not Kind.all.any(kind => Direction.all.any(direction => {
    enters = own.enters - 3 * kind.pace
    enters < arrives and made.has(Trip { stretch, kind, direction, enters, clears: own.enters })
  }))
}

fn reason(
  trains: [Train],
  notebook: [Entry],
  stationmasters_ink: [Train],
  timetable: [Train],
) -> Model {
  var model = conclude(trains, notebook, stationmasters_ink)
  loop {
    made = trips(model.left)
    left = model.left.filter(train => {
      number = count_of(train.kind, timetable)
      every stretch in 0..stretch_count { not model.strikes(train, stretch, made, number) }
    })

    if left.size == model.left.size { return model }
    model = conclude(left, notebook, stationmasters_ink)
  }
}

fn Model.where_next(self, game: Game) -> Watch? {
  uncertain = @left.filter(train => not @certain.has(train))
  if uncertain.is_empty() { return none }
  var watches = List<Watch>()
  for mile in 0..=last_mile {
    for hour in game.season.first_hour..game.season.end_hour { watches.push(Watch { mile, hour }) }
  }

  watches.filter(watch => not game.has_watched(watch)).min_by(watch => {
    sightings = Set.of(uncertain.filter_map(train => sighting_of(train, watch)))
    (-sightings.size, watch.hour, watch.mile)
  })
}

fn has(trips: Set<Trip>, stretch: Int, minute: Int) -> Bool {
  trips.any(one => one.stretch == stretch and one.enters <= minute < one.clears)
}

fn covers(spans: [Span], minute: Int) -> Bool { spans.any(span => span.from <= minute < span.to) }

// Fly spends most of the day near one place, and then watches at random until few enough trains are
// left for the model to list.
fn compare(season: Season, number: Number, limit: Int) {
  timetable = Puzzle(season, number).timetable
  var rng = random.new(number), days = List<Day>()
  stationmasters_ink = timetable.filter(_ => rng.below(5) == 0)
  near = 4 + rng.below(4)
  for hour in season.first_hour..season.end_hour - 1 {
    days.push(:watched(Watch { mile: near + rng.below(2), hour }))
  }

  loop {
    hour = season.first_hour + rng.below(season.end_hour - season.first_hour)
    days.push(:watched(Watch { mile: rng.below(last_mile + 1), hour }))
    notebook = games.notebook(days, timetable)
    trains =
      list_trains(season, Evidence(notebook, stationmasters_ink, timetable), limit) else continue
    model = reason(trains, notebook, stationmasters_ink, timetable)
    signalman = Signalman(Clues(season, notebook, stationmasters_ink, timetable))
    expect signalman.certain.size == model.certain.size
    expect model.certain.all(train => signalman.certain.has(train))
    expect trains.filter(train => signalman.is_left(train)) == model.left
    game = Game { season, number, days, stationmasters_ink }
    expect where_next(signalman, game) == model.where_next(game)

    made = trips(model.left)
    for track in signalman.tracks() {
      for minute in season.opens()..=season.closes() {
        is_taken = has(model.known, track.stretch, minute)
        expect covers(track.taken, minute) == is_taken
        expect covers(track.open, minute) == (not is_taken and has(made, track.stretch, minute))
      }
    }

    return
  }
}

// Most of these end with some trains still uncertain.
const puzzles: List<(Season, Number)> = [
  (:spring, 2), (:spring, 3), (:spring, 4), (:spring, 7), (:spring, 8), (:spring, 9), (:spring, 16),
  (:spring, 21), (:spring, 26), (:summer, 3), (:summer, 4), (:harvest, 4),
]

test "the signalman agrees with a model that lists every train" {
  set_time_limit(5m)
  (season, number) = puzzles[each(0..puzzles.size)]
  compare(season, number, 400_000)
}
