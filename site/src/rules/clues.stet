// All that the signalman is told, and which timetables that allows.
import ./line { stretch_count }
import ./run { Run, run_of }
import ./season { Season }
import ./sighting { Entry, Visit, is_true_notebook, visit_of }
import ./train { Kind, Train, count_of, wait_before, waits_are_for_one_train }

// A wait begins after another train has entered the stretch ahead, and ends as that one clears it.
pub const longest_wait = Kind.goods.stretch_minutes() - 1

// `numbers` says how many trains run of each kind.
pub type Clues {
  pub readonly season: Season,
  pub readonly notebook: List<Entry>,
  pub readonly stationmasters_ink: List<Train>,
  pub readonly numbers: List<Int>,
}

pub fn Clues.new(
  season: Season,
  notebook: [Entry],
  stationmasters_ink: [Train],
  timetable: [Train],
) -> Clues {
  Clues {
    season,
    notebook,
    stationmasters_ink,
    numbers: Kind.all.map(kind => count_of(kind, timetable)),
  }
}

// For all that he's told, this could be the real timetable.
pub spec fn Clues.fit(self, timetable: [Train]) -> Bool {
  opaque
  (every train in timetable { @has_room_for(train) })
    and (every a in timetable {
      every b in timetable { a == b or keep_apart(a, b) }
    })
    and waits_are_for_one_train(timetable)
    and is_true_notebook(@notebook, timetable)
    and (every train in @stationmasters_ink { timetable.has(train) })
    and every kind: Kind {
      @numbers.get(Int(kind)) == timetable.count(train => train.kind == kind)
    }
}

spec fn Clues.has_room_for(self, train: Train) -> Bool {
  every leg in 0..stretch_count {
    @season.opens() <= train.starts[leg] < @season.closes() - train.kind.stretch_minutes()
  }
}

pub spec fn keep_apart(a: Train, b: Train) -> Bool {
  every leg in 0..stretch_count {
    every other_leg in 0..stretch_count { are_apart(run_of(a, leg), run_of(b, other_leg)) }
  }
}

pub spec fn are_apart(a: Run, b: Run) -> Bool {
  a.stretch() != b.stretch()
    or a.enters + a.kind.stretch_minutes() <= b.enters
    or b.enters + b.kind.stretch_minutes() <= a.enters
}

pub spec fn Clues.may_run(self, train: Train) -> Bool {
  claim if result { @has_room_for(train) }
  claim if result {
    every leg in 1..stretch_count { 0 <= wait_before(leg, train) <= longest_wait }
  }

  any timetable: List<Train> { @fit(timetable) and timetable.has(train) }
}

pub spec fn Clues.must_run(self, train: Train) -> Bool {
  every timetable: List<Train> {
    if @fit(timetable) { timetable.has(train) }
  }
}

pub spec fn Clues.must_be_made(self, run: Run) -> Bool {
  every timetable: List<Train> {
    if @fit(timetable) { run.is_real(timetable) }
  }
}

// This is the first reason for a flag. A train that has either of the others is struck out anyway,
// since the runs that Fly saw are known.
pub fn Clues.allow(self, visit: Visit) -> Bool {
  claim every train: Train {
    if @may_run(train) and visit == visit_of(train, visit.mile) { result }
  }

  @notebook.all(entry => if visit.seen_in(entry.watch) is some(seen) {
    entry.sightings.has(seen)
  } else {
    true
  })
}

// Two timetables that the player can't tell apart give the same clues, and he has nothing else to
// go on.
pub proof fn he_gives_nothing_away(
  season: Season,
  notebook: [Entry],
  stationmasters_ink: [Train],
  one: [Train],
  other: [Train],
) {
  require every kind: Kind {
    one.count(real => real.kind == kind) == other.count(real => real.kind == kind)
  }

  claim identical(
    Clues(season, notebook, stationmasters_ink, one),
    Clues(season, notebook, stationmasters_ink, other),
  )
}
