// The signalman's reasoning, which strikes trains out until nothing changes.
//
// A Harvest day has room for over a billion trains, so he doesn't list them. Whether a train is
// struck out depends only on each of its runs, and on each stop between two of them. So he keeps
// the runs, and a train is left if it's made of those and may make each of its stops.
import ./clues as facts { Clues, are_apart, keep_apart, longest_wait }
import ./line { stretch_count }
import ./run { Run, all_runs, run_of, seen_runs, stop_between }
import ./season { Season }
import ./sighting { Entry, Visit, is_true_notebook }
import ./track { Track, spans }
import ./train {
  Direction, Kind, Leg, Train, is_held_by, never_share, wait_before, waits_are_for_one_train,
}

// `runs` has those of the trains left that aren't certain.
pub type Signalman {
  clues: Clues,
  pub readonly certain: List<Train>,
  pub readonly known: Set<Run>,
  pub readonly runs: Set<Run>,
}
  // At every step, he's right about each timetable that fits his clues.
  claim every train in @certain { @clues.must_run(train) }
  claim every run in @known { @clues.must_be_made(run) }
  claim every train: Train {
    if @clues.may_run(train) and not @certain.has(train) {
      every leg in 0..stretch_count { @runs.has(run_of(train, leg)) }
    }
  }
  claim every train in @certain {
    every leg in 0..stretch_count { @known.has(run_of(train, leg)) }
  }

// The train may be real, isn't yet certain and makes this run.
spec fn Signalman.may_make(self, train: Train, run: Run) -> Bool {
  @clues.may_run(train) and not @certain.has(train) and run_of(train, run.leg) == run
}

spec fn Signalman.needs(self, run: Run) -> Bool {
  any train: Train { @may_make(train, run) }
}

pub fn Signalman.new(clues: Clues) -> Signalman {
  claim result.clues == clues

  runs = Set.of(all_runs(clues.season).filter(run => run.visits().all(visit => clues.allow(visit))))
  prove every train: Train {
    if clues.may_run(train) {
      every leg in 0..stretch_count { runs.has(run_of(train, leg)) }
    }
  }

  var signalman = Signalman { clues, certain: [], known: Set(), runs }
  for train in clues.stationmasters_ink { signalman.add_certain(train) }
  seen = seen_runs(clues.notebook)
  loop {
    for run in seen { signalman.follow(run) }
    struck = signalman.runs.keys().filter(run => signalman.strikes_out(run))
    if struck.is_empty() { return signalman }
    signalman.strike(struck)
  }
}

// One strike can lead to another for dozens of turns, and nearly always close by. Chasing those
// down here saves going over the whole day for each.
fn Signalman.strike(edit self, take first: List<Run>) {
  proved require every run in first { not @needs(run) }
  claim @clues == old @clues

  var struck = first
  while not struck.is_empty() {
    invariant every run in struck { not @needs(run) }

    for run in struck { @runs.swap_remove(run) }
    nearby =
      Set.of(struck.flat_map(run => [-1, 0, 1].map(step => run.enters / longest_wait + step)))
    struck = @runs.keys().filter(run => nearby.has(run.enters / longest_wait) and @strikes_out(run))
  }
}

fn Signalman.add_certain(edit self, train: Train) {
  proved require @clues.must_run(train)
  claim @clues == old @clues

  @certain.push(train)
  for leg in 0..stretch_count { @known.add(run_of(train, leg)) }
}

fn Signalman.is_made_by_a_certain_train(self, run: Run) -> Bool {
  @certain.any(train => run_of(train, run.leg) == run)
}

// Learns what's common to all the trains left that make this run, which Fly saw. Those are just the
// ones that fit her sighting.
fn Signalman.follow(edit self, seen: Run) {
  proved require @clues.must_be_made(seen)
  claim @clues == old @clues

  if @is_made_by_a_certain_train(seen) { return }
  var starts = List<Int>()
  for leg in 0..stretch_count {
    invariant every train: Train {
      if starts.size == leg and @may_make(train, seen) {
        every done in 0..leg { starts[done] == train.starts[done] }
      }
    }

    [only] = @reachable(seen, leg).keys() else continue
    prove every train: Train {
      if @may_make(train, seen) { run_of(train, leg) == only }
    }

    prove @clues.must_be_made(only)
    @known.add(only)
    starts.push(only.enters)
  }

  if starts.size == stretch_count {
    only = Train { kind: seen.kind, direction: seen.direction, starts }
    prove every train: Train {
      if @may_make(train, seen) { train == only }
    }

    @add_certain(only)
  }
}

// The runs that a train may make on this leg, if it makes `from`.
fn Signalman.reachable(self, from: Run, leg: Leg) -> Set<Run> {
  claim every train: Train {
    if @may_make(train, from) { result.has(run_of(train, leg)) }
  }

  if leg == from.leg { return Set.of([from]) }
  nearer = if leg > from.leg { leg - 1 } else { leg + 1 }
  Set.of(@reachable(from, nearer).keys().flat_map(run => @neighbours(run, leg)))
}

// The runs on the leg just before or just after this one that a train may make as well.
fn Signalman.neighbours(self, run: Run, leg: Leg) -> List<Run> {
  claim every train: Train {
    if @may_make(train, run) and (leg - run.leg).abs() == 1 { result.has(run_of(train, leg)) }
  }

  var found = List<Run>()
  for wait in 0..longest_wait + 1 {
    invariant every train: Train {
      if @may_make(train, run)
          and (leg - run.leg).abs() == 1
          and wait_before(max(leg, run.leg), train) < wait {
        found.has(run_of(train, leg))
      }
    }

    if @joins(run, leg, wait) { found.push(run.beside(leg, wait)) }
  }

  found
}

// Whether a train that makes this run may also make the one beside it on that leg.
fn Signalman.joins(self, run: Run, leg: Leg, wait: Int) -> Bool {
  claim every train: Train {
    if @may_make(train, run)
        and (leg - run.leg).abs() == 1
        and wait == wait_before(max(leg, run.leg), train) {
      result and run_of(train, leg) == run.beside(leg, wait)
    }
  }

  other = run.beside(leg, wait)
  @runs.has(other) and if leg > run.leg { @may_stop(run, other) } else { @may_stop(other, run) }
}

fn Signalman.may_stop(self, before: Run, after: Run) -> Bool {
  claim every train: Train {
    if @clues.may_run(train)
        and after.leg == before.leg + 1
        and run_of(train, before.leg) == before
        and run_of(train, after.leg) == after {
      result
    }
  }

  prove every train: Train {
    if @clues.may_run(train) and after.leg > 0 and wait_before(after.leg, train) > 0 {
      any other: Train {
        @clues.may_run(other) and is_held_by(other, train, after.leg)
      }
    }
  }

  (before.clears() == after.enters or @may_be_held(before.clears(), after))
    and @clues.allow(stop_between(before, after))
}

// Whether a train left enters the stretch before this minute, and clears it as `held` enters.
fn Signalman.may_be_held(self, from: Int, held: Run) -> Bool {
  claim every other: Train {
    if @clues.may_run(other)
        and other.enters(held.stretch()) < from
        and other.enters(held.stretch()) + other.kind.stretch_minutes() == held.enters {
      result
    }
  }

  Kind.all.any(kind => {
    enters = held.enters - kind.stretch_minutes()
    enters < from and Direction.all.any(direction => {
      ahead = Run { kind, direction, leg: direction.stretch(held.stretch()), enters }
      @runs.has(ahead) or @known.has(ahead)
    })
  })
}

// Whether every train that makes this run is struck out, unless it's certain.
fn Signalman.strikes_out(self, run: Run) -> Bool {
  claim if result { not @needs(run) }

  proof real_runs_keep_apart(self, run)
  if @known.has(run) {
    if @is_made_by_a_certain_train(run) { return true }
  } else if @known.any(other => other.overlaps(run)) or @has_no_train_to_spare(run) {
    return true
  }

  (run.leg > 0 and @is_a_dead_end(run, run.leg - 1))
    or (run.leg < stretch_count - 1 and @is_a_dead_end(run, run.leg + 1))
}

fn Signalman.has_no_train_to_spare(self, run: Run) -> Bool {
  claim if result and @needs(run) { @known.has(run) }

  spec made =
    @known.keys().filter(other => other.kind == run.kind and other.stretch() == run.stretch())
  prove every timetable: List<Train> {
    if @clues.fit(timetable)
        and @clues.numbers.get(Int(run.kind)) == made.size
        and run.is_real(timetable) {
      made.has(run)
    }
  } by {
    no_run_is_left_over(timetable, made, run)
  }

  @known.count(other => other.kind == run.kind and other.stretch() == run.stretch())
    == @clues.numbers[Int(run.kind)]
}

fn Signalman.is_a_dead_end(self, run: Run, leg: Leg) -> Bool {
  claim if result and (leg - run.leg).abs() == 1 { not @needs(run) }

  for wait in 0..longest_wait + 1 {
    invariant every train: Train {
      if @may_make(train, run) and (leg - run.leg).abs() == 1 {
        wait_before(max(leg, run.leg), train) >= wait
      }
    }

    if @joins(run, leg, wait) { return false }
  }

  true
}

pub fn Signalman.is_left(self, train: Train) -> Bool {
  claim if @clues.may_run(train) { result }

  @certain.has(train)
    or ((every leg in 0..stretch_count { @runs.has(run_of(train, leg)) })
      and every leg in 1..stretch_count { @may_stop(run_of(train, leg - 1), run_of(train, leg)) })
}

pub table Standing | title: Str {
  certain          | "certain"
  possible         | "possible"
  ruled_out        | "ruled out"
}

// A refusal plays no part in his reasoning, but it does rule out that one train.
pub fn Signalman.standing_of(self, train: Train, refused: [Train]) -> Standing {
  if refused.has(train) or not @is_left(train) {
    :ruled_out
  } else if @certain.has(train) {
    :certain
  } else {
    :possible
  }
}

pub fn Signalman.tracks(self) -> List<Track> {
  claim result.size == stretch_count
  claim every stretch, track in result {
    track.stretch == stretch and every timetable: List<Train> {
      if @clues.fit(timetable) { track.is_true_of(timetable) }
    }
  }

  unknown = @runs.difference(@known)
  List.filled_by(stretch_count, stretch => Track {
    stretch,
    taken: spans(@known, stretch),
    open: spans(unknown, stretch),
  })
}

// Every visit that's made by a train that's left and isn't certain.
pub fn Signalman.uncertain_visits(self) -> List<Visit> {
  var visits = List<Visit>()
  for run in @runs {
    visits += run.visits()
    next = Leg.of(run.leg + 1) else continue
    for wait in 0..=longest_wait {
      if @joins(run, next, wait) { visits.push(stop_between(run, run.beside(next, wait))) }
    }
  }

  visits
}

// A real train is in the way of no certain train and no known run, unless that run is its own.
proof fn real_runs_keep_apart(signalman: Signalman, run: Run) {
  claim if signalman.needs(run) {
    (every other in signalman.certain { run_of(other, run.leg) != run })
      and every other in signalman.known { other == run or are_apart(other, run) }
  }
}

// Each train of a kind makes one run on a stretch, so if that many are known, there's no other.
proof fn no_run_is_left_over(timetable: [Train], made: [Run], run: Run) {
  require made.all_distinct(other => other) and run.is_real(timetable)
  require every other in made {
    other.kind == run.kind and other.stretch() == run.stretch() and other.is_real(timetable)
  }

  require made.size == timetable.count(train => train.kind == run.kind)
  claim made.has(run)

  spec all = timetable
    .filter(train => train.kind == run.kind)
    .map(train => run_of(train, train.direction.stretch(run.stretch())))
  pigeonhole(made, other => other, all)
}

// This holds of every puzzle, with any of its notebook's pages and the marks of a checked save.
pub proof fn he_is_never_wrong(
  season: Season,
  notebook: [Entry],
  stationmasters_ink: [Train],
  refused: [Train],
  timetable: List<Train>,
) {
  require never_share(timetable) and waits_are_for_one_train(timetable)
  require every train in timetable { season.has_room_for(train) and not refused.has(train) }
  require is_true_notebook(notebook, timetable)
  require every train in stationmasters_ink { timetable.has(train) }
  claim if Clues(season, notebook, stationmasters_ink, timetable) returns clues
      and Signalman(clues) returns signalman {
    (every train in timetable { signalman.standing_of(train, refused) != :ruled_out })
      and (every train: Train {
        if signalman.standing_of(train, refused) == :certain { timetable.has(train) }
      })
      and (every train in signalman.certain { timetable.has(train) })
      and every track in signalman.tracks() { track.is_true_of(timetable) }
  }

  prove every a in timetable {
    every b in timetable { a == b or keep_apart(a, b) }
  }

  prove if Clues(season, notebook, stationmasters_ink, timetable) returns clues {
    clues.fit(timetable)
  }
}
