// The signalman's reasoning, which strikes trains out until nothing changes.
//
// A Harvest day has room for over a billion trains, so he doesn't list them. Whether a train is
// struck out depends only on each of its runs, and on each stop between two of them. So he keeps
// the runs, and a train is left if it's made of those and may make each of its stops.
import ./line { stretch_count }
import ./run { Run, all_runs, run_of, seen_runs, stop_between }
import ./season { Season }
import ./sighting { Entry, Visit }
import ./track { Track, spans }
import ./train { Direction, Kind, Leg, Train, count_of }

// A wait begins after another train has entered the stretch ahead, and ends as that one clears it.
const longest_wait = Kind.goods.stretch_minutes() - 1

// All that he's told. `numbers` says how many trains run of each kind.
pub type Clues { season: Season, notebook: List<Entry>, inked: List<Train>, numbers: List<Int> }

pub fn Clues.new(season: Season, notebook: [Entry], inked: [Train], timetable: [Train]) -> Clues {
  Clues { season, notebook, inked, numbers: Kind.all.map(kind => count_of(kind, timetable)) }
}

// This is the first reason for a flag. A train that has either of the others is struck out anyway,
// since the runs that Fly saw are known.
fn Clues.allow(self, visit: Visit) -> Bool {
  @notebook.all(entry => if visit.seen_in(entry.watch) is some(seen) {
    entry.sightings.has(seen)
  } else {
    true
  })
}

// `runs` has those of the trains left that aren't certain.
pub type Signalman {
  clues: Clues,
  pub readonly certain: List<Train>,
  pub readonly known: Set<Run>,
  pub readonly runs: Set<Run>,
}

pub fn Signalman.new(clues: Clues) -> Signalman {
  runs = all_runs(clues.season).filter(run => run.visits().all(visit => clues.allow(visit)))
  var signalman = Signalman { clues, certain: [], known: Set(), runs }
  for train in clues.inked { signalman.add_certain(train) }
  seen = seen_runs(clues.notebook)
  loop {
    for run in seen { signalman.follow(run) }
    struck = signalman.runs.keys().filter(run => signalman.strikes_out(run))
    if struck.is_empty() { return signalman }
    signalman.strike(struck)
  }
}

// One strike can lead to another for dozens of turns, and nearly always close by. Chasing those
// down here saves going over the whole day for each.
fn Signalman.strike(edit self, take first: List<Run>) {
  var struck = first
  while not struck.is_empty() {
    for run in struck { @runs.swap_remove(run) }
    nearby =
      Set.of(struck.flat_map(run => [-1, 0, 1].map(step => run.enters / longest_wait + step)))
    struck = @runs.keys().filter(run => nearby.has(run.enters / longest_wait) and @strikes_out(run))
  }
}

fn Signalman.add_certain(edit self, train: Train) {
  @certain.push(train)
  for leg in 0..stretch_count { @known.add(run_of(train, leg)) }
}

fn Signalman.is_made_by_a_certain_train(self, run: Run) -> Bool {
  @certain.any(train => run_of(train, run.leg) == run)
}

// Learns what's common to all the trains left that make this run, which Fly saw. Those are just the
// ones that fit her sighting.
fn Signalman.follow(edit self, seen: Run) {
  if @is_made_by_a_certain_train(seen) { return }
  var starts = List<Int>()
  for leg in 0..stretch_count {
    [only] = @reachable(seen, leg).keys() else continue
    @known.add(only)
    starts.push(only.enters)
  }

  if starts.size == stretch_count {
    @add_certain(Train { kind: seen.kind, direction: seen.direction, starts })
  }
}

// The runs that a train may make on this leg, if it makes `from`.
fn Signalman.reachable(self, from: Run, leg: Leg) -> Set<Run> {
  if leg == from.leg { return Set.of([from]) }
  var found = Set<Run>()
  for nearer in @reachable(from, if leg > from.leg { leg - 1 } else { leg + 1 }) {
    for wait in 0..=longest_wait {
      if @joins(nearer, leg, wait) { found.add(nearer.beside(leg, wait)) }
    }
  }

  found
}

// Whether a train that makes this run may also make the one beside it on that leg.
fn Signalman.joins(self, run: Run, leg: Leg, wait: Int) -> Bool {
  other = run.beside(leg, wait)
  @runs.has(other) and if leg > run.leg { @may_stop(run, other) } else { @may_stop(other, run) }
}

fn Signalman.may_stop(self, before: Run, after: Run) -> Bool {
  (before.clears() == after.enters or @may_be_held(before.clears(), after))
    and @clues.allow(stop_between(before, after))
}

// Whether a train left enters the stretch before this minute, and clears it as `held` enters.
fn Signalman.may_be_held(self, from: Int, held: Run) -> Bool {
  Kind.all.any(kind => {
    enters = held.enters - kind.stretch_minutes()
    enters < from and Direction.all.any(direction => {
      ahead = Run { kind, direction, leg: direction.stretch(held.stretch()), enters }
      @runs.has(ahead) or @known.has(ahead)
    })
  })
}

// Whether every train that makes this run is struck out, unless it's certain.
fn Signalman.strikes_out(self, run: Run) -> Bool {
  if @known.has(run) {
    if @is_made_by_a_certain_train(run) { return true }
  } else if @known.any(other => other.overlaps(run)) or @has_no_train_to_spare(run) {
    return true
  }

  (run.leg > 0 and @is_a_dead_end(run, run.leg - 1))
    or (run.leg < stretch_count - 1 and @is_a_dead_end(run, run.leg + 1))
}

fn Signalman.has_no_train_to_spare(self, run: Run) -> Bool {
  @known.count(other => other.kind == run.kind and other.stretch() == run.stretch())
    == @clues.numbers[Int(run.kind)]
}

fn Signalman.is_a_dead_end(self, run: Run, leg: Leg) -> Bool {
  for wait in 0..=longest_wait {
    if @joins(run, leg, wait) { return false }
  }

  true
}

pub fn Signalman.is_left(self, train: Train) -> Bool {
  @certain.has(train)
    or ((every leg in 0..stretch_count { @runs.has(run_of(train, leg)) })
      and every leg in 1..stretch_count { @may_stop(run_of(train, leg - 1), run_of(train, leg)) })
}

pub table Standing | title: Str {
  certain          | "certain"
  possible         | "possible"
  ruled_out        | "ruled out"
}

// A refusal plays no part in his reasoning, but it does rule out that one train.
pub fn Signalman.standing_of(self, train: Train, refused: [Train]) -> Standing {
  if refused.has(train) or not @is_left(train) {
    :ruled_out
  } else if @certain.has(train) {
    :certain
  } else {
    :possible
  }
}

pub fn Signalman.tracks(self) -> List<Track> {
  unknown = @runs.difference(@known)
  List.filled_by(stretch_count, stretch => Track {
    stretch,
    taken: spans(@known, stretch),
    open: spans(unknown, stretch),
  })
}

// Every visit that's made by a train that's left and isn't certain.
pub fn Signalman.uncertain_visits(self) -> List<Visit> {
  var visits = List<Visit>()
  for run in @runs {
    visits += run.visits()
    next = Leg.of(run.leg + 1) else continue
    for wait in 0..=longest_wait {
      if @joins(run, next, wait) { visits.push(stop_between(run, run.beside(next, wait))) }
    }
  }

  visits
}
