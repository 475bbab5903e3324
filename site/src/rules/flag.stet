// The flags on one of the player's trains, each of which says why a page of the notebook rules it
// out.
import ./game as games { Game, could_be_stationmasters_ink }
import ./line { Stretch, stretch_miles }
import ./run as runs { Run, run_of, runs_shown_by }
import ./sighting { Contradiction, Entry, Sighting, Watch, contradiction, observe, sighting_of }
import ./train { Kind, Train, count_of, never_share, share }

// All that a flag may be worked out from. `one_left` has the kinds of which just one train isn't
// yet in the stationmaster's ink.
pub type Evidence { notebook: List<Entry>, stationmasters_ink: List<Train>, one_left: List<Kind> }

pub fn Evidence.new(
  notebook: [Entry],
  stationmasters_ink: [Train],
  timetable: [Train],
) -> Evidence {
  one_left =
    Kind.all.filter(kind => count_of(kind, timetable) - count_of(kind, stationmasters_ink) == 1)
  Evidence { notebook, stationmasters_ink, one_left }
}

pub data Flag { day: Int, watch: Watch, reason: Reason }

pub type Reason =
  // The train would have come by during the watch, and wasn't seen doing just that.
  | unseen(Contradiction)
  // This sighting has to be of the train, which doesn't fit it.
  | misses(Sighting)
  // The train is on a stretch while the one that was seen had it.
  | obstructs(Sighting, Run)

// The sighting that the flag names, which is none if nothing came in that hour.
pub fn Flag.seen(self) -> Sighting? {
  match @reason {
    :unseen(found) => found.seen
    :misses(seen) | :obstructs(seen, _) => seen
  }
}

// A page gives a train one flag at most, for the first reason that holds.
pub fn Evidence.flag_from(self, entry: Entry, train: Train) -> Flag? {
  claim if result is some(flag) { flag.day == entry.day and flag.watch == entry.watch }
  claim if contradiction(train, entry) is some(found) { result?.reason == some(:unseen(found)) }

  // It names only what's on that page.
  claim if result is some(flag) {
    if flag.seen() is some(seen) { entry.sightings.has(seen) } else { entry.sightings.is_empty() }
  }

  reason: Reason = if contradiction(train, entry) is some(found) {
    :unseen(found)
  } else if @first_missed(entry, train) is some(seen) {
    :misses(seen)
  } else {
    try first_obstruction(entry, train)
  }

  Flag { day: entry.day, watch: entry.watch, reason }
}

// With one train of a kind left for the stationmaster to ink, a sighting of that kind that none of
// his fits is of that one.
fn Evidence.first_missed(self, entry: Entry, train: Train) -> Sighting? {
  if not @one_left.has(train.kind) or @stationmasters_ink.has(train) { return none }
  entry.sightings.first_where(
    seen => seen.kind == train.kind
      and not entry.is_explained(seen, @stationmasters_ink)
      and sighting_of(train, entry.watch) != seen
  )
}

fn first_obstruction(entry: Entry, train: Train) -> Reason? {
  for seen in entry.sightings {
    for shown in runs_shown_by(seen) {
      own = run_of(train, train.direction.stretch(shown.stretch()))

      // If the runs are the same, this could be the very train that Fly saw.
      if own.overlaps(shown) and own != shown { return :obstructs(seen, shown) }
    }
  }

  none
}

// A train's flags: one from each page that rules it out, however long ago that was written.
pub fn Evidence.flags_on(self, train: Train) -> List<Flag> {
  claim every entry in @notebook {
    if @flag_from(entry, train) is some(flag) { result.has(flag) }
  }

  claim every flag in result {
    any entry in @notebook { @flag_from(entry, train) == flag }
  }

  claim result.size == @notebook.count(entry => @flag_from(entry, train) is not none)

  @notebook.filter_map(entry => @flag_from(entry, train))
}

spec fn left_for_the_stationmaster(
  kind: Kind,
  stationmasters_ink: [Train],
  timetable: [Train],
) -> [Train] {
  timetable.filter(real => real.kind == kind and not stationmasters_ink.has(real))
}

// The numbers that the player is told do show how many trains of a kind are left for the
// stationmaster to ink.
proof fn counts_those_left(kind: Kind, stationmasters_ink: [Train], timetable: [Train]) {
  claim count_of(kind, timetable)
      - count_of(kind, timetable.filter(real => stationmasters_ink.has(real)))
    == left_for_the_stationmaster(kind, stationmasters_ink, timetable).size
}

// A flag on a train that's right would send the player away from the answer.
pub proof fn a_right_train_is_never_flagged(
  timetable: [Train],
  stationmasters_ink: [Train],
  notebook: [Entry],
  entry: Entry,
  train: Train,
) {
  require never_share(timetable)
    and could_be_stationmasters_ink(stationmasters_ink, timetable)
    and timetable.has(train)
  require entry.sightings == observe(timetable, entry.watch)
  claim Evidence(notebook, stationmasters_ink, timetable).flag_from(entry, train) is none

  counts_those_left(train.kind, stationmasters_ink, timetable)

  // If it were in the way of one that Fly saw, two real trains would share a stretch.
  if first_obstruction(entry, train) returns some(:obstructs(seen, shown)) {
    real = timetable.first_where(other => sighting_of(other, entry.watch) == seen) else return
    runs.a_run_that_is_shown_has_its_true_times(real, entry.watch)
    prove share(train, real, shown.stretch())
    prove train != real
    i = timetable.find(train) else return
    j = timetable.find(real) else return
    prove not share(timetable[i], timetable[j], shown.stretch())
    prove false
  }
}

// Once the rest of its kind are in the stationmaster's ink, a new train of that kind can only be
// meant for `last`. So it has to do all that Fly saw `last` do, wherever and whenever it's drawn.
pub proof fn the_last_of_a_kind_has_to_fit(
  timetable: [Train],
  stationmasters_ink: [Train],
  notebook: [Entry],
  last: Train,
  train: Train,
) {
  require could_be_stationmasters_ink(stationmasters_ink, timetable)
  require left_for_the_stationmaster(train.kind, stationmasters_ink, timetable) == [last]
  require not stationmasters_ink.has(train)
  claim every entry in notebook {
    if entry.sightings == observe(timetable, entry.watch)
        and sighting_of(last, entry.watch) is some(seen)
        and every other in stationmasters_ink { sighting_of(other, entry.watch) != seen } {
      sighting_of(train, entry.watch) == seen
        or Evidence(notebook, stationmasters_ink, timetable).flag_from(entry, train) is not none
    }
  }

  counts_those_left(train.kind, stationmasters_ink, timetable)

  // The notebook has each of its sightings, and the evidence says that it's the last of its kind.
  prove timetable.has(last) and last.kind == train.kind
  prove Evidence(notebook, stationmasters_ink, timetable).one_left.has(train.kind)
}

// During this watch, Fly sees the train enter the stretch, clear it or go along it.
spec fn is_seen_on(stretch: Stretch, real: Train, watch: Watch) -> Bool {
  miles_in = real.direction.along(watch.mile) - real.direction.stretch(stretch) * stretch_miles
  0 <= miles_in <= stretch_miles
    and watch.begins() <= real.enters(stretch) + miles_in * real.kind.pace < watch.ends()
}

// A train can't share a stretch with one that Fly saw on it, unless it could be that very train.
pub proof fn a_train_in_the_way_is_flagged(
  evidence: Evidence,
  entry: Entry,
  real: Train,
  stretch: Stretch,
  train: Train,
) {
  require sighting_of(real, entry.watch) is some(seen) and entry.sightings.has(seen)
  require is_seen_on(stretch, real, entry.watch) and share(train, real, stretch)
  claim evidence.flag_from(entry, train) is not none
    or (train.kind == real.kind
      and train.direction == real.direction
      and train.enters(stretch) == real.enters(stretch))
}

// Two timetables that the player can't tell apart get the same flags.
pub proof fn flags_give_nothing_away(game: Game, one: [Train], other: [Train], train: Train) {
  require games.notebook(game.days, one) == games.notebook(game.days, other)
  require every kind: Kind {
    one.count(real => real.kind == kind) == other.count(real => real.kind == kind)
  }

  claim Evidence(games.notebook(game.days, one), game.stationmasters_ink, one).flags_on(train)
    == Evidence(games.notebook(game.days, other), game.stationmasters_ink, other).flags_on(train)
}
