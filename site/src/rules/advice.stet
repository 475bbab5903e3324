// What the player should try next, while there are trains to find.
import ./audit { clashes, first_idle_minute, unexplained_waits }
import ./flag { Evidence }
import ./ink { Drawn, Guess }
import ./line { stretch_count }
import ./sighting { Entry, sighting_of }
import ./signalman as signalmen { Signalman }
import ./train { Kind, Train, count_of, is_taken, never_share, share, wait_only_for_the_track }

// What may be wrong with one of the player's trains, so that it has to be changed.
pub type Fault = flagged | clashing | extra | ruled_out

pub type Advice =
  | watch_first
  | change_a_train(Fault)
  | go_back_to_pencil(Fault)
  | draw_a_sighting
  | explain_a_wait
  | end_an_idle_wait
  | find_more
  | look_for_a_hidden_wait
  | watch_again
  | show_the_stationmaster

// Gives the first advice that applies. Of the timetable, this uses only what the player is told:
// how many there are of each kind.
pub fn advise(
  guesses: [Guess],
  stationmasters_ink: [Train],
  refused: [Train],
  notebook: [Entry],
  timetable: [Train],
  signalman: read Signalman? = none,
) -> Advice {
  // A visit costs a day, so it's advised only for a chart that fits all that the player is told.
  claim if result == :show_the_stationmaster {
    could_be_right(guesses, stationmasters_ink, refused, notebook, timetable)
  }

  claim if result == :show_the_stationmaster and signalman is some(asked) {
    every guess in guesses { asked.certain.has(guess.train) }
  }

  // It asks for a change only if a train with that fault is in pencil, and for "Back to pencil"
  // only if none is.
  claim if result is :change_a_train(fault) {
    any i in 0..guesses.size {
      has_fault(fault, i, guesses, stationmasters_ink, notebook, timetable, signalman)
        and guesses[i].medium == :pencil
    }
  }

  claim if result is :go_back_to_pencil(fault) {
    every i in 0..guesses.size {
      if has_fault(fault, i, guesses, stationmasters_ink, notebook, timetable, signalman) {
        guesses[i].medium == :players_ink
      }
    }
  }

  if notebook.is_empty() { return :watch_first }

  chart = ink.chart_of(guesses, stationmasters_ink)
  drawn = guesses.map(guess => guess.train) + stationmasters_ink
  evidence = Evidence(notebook, stationmasters_ink, timetable)

  if first_flagged(guesses, evidence) is some(flagged) { return about(:flagged, [flagged]) }
  if has_an_undrawn_sighting(notebook, drawn) { return :draw_a_sighting }

  clashing = in_a_clash(drawn).map(position => chart[position])
  if not clashing.is_empty() { return about(:clashing, clashing) }
  if drawn.any(train => not unexplained_waits(train, drawn).is_empty()) { return :explain_a_wait }
  if drawn.any(train => stands_idle(train, drawn)) { return :end_an_idle_wait }

  too_many = Kind.all.filter(kind => count_of(kind, drawn) > count_of(kind, timetable))
  extra = guesses.filter(guess => too_many.has(guess.train.kind))
  if not too_many.is_empty() { return about(:extra, extra) }
  if drawn.size < timetable.size { return :find_more }
  if guesses.any(guess => refused.has(guess.train)) { return :look_for_a_hidden_wait }

  if signalman is some(asked) {
    ruled_out = guesses.filter(guess => not asked.is_left(guess.train))
    if not ruled_out.is_empty() { return about(:ruled_out, ruled_out) }
    if guesses.any(guess => not asked.certain.has(guess.train)) { return :watch_again }
  }

  :show_the_stationmaster
}

// The player can change one of the trains at fault only if it's in pencil.
fn about(fault: Fault, at_fault: [Drawn]) -> Advice {
  claim result
    == if any drawn in at_fault { drawn.medium == :pencil } {
      Advice.change_a_train(fault)
    } else {
      Advice.go_back_to_pencil(fault)
    }

  if at_fault.any(drawn => drawn.medium == :pencil) {
    :change_a_train(fault)
  } else {
    :go_back_to_pencil(fault)
  }
}

// Flags are the slowest thing to work out in a drag, so this stops at one train. It's in pencil if
// any flagged train is.
fn first_flagged(guesses: [Guess], evidence: Evidence) -> Guess? {
  guesses
    .sorted_by(guess => guess.medium != :pencil)
    .first_where(guess => not evidence.flags_on(guess.train).is_empty())
}

fn has_an_undrawn_sighting(notebook: [Entry], drawn: [Train]) -> Bool {
  notebook.any(entry => entry.sightings.any(seen => not entry.is_explained(seen, drawn)))
}

// The positions of the trains that share a stretch with another.
fn in_a_clash(drawn: [Train]) -> List<Int> {
  claim every position in result { 0 <= position < drawn.size }
  claim every position in 0..drawn.size { result.has(position) == shares_track(position, drawn) }

  found = clashes(drawn)
  prove every clash in found {
    shares_track(clash.first, drawn) and shares_track(clash.second, drawn)
  }

  found.map(clash => clash.first) + found.map(clash => clash.second)
}

spec fn shares_track(position: Int, drawn: [Train]) -> Bool {
  any i, other in drawn {
    i != position and any stretch in 0..stretch_count { share(drawn[position], other, stretch) }
  }
}

fn stands_idle(train: Train, drawn: [Train]) -> Bool {
  claim result != every leg in 1..stretch_count {
    every minute in train.starts[leg - 1] + train.kind.stretch_minutes()..train.starts[leg] {
      is_taken(drawn, train.direction.stretch(leg), minute)
    }
  }

  for leg in 1..stretch_count {
    if first_idle_minute(train, leg, drawn) is not none { return true }
  }

  false
}

// The player's train at this position is one that advice about this fault could mean.
spec fn has_fault(
  fault: Fault,
  position: Int,
  guesses: [Guess],
  stationmasters_ink: [Train],
  notebook: [Entry],
  timetable: [Train],
  signalman: read Signalman?,
) -> Bool {
  drawn = guesses.map(guess => guess.train) + stationmasters_ink
  train = guesses[position].train
  match fault {
    :flagged => any entry in notebook {
      Evidence(notebook, stationmasters_ink, timetable).flag_from(entry, train) is not none
    }
    :clashing => shares_track(position, drawn)
    :extra => drawn.count(other => other.kind == train.kind)
      > timetable.count(real => real.kind == train.kind)
    :ruled_out => signalman is some(asked) and not asked.is_left(train)
  }
}

spec fn could_be_right(
  guesses: [Guess],
  stationmasters_ink: [Train],
  refused: [Train],
  notebook: [Entry],
  timetable: [Train],
) -> Bool {
  drawn = guesses.map(guess => guess.train) + stationmasters_ink
  evidence = Evidence(notebook, stationmasters_ink, timetable)
  never_share(drawn)
    and wait_only_for_the_track(drawn)
    and drawn.size >= timetable.size
    and (every kind: Kind {
      drawn.count(train => train.kind == kind) <= timetable.count(train => train.kind == kind)
    })
    and (every guess in guesses {
      not refused.has(guess.train)
        and every entry in notebook { evidence.flag_from(entry, guess.train) is none }
    })
    and every entry in notebook {
      every seen in entry.sightings {
        any train in drawn { sighting_of(train, entry.watch) == seen }
      }
    }
}
