// What the player should try next, while there are trains to find.
import ./audit { clashes, first_idle_minute, unexplained_waits }
import ./flag { Evidence }
import ./game as games { Game }
import ./line { stretch_count }
import ./sighting { Entry, sighting_of }
import ./signalman as signalmen { Signalman }
import ./train { Kind, Train, count_of, is_taken, never_share, share, wait_only_for_the_track }

// What may be wrong with one of the player's trains, so that it has to be changed.
pub type Fault = flagged | clashing | extra | ruled_out

pub type Advice =
  | watch_first
  | change_a_train(Fault)
  | go_back_to_pencil(Fault)
  | draw_a_sighting
  | explain_a_wait
  | end_an_idle_wait
  | find_more
  | look_for_a_hidden_wait
  | watch_again
  | show_the_stationmaster

// Of the timetable, this uses only what the player is told: how many there are of each kind.
pub fn advise(
  game: Game,
  notebook: [Entry],
  timetable: [Train],
  signalman: read Signalman? = none,
) -> Advice {
  // A visit costs a day, so it's advised only for a chart that fits all that the player is told.
  claim if result == :show_the_stationmaster { could_be_right(game, notebook, timetable) }
  claim if result == :show_the_stationmaster and signalman is some(asked) {
    every train in game.guessed { asked.certain.has(train) }
  }

  // It asks for a change only if a train with that fault is in pencil, and for "Back to pencil"
  // only if none is.
  claim if result is :change_a_train(fault) {
    any i in 0..game.guessed.size {
      has_fault(fault, i, game, notebook, timetable, signalman) and not game.players_ink.has(i)
    }
  }

  claim if result is :go_back_to_pencil(fault) {
    every i in 0..game.guessed.size {
      if has_fault(fault, i, game, notebook, timetable, signalman) { game.players_ink.has(i) }
    }
  }

  drawn = game.guessed + game.stationmasters_ink
  evidence = Evidence(notebook, game.stationmasters_ink, timetable)
  if notebook.is_empty() {
    :watch_first
  } else if game.guessed.any(train => not evidence.flags_on(train).is_empty()) {
    mend(:flagged, game, i => not evidence.flags_on(game.guessed[i]).is_empty())
  } else if notebook.any(
    entry => entry.sightings.any(seen => not entry.is_explained(seen, drawn))
  ) {
    :draw_a_sighting
  } else if not clashes(drawn).is_empty() {
    mend(:clashing, game, i => is_in_a_clash(i, drawn))
  } else if drawn.any(train => not unexplained_waits(train, drawn).is_empty()) {
    :explain_a_wait
  } else if drawn.any(train => stands_idle(train, drawn)) {
    :end_an_idle_wait
  } else if Kind.all.any(kind => has_too_many(kind, drawn, timetable)) {
    mend(:extra, game, i => has_too_many(game.guessed[i].kind, drawn, timetable))
  } else if drawn.size < timetable.size {
    :find_more
  } else if game.guessed.any(train => game.refused.has(train)) {
    :look_for_a_hidden_wait
  } else if signalman is some(asked) and not game.guessed.all(train => asked.certain.has(train)) {
    if game.guessed.all(train => asked.is_left(train)) {
      :watch_again
    } else {
      mend(:ruled_out, game, i => not asked.is_left(game.guessed[i]))
    }
  } else {
    :show_the_stationmaster
  }
}

// `is_meant` says whether the player's train at a position has the fault.
fn mend(fault: Fault, game: Game, is_meant: pure fn(Int) -> Bool) -> Advice {
  claim result
    == if any i in 0..game.guessed.size { not game.players_ink.has(i) and is_meant(i) } {
      Advice.change_a_train(fault)
    } else {
      Advice.go_back_to_pencil(fault)
    }

  for i in 0..game.guessed.size {
    if not game.players_ink.has(i) and is_meant(i) { return :change_a_train(fault) }
  }

  :go_back_to_pencil(fault)
}

fn is_in_a_clash(position: Int, drawn: [Train]) -> Bool {
  require 0 <= position < drawn.size
  claim result == shares_track(position, drawn)

  clashes(drawn).any(clash => clash.first == position or clash.second == position)
}

spec fn shares_track(position: Int, drawn: [Train]) -> Bool {
  any i, other in drawn {
    i != position and any stretch in 0..stretch_count { share(drawn[position], other, stretch) }
  }
}

fn has_too_many(kind: Kind, drawn: [Train], timetable: [Train]) -> Bool {
  count_of(kind, drawn) > count_of(kind, timetable)
}

fn stands_idle(train: Train, drawn: [Train]) -> Bool {
  claim result != every leg in 1..stretch_count {
    every minute in train.starts[leg - 1] + train.kind.stretch_minutes()..train.starts[leg] {
      is_taken(drawn, train.direction.stretch(leg), minute)
    }
  }

  for leg in 1..stretch_count {
    if first_idle_minute(train, leg, drawn) is not none { return true }
  }

  false
}

// The player's train at this position is one that advice about this fault could mean.
spec fn has_fault(
  fault: Fault,
  position: Int,
  game: Game,
  notebook: [Entry],
  timetable: [Train],
  signalman: read Signalman?,
) -> Bool {
  drawn = game.guessed + game.stationmasters_ink
  train = game.guessed[position]
  match fault {
    :flagged => any entry in notebook {
      Evidence(notebook, game.stationmasters_ink, timetable).flag_from(entry, train) is not none
    }
    :clashing => shares_track(position, drawn)
    :extra => drawn.count(other => other.kind == train.kind)
      > timetable.count(real => real.kind == train.kind)
    :ruled_out => signalman is some(asked) and not asked.is_left(train)
  }
}

spec fn could_be_right(game: Game, notebook: [Entry], timetable: [Train]) -> Bool {
  drawn = game.guessed + game.stationmasters_ink
  evidence = Evidence(notebook, game.stationmasters_ink, timetable)
  never_share(drawn)
    and wait_only_for_the_track(drawn)
    and drawn.size >= timetable.size
    and (every kind: Kind {
      drawn.count(train => train.kind == kind) <= timetable.count(train => train.kind == kind)
    })
    and (every train in game.guessed {
      not game.refused.has(train)
        and every entry in notebook { evidence.flag_from(entry, train) is none }
    })
    and every entry in notebook {
      every seen in entry.sightings {
        any train in drawn { sighting_of(train, entry.watch) == seen }
      }
    }
}
