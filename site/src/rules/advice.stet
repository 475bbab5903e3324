// What the player should try next, while there are trains to find.
import ./audit { clashes, first_idle_minute, unexplained_waits }
import ./flag { Evidence }
import ./game as games { Game }
import ./line { stretch_count }
import ./sighting { Entry, sighting_of }
import ./signalman as signalmen { Signalman }
import ./train { Kind, Train, count_of, is_taken, never_share, share, wait_only_for_the_track }

pub type Advice =
  | watch_first
  | fit_a_flagged_train
  | draw_a_sighting
  | mend_a_clash
  | explain_a_wait
  | end_an_idle_wait
  | rub_out_an_extra_train
  | find_more
  | look_for_a_hidden_wait
  | move_a_ruled_out_train
  | watch_again
  | show_the_stationmaster

// Of the timetable, this uses only what the player is told: how many there are of each kind.
pub fn advise(
  game: Game,
  notebook: [Entry],
  timetable: [Train],
  signalman: read Signalman? = none,
) -> Advice {
  // A visit costs a day, so it's advised only for a chart that fits all that the player is told.
  claim if result == :show_the_stationmaster { could_be_right(game, notebook, timetable) }
  claim if result == :show_the_stationmaster and signalman is some(asked) {
    every train in game.pencil { asked.certain.has(train) }
  }

  // It never asks for a change when all the trains that it could mean are in the player's ink.
  claim if any i in 0..game.pencil.size {
    could_mean(result, i, game, notebook, timetable, signalman)
  } {
    any i in 0..game.pencil.size {
      could_mean(result, i, game, notebook, timetable, signalman) and not game.own_ink.has(i)
    }
  }

  drawn = game.pencil + game.inked
  evidence = Evidence(notebook, game.inked, timetable)
  if notebook.is_empty() {
    :watch_first
  } else if game.pencil.any(train => not evidence.flags_on(train).is_empty()) {
    :fit_a_flagged_train
  } else if notebook.any(
    entry => entry.sightings.any(seen => not entry.is_explained(seen, drawn))
  ) {
    :draw_a_sighting
  } else if not clashes(drawn).is_empty() {
    :mend_a_clash
  } else if drawn.any(train => not unexplained_waits(train, drawn).is_empty()) {
    :explain_a_wait
  } else if drawn.any(train => stands_idle(train, drawn)) {
    :end_an_idle_wait
  } else if Kind.all.any(kind => count_of(kind, drawn) > count_of(kind, timetable)) {
    :rub_out_an_extra_train
  } else if drawn.size < timetable.size {
    :find_more
  } else if game.pencil.any(train => game.refused.has(train)) {
    :look_for_a_hidden_wait
  } else if signalman is some(asked) and not game.pencil.all(train => asked.certain.has(train)) {
    if game.pencil.all(train => asked.is_left(train)) {
      :watch_again
    } else {
      :move_a_ruled_out_train
    }
  } else {
    :show_the_stationmaster
  }
}

fn stands_idle(train: Train, drawn: [Train]) -> Bool {
  claim result != every leg in 1..stretch_count {
    every minute in train.starts[leg - 1] + train.kind.stretch_minutes()..train.starts[leg] {
      is_taken(drawn, train.direction.stretch(leg), minute)
    }
  }

  for leg in 1..stretch_count {
    if first_idle_minute(train, leg, drawn) is not none { return true }
  }

  false
}

// The player's train at this position has the fault that the advice speaks of.
spec fn could_mean(
  advice: Advice,
  position: Int,
  game: Game,
  notebook: [Entry],
  timetable: [Train],
  signalman: read Signalman?,
) -> Bool {
  drawn = game.pencil + game.inked
  train = game.pencil[position]
  match advice {
    :fit_a_flagged_train => any entry in notebook {
      Evidence(notebook, game.inked, timetable).flag_from(entry, train) is not none
    }
    :mend_a_clash => any i, other in drawn {
      i != position and any stretch in 0..stretch_count { share(train, other, stretch) }
    }
    :rub_out_an_extra_train => drawn.count(other => other.kind == train.kind)
      > timetable.count(real => real.kind == train.kind)
    :move_a_ruled_out_train => signalman is some(asked) and not asked.is_left(train)
    else => false
  }
}

spec fn could_be_right(game: Game, notebook: [Entry], timetable: [Train]) -> Bool {
  drawn = game.pencil + game.inked
  evidence = Evidence(notebook, game.inked, timetable)
  never_share(drawn)
    and wait_only_for_the_track(drawn)
    and drawn.size >= timetable.size
    and (every kind: Kind {
      drawn.count(train => train.kind == kind) <= timetable.count(train => train.kind == kind)
    })
    and (every train in game.pencil {
      not game.refused.has(train)
        and every entry in notebook { evidence.flag_from(entry, train) is none }
    })
    and every entry in notebook {
      every seen in entry.sightings {
        any train in drawn { sighting_of(train, entry.watch) == seen }
      }
    }
}
