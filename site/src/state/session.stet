// The saved game, and what follows from it.
import storage
import widgets/toasts
import ../rules/flag { Evidence }
import ../rules/game as rules { Game }
import ../rules/ink { Guess }
import ../rules/outing { Course }
import ../rules/puzzle as puzzles { Number, Puzzle }
import ../rules/season as seasons { Season }
import ../rules/sighting { Watch }
import ./dialogs
import ./drawing
import ./watching

live saved = storage.slot("game", Game {}, on.outside_change: drop_unsaved_state())

pub live season = @saved.value.season
pub live number = @saved.value.number
pub live puzzle = Puzzle(@season, @number)
pub live game = @saved.value.checked_against(@puzzle.timetable)
pub live notebook = rules.notebook(@game.days, @puzzle.timetable)
pub live evidence = Evidence(@notebook, @game.stationmasters_ink, @puzzle.timetable)

var has_moved = false

// A tab that's open when its save is damaged goes on with the game that it found, so it has lost
// nothing. The toast has a button because that's the kind that goes when its task is stopped.
task report_a_lost_game {
  run while @saved.is_unreadable and @saved.found is none and not @has_moved

  _ = await toasts.show_with_button(
    "Your saved game couldn't be read, so a new one has begun.",
    "Carry on",
    kind: :warning,
    duration: 0s,
  )
}

// Every save goes through here. A tab that was frozen may not have heard of another's, and a change
// that was meant for an older game could spoil the newest. So then this changes nothing, takes up
// the newest game and returns false.
fn change(make_change: pure fn(edit Game)) -> Bool {
  seen = copy @saved.value
  is_made = @saved.change(it => {
    if it != seen { return false }
    make_change(edit it)
    true
  })

  if is_made {
    @has_moved = true
  } else {
    toasts.show("The game has changed in another tab. This is how it stands now, so try again.")
  }

  is_made
}

// A selection, a drag or a watch in progress may make no sense in a game that has been replaced.
fn drop_unsaved_state() {
  dialogs.close()
  drawing.forget()
  watching.forget()
}

pub fn start_over(next_season: Season, next_number: Number) {
  drop_unsaved_state()
  _ = change(it => it = Game { season: next_season, number: next_number })
}

pub fn record_watch(watch: Watch) -> Bool { change(it => it.watch(watch)) }

pub fn set_guesses(guesses: List<Guess>) -> Bool { change(it => it.set_guesses(guesses)) }

pub fn ask_stationmaster() {
  timetable = @puzzle.timetable
  drawing.forget()
  if change(it => it.ask_stationmaster(timetable)) { dialogs.open(:verdict) }
}

pub fn switch_signalman(is_on: Bool) { _ = change(it => it.switch_signalman(is_on)) }

pub fn set_race(train: Int, course: Course?) -> Bool {
  change(it => if course is some(chosen) {
    it.plan[train] = chosen
  } else {
    _ = it.plan.swap_remove(train)
  })
}
