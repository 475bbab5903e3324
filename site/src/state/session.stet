// The saved game, and what follows from it.
import storage
import ../rules/game as rules { Game }
import ../rules/outing { Course }
import ../rules/puzzle as puzzles { Number, Puzzle }
import ../rules/season as seasons { Season }
import ../rules/sighting { Watch }
import ../rules/train { Train }
import ./dialogs
import ./drawing
import ./watching

live saved = storage.slot("game", Game {}, on.outside_change: drop_unsaved_state())

pub live season = @saved.value.season
pub live number = @saved.value.number
pub live puzzle = Puzzle(@season, @number)
pub live game = @saved.value.checked_against(@puzzle.timetable)
pub live notebook = rules.notebook(@game.days, @puzzle.timetable)

pub fn start_over(next_season: Season, next_number: Number) {
  drop_unsaved_state()
  @saved.set(Game { season: next_season, number: next_number })
}

// A selection, a drag or a watch in progress may make no sense in a game that has been replaced.
fn drop_unsaved_state() {
  dialogs.close()
  drawing.forget()
  watching.forget()
}

pub fn record_watch(watch: Watch) { @saved.change(it => it.watch(watch)) }

pub fn set_pencil(trains: List<Train>) { @saved.change(it => it.pencil = copy trains) }

pub fn ask_stationmaster() {
  timetable = @puzzle.timetable
  drawing.forget()
  @saved.change(it => it.ask_stationmaster(timetable))
  dialogs.open(:verdict)
}

pub fn set_race(train: Int, course: Course?) {
  @saved.change(it => if course is some(chosen) {
    it.plan[train] = chosen
  } else {
    _ = it.plan.swap_remove(train)
  })
}
