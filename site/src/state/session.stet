// The saved game, and what follows from it.
import storage
import ../rules/game as rules { Game }
import ../rules/outing { Course }
import ../rules/puzzle as puzzles { Puzzle }
import ../rules/sighting { Watch }
import ../rules/train { Train }
import ./drawing

live saved = storage.slot("game", Game {}, on.outside_change: drawing.forget())

pub live game = @saved.value
pub live season = @game.season
pub live number = @game.number
pub live puzzle = Puzzle(@season, @number)
pub live notebook = rules.notebook(@game.days, @puzzle.timetable)

pub fn record_watch(watch: Watch) { @saved.change(it => it.watch(watch)) }

pub fn set_pencil(trains: List<Train>) { @saved.change(it => it.pencil = copy trains) }

pub fn ask_stationmaster() {
  timetable = @puzzle.timetable
  drawing.forget()
  @saved.change(it => it.ask_stationmaster(timetable))
}

pub fn set_race(train: Int, course: Course?) {
  @saved.change(it => if course is some(chosen) {
    it.plan[train] = chosen
  } else {
    _ = it.plan.swap_remove(train)
  })
}
