// The dog's day as the player has planned it so far.
import ../rules/hint as hints { next_hint }
import ../rules/outing { Course }
import ./playback
import ./session

live timetable = session.puzzle.timetable

pub live races = outing.races(@timetable, session.game.plan)
pub live trots = outing.trots(@races, session.season)
pub live has_snag = not outing.is_possible(@races, session.season)
pub live is_perfect = outing.is_perfect(@timetable, session.game.plan, session.season)

pub fn choose(train: Int, course: Course?) {
  playback.stop()
  _ = session.set_race(train, course)
}

pub fn toggle(train: Int, course: Course) {
  choose(train, if session.game.plan.get(train) == course { none } else { course })
}

pub fn hint() {
  race = next_hint(session.puzzle, session.game.plan) else return
  choose(race.train, race.course)
}
