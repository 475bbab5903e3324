// The dog's day as the player has planned it so far.
import ../rules/outing { Course }
import ./playback
import ./session

live timetable = session.puzzle.timetable

pub live races = outing.races(@timetable, session.game.plan)
pub live trots = outing.trots(@races, session.season)
pub live has_snag = not outing.is_possible(@races, session.season)
pub live is_perfect = outing.is_perfect(@timetable, session.game.plan, session.season)

pub fn choose(train: Int, course: Course?) {
  playback.stop()
  _ = session.set_race(train, course)
}

pub fn toggle(train: Int, course: Course) {
  choose(train, if session.game.plan.get(train) == course { none } else { course })
}

// Each hint takes one more race from a day that's known to be perfect, so enough of them finish it.
pub fn hint() {
  known = outing.races(@timetable, session.puzzle.perfect_day)
  race = known.first_where(candidate => not @races.has(candidate)) else return
  choose(race.train, race.course)
}
