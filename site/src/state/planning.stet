// The dog's day as the player has planned it so far.
import widgets/toasts
import ../rules/hint as hints { next_hint }
import ../rules/outing { Course }
import ../words
import ./playback
import ./session

live timetable = session.puzzle.timetable

pub live races = outing.races(@timetable, session.game.plan)
pub live trots = outing.trots(@races, session.season)
pub live has_snag = not outing.is_possible(@races, session.season)
pub live is_perfect = outing.is_perfect(@timetable, session.game.plan, session.season)

pub fn choose(train: Int, course: Course?) -> ignorable Bool {
  playback.stop()
  session.set_race(train, course)
}

pub fn toggle(train: Int, course: Course) {
  choose(train, if session.game.plan.get(train) == course { none } else { course })
}

pub fn hint() {
  race = next_hint(session.puzzle, session.game.plan) else return
  was_planned = session.game.plan.has(race.train)
  if choose(race.train, race.course) and was_planned {
    toasts.show(
      "No perfect day has all of your races, so Fly has moved the one with the {words.train(@timetable[race.train])}."
    )
  }
}
