// The race that the dog picks when the player asks for help with her day.
import ./outing { Plan, Race }
import ./puzzle { Puzzle }

// Each hint takes one more race from a day that's known to be perfect, so enough of them finish it.
pub fn next_hint(puzzle: Puzzle, plan: Plan) -> Race? {
  planned = outing.races(puzzle.timetable, plan)
  outing.races(puzzle.timetable, puzzle.perfect_day).first_where(race => not planned.has(race))
}
