import random
import ./line { last_mile }
import ./puzzle { Number }
import ./season { Season }

// Takes hints until there are none, and gives the trains that they were about.
fn take_every_hint(puzzle: Puzzle, edit plan: Plan) -> List<Int> {
  var trains = List<Int>()
  while next_hint(puzzle, plan) is some(race) {
    expect not trains.has(race.train)
    trains.push(race.train)
    plan[race.train] = race.course
  }

  expect outing.is_perfect(puzzle.timetable, plan, puzzle.season)
  trains
}

test "hints keep every race of a plan that's part of any perfect day" (
  season: Season,
  number: Number,
  seed: Int,
) {
  puzzle = Puzzle(season, number)
  var rng = random.new(seed), day = copy puzzle.perfect_day

  // This wanders from one perfect day to another, a race at a time.
  for _ in 0..100 {
    var next = copy day
    next[rng.below(season.trains)] = rng.below(last_mile)
    if outing.is_perfect(puzzle.timetable, next, season) { day = next }
  }

  var plan = copy day
  for _ in 0..=rng.below(season.trains) { _ = plan.swap_remove(rng.below(season.trains)) }
  chosen = copy plan
  expect take_every_hint(puzzle, edit plan).all(train => not chosen.has(train))
}

test "hints make any plan perfect, and pick no train's race twice" (
  season: Season,
  number: Number,
  courses: List<outing.Course?>,
) {
  var plan = Plan()
  for train, course in courses {
    if course is some(chosen) { plan[train] = chosen }
  }

  expect take_every_hint(Puzzle(season, number), edit plan).size <= season.trains
}
