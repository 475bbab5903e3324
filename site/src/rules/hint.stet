// The race that the dog picks when the player asks for help with her day.
import ./outing { Plan, Race }
import ./puzzle { Puzzle }

// A hint plans one more train, and keeps the player's races if any perfect day has them all.
// Otherwise it moves the first that's in the way. It's none once the plan is perfect.
pub fn next_hint(puzzle: Puzzle, plan: Plan) -> Race? {
  var kept = Plan()
  var day = outing.races(puzzle.timetable, puzzle.perfect_day)
  for train in 0..puzzle.timetable.size {
    kept[train] = plan.get(train) else continue
    if find_day(choices(puzzle, kept)) is some(better) {
      day = better
    } else {
      _ = kept.swap_remove(train)
    }
  }

  day
    .filter(race => not kept.has(race.train))
    .min_by(race => (not plan.has(race.train), race.train))
}

// Lists the races that are open to each train, which is just one if it's in the plan.
fn choices(puzzle: Puzzle, plan: Plan) -> List<List<Race>> {
  List.filled_by(puzzle.timetable.size, train => {
    outing.races_with(puzzle.timetable[train], train)
      .filter(race => (plan.get(train) else race.course) == race.course)
      .filter(race => outing.is_possible([race], puzzle.season))
  })
}

// Takes one race from each list. A day is perfect if every two of its races go together, as
// `is_perfect` proves. The planner gives up on a long search, but this mustn't, so it starts with
// the shortest list to meet a dead end soon.
fn find_day(open: [List<Race>]) -> List<Race>? {
  shortest = open.min_by(races => races.size) else return []
  for race in shortest {
    rest = open
      .filter(races => races != shortest)
      .map(races => races.filter(other => go_together(race, other)))
    if find_day(rest) is some(day) { return day + [race] }
  }

  none
}

fn go_together(a: Race, b: Race) -> Bool {
  a.course != b.course
    and (a.rest().reaches(b.from) <= b.starts or b.rest().reaches(a.from) <= a.starts)
}
