import ./planner
import ./train { nonstop }

// The local passes the farm at 10:25, and the express passes it at 11:21.
const timetable = [nonstop(:express, :up, 660), nonstop(:local, :down, 600)]

fn plan_of(courses: [(Int, Course)]) -> Plan { Map.of(courses, pair => pair) }

test "races are in the order of the day, and each goes its train's way" {
  planned = races(timetable, plan_of([(0, 4), (1, 5)]))
  expect planned.map(race => (race.from, race.to, race.starts, race.ends))
    == [(5, 6, 625, 630), (5, 4, 681, 684)]
  expect trots(planned, :spring).map(trot => (trot.arrives(), trot.due))
    == [(600, 625), (643, 681), (697, 840)]
}

test "a race from a siding starts when the train leaves, and not when it arrives" {
  held = Train { kind: :local, direction: :down, starts: [600, 630, 645, 660] }
  expect (race_on(2, held, 0).ends, race_on(3, held, 0).starts) == (615, 630)
}

test "a perfect day has every train, each on its own mile" {
  expect is_perfect(timetable, plan_of([(0, 4), (1, 5)]), :spring)
  expect not is_perfect(timetable, plan_of([(0, 5), (1, 5)]), :spring)
  expect not is_perfect(timetable, plan_of([(0, 4), (7, 5)]), :spring)
}

test "the dog may get to a race or home on the very minute, and no later" {
  // She needs 8 minutes to reach mile 4, and after 5 of panting, 8 to get home from mile 6.
  expect is_perfect([nonstop(:express, :down, 596)], plan_of([(0, 4)]), :spring)
  expect not is_perfect([nonstop(:express, :down, 595)], plan_of([(0, 4)]), :spring)
  expect is_perfect([nonstop(:express, :down, 809)], plan_of([(0, 5)]), :spring)
  expect not is_perfect([nonstop(:express, :down, 810)], plan_of([(0, 5)]), :spring)
}

test "the planner finds a perfect day, unless a train is out of reach" {
  plan = planner.find_plan(timetable, :spring) else panic("no plan")
  expect is_perfect(timetable, plan, :spring)
  expect planner.find_plan([nonstop(:express, :down, 570)], :spring) is none
}
