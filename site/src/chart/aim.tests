import ../rules/puzzle { Number, Puzzle }
import ../rules/train { nonstop }

test "every mile of a finished chart can be picked, all along its line" (
  season: Season,
  number: Number,
) {
  timetable = Puzzle(season, number).timetable
  for position, train in timetable {
    for course in 0..last_mile {
      race = race_on(course, train, position)
      for part in [0.05, 0.5, 0.95] {
        spot = Spot {
          minute: F64(race.starts) + part * F64(race.ends - race.starts),
          mile: F64(race.from) + part * F64(race.to - race.from),
        }

        expect nearest_race(spot, timetable, season) == race
      }
    }
  }
}

test "the middle of a long wait picks no race, though another train's mile is within reach" {
  // One stands at Barkham from 10:09 to 10:29, and the other passes it at 10:21.
  trains = [
    Train { kind: :express, direction: :down, starts: [600, 629, 638, 647] },
    nonstop(:express, :down, 612),
  ]
  expect nearest_race(Spot { minute: 619.0, mile: 3.0 }, trains, :spring) is none
  expect nearest_race(Spot { minute: 621.0, mile: 3.0 }, trains, :spring)?.train == 1
}
