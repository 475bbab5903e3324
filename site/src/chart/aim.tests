import random
import ../rules/ink { Medium }
import ../rules/line { last_mile }
import ../rules/outing { race_on }
import ../rules/pencil { shifted }
import ../rules/puzzle { Number, Puzzle }
import ../rules/train { Direction, Kind, nonstop }

fn along(race: Race, part: F64) -> Spot {
  Spot {
    minute: F64(race.starts) + part * F64(race.ends - race.starts),
    mile: F64(race.from) + part * F64(race.to - race.from),
  }
}

test "every mile of a finished chart can be picked, all along its line" (
  season: Season,
  number: Number,
) {
  timetable = Puzzle(season, number).timetable
  for position, train in timetable {
    for course in 0..last_mile {
      race = race_on(course, train, position)
      for part in [0.05, 0.5, 0.95] {
        expect nearest_race(along(race, part), timetable, season) == race
      }
    }
  }
}

test "the middle of a long wait picks no race, though another train's mile is within reach" {
  // One stands at Barkham from 10:09 to 10:29, and the other passes it at 10:21.
  trains = [
    Train { kind: :express, direction: :down, starts: [600, 629, 638, 647] },
    nonstop(:express, :down, 612),
  ]
  expect nearest_race(Spot { minute: 619.0, mile: 3.0 }, trains, :spring) is none
  expect nearest_race(Spot { minute: 621.0, mile: 3.0 }, trains, :spring)?.train == 1
}

fn drawn(train: Train, medium: Medium = :pencil) -> Labeled {
  Labeled { train, medium, label_at: train.departure() }
}

test "pencil that lies on the player's ink gets every press, whichever was drawn first" (
  season: Season,
  number: Number,
  minutes: i8,
  miles: u8,
) {
  for train in Puzzle(season, number).timetable {
    spot = Spot {
      minute: F64(train.reaches(6)) + F64(minutes) / 3.0,
      mile: F64(miles) / 19.0 - 0.7,
    }

    expect nearest_train(spot, [drawn(train), drawn(train, medium: :players_ink)], season) == 0
    expect nearest_train(spot, [drawn(train, medium: :players_ink), drawn(train)], season) == 1
  }
}

test "pencil gets a press on the player's ink only where it crosses" {
  // They cross at mile 6, at 10:30.
  trains = [
    drawn(nonstop(:express, :up, 612)),
    drawn(nonstop(:local, :down, 600), medium: :players_ink),
  ]
  for (mile, expected) in [(5.8, 1), (5.97, 0), (6.0, 0), (6.03, 0), (6.2, 1)] {
    expect nearest_train(Spot { minute: 600.0 + 5.0 * mile, mile }, trains, :spring) == expected
  }
}

// This is the harm that the rules of nearness are there to prevent, on charts as crowded as can be.
test "a press right on one train goes to another only where that one's line or handle is drawn" (
  seed: u32,
) {
  var rng = random.new(seed)
  trains = List.filled_by(6, _ => {
    rough = nonstop(Kind.all[rng.below(3)], Direction.all[rng.below(2)], 660 + rng.below(30))
    drawn(
      shifted(rough, :departure(1 + rng.below(3)), rng.below(20), :harvest),
      medium: if rng.below(3) == 0 { :players_ink } else { :pencil },
    )
  })

  held = trains[0].train
  for position, own in trains {
    race = race_on(rng.below(last_mile), own.train, position)
    spot = along(race, rng.float())
    point = Point(:harvest, spot)
    if position != 0 and grip_at(spot, trains, 0, :harvest) is some(grip) {
      (x, mile) = match grip {
        :arrival(leg) => (F64(held.reaches(held.start_of(leg))) - spot.minute, held.start_of(leg))
        :departure(leg) => (spot.minute - F64(held.leaves(held.start_of(leg))), held.start_of(leg))
        :whole => panic("that isn't a handle")
      }

      // The triangle runs from 9 to 20, and its edge is drawn thick.
      expect 7.5 <= x * 1.75 <= 21.5
      expect (spot.mile - F64(mile)).abs() * 30.0 <= (22.7 - x * 1.75) * 7.0 / 11.0
    }

    picked = nearest_train(spot, trains, :harvest) else panic("there are trains")
    expect picked == position or point.distance_to_line(trains[picked].train, :harvest) <= 1.4
  }
}
