// Where things are between the whole minutes that the rules deal in.
import math { pi }
import ../rules/line { Mile, farm_mile, last_mile, stretch_miles }
import ../rules/outing { Trot }
import ../rules/train { Direction, Train }

pub type Gait = sitting | barking | trotting | racing

pub data Pose { mile: F64, facing: Direction, gait: Gait }

// A train stands at its terminus for these minutes before and after its journey.
const platform_minutes = 4.0

pub fn train_mile(train: Train, minute: F64) -> F64 {
  var gone = 0.0
  for start in train.starts {
    gone += ((minute - F64(start)) / F64(train.kind.pace)).clamp(0.0, F64(stretch_miles))
  }

  if train.direction == :down { gone } else { F64(last_mile) - gone }
}

// A train fades in before it sets out, and fades away once it has arrived.
pub fn presence(train: Train, minute: F64) -> F64 {
  idle = max(F64(train.departure()) - minute, minute - F64(train.arrival()))
  (1.0 - idle / platform_minutes).clamp(0.0, 1.0)
}

pub fn is_moving(train: Train, minute: F64) -> Bool {
  train.starts.any(start => F64(start) <= minute < F64(start + train.kind.stretch_minutes()))
}

// The fastest train that can be seen moving from this mile.
pub fn train_in_sight(trains: [Train], mile: F64, minute: F64) -> Train? {
  trains
    .filter(train => is_moving(train, minute) and (train_mile(train, minute) - mile).abs() < 0.8)
    .min_by(train => train.kind.pace)
}

// She sits until a train comes, and then turns to bark at it.
pub fn watching_pose(trains: [Train], mile: F64, minute: F64) -> Pose {
  train = train_in_sight(trains, mile, minute)
    else return Pose { mile, facing: :down, gait: :sitting }
  Pose { mile, facing: toward(mile, train_mile(train, minute)), gait: :barking }
}

// Where she is in a day whose trots are all on time. She barks after each train as she pants.
pub fn racing_pose(trots: [Trot], minute: F64) -> Pose {
  var facing = Direction.down
  for trot in trots {
    if minute < F64(trot.from.minute) {
      return Pose { mile: F64(trot.from.mile), facing, gait: :barking }
    }

    if minute < F64(trot.arrives()) {
      return between(
        trot.from.mile,
        trot.to,
        progress(minute, trot.from.minute, trot.arrives()),
        :trotting,
      )
    }

    race = trot.race else break
    if minute < F64(race.starts) { return between(race.from, race.to, 0.0, :sitting) }
    if minute < F64(race.ends) {
      return between(race.from, race.to, surge(progress(minute, race.starts, race.ends)), :racing)
    }

    facing = toward(F64(race.from), F64(race.to))
  }

  Pose { mile: F64(farm_mile), facing, gait: :sitting }
}

fn progress(minute: F64, from: Int, to: Int) -> F64 { (minute - F64(from)) / F64(to - from) }

// In a race she draws level with the engine, and then tires and drops back.
fn surge(part: F64) -> F64 { part + 0.18 * (part * pi).sin() }

fn between(from: Mile, to: Mile, part: F64, gait: Gait) -> Pose {
  Pose { mile: F64(from) + F64(to - from) * part, facing: toward(F64(from), F64(to)), gait }
}

pub fn toward(from: F64, to: F64) -> Direction {
  if to < from { :up } else { :down }
}

test "a train is shown at each milepost in the minutes that the notebook gives" {
  held = Train {
    kind: :goods,
    direction: each(Direction.down, Direction.up),
    starts: [600, 630, 651, 680],
  }

  for mile in 0..=last_mile {
    expect train_mile(held, F64(held.reaches(mile))) == F64(mile)
    expect train_mile(held, F64(held.leaves(mile))) == F64(mile)
  }
}

test "a held train stays at its siding" {
  held = Train { kind: :local, direction: :up, starts: [600, 630, 645, 660] }
  expect [590.0, 607.5, 615.0, 629.0, 635.0, 700.0].map(minute => train_mile(held, minute))
    == [12.0, 10.5, 9.0, 9.0, 8.0, 0.0]
}
