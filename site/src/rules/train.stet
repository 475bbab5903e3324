// One train, from one end of the line to the other. Every time is in whole minutes since midnight.
import json { Json }
import ./line { Mile, Stretch, last_mile, stretch_count, stretch_miles }

// A pace is the minutes that one mile takes.
pub table Kind | pace: Int | title: Str {
  express      | 3         | "Express"
  local        | 5         | "Local"
  goods        | 7         | "Goods"
}

pub Kind is Json

pub fn Kind.stretch_minutes(self) -> Int { @pace * stretch_miles }

// A down train runs from the town to the port, which is also down the chart.
pub type Direction = down | up
pub Direction is Json

// Legs are the stretches in the order that a train meets them.
pub type Leg = Int where 0 <= it < stretch_count

// Turns a milepost into the miles that a train has gone when it's there, or the reverse.
pub fn Direction.along(self, mile: Mile) -> Mile {
  if self == :down { mile } else { last_mile - mile }
}

// Turns a leg into its stretch, or the reverse.
pub fn Direction.stretch(self, leg: Leg) -> Stretch {
  if self == :down { leg } else { stretch_count - 1 - leg }
}

// A train holds only the minute at which it starts each leg. So there's no way to write one that
// changes speed, or stops anywhere but at a siding.
pub data Train { kind: Kind, direction: Direction, starts: List<Int> }
  where starts.size == stretch_count
    and every leg in 1..starts.size { starts[leg - 1] + kind.stretch_minutes() <= starts[leg] }

pub Train is Json

pub fn nonstop(kind: Kind, direction: Direction, departure: Int) -> Train {
  starts = List.filled_by(stretch_count, leg => departure + leg * kind.stretch_minutes())
  Train { kind, direction, starts }
}

pub fn Train.departure(self) -> Int { @starts[0] }

pub fn Train.arrival(self) -> Int { @starts[stretch_count - 1] + @kind.stretch_minutes() }

pub fn Train.enters(self, stretch: Stretch) -> Int { @starts[@direction.stretch(stretch)] }

pub fn Train.clears(self, stretch: Stretch) -> Int { @enters(stretch) + @kind.stretch_minutes() }

pub fn Train.reaches(self, mile: Mile) -> Int {
  gone = @direction.along(mile)
  if gone == 0 { return @departure() }
  leg = (gone - 1) / stretch_miles
  @starts[leg] + (gone - leg * stretch_miles) * @kind.pace
}

pub fn Train.leaves(self, mile: Mile) -> Int {
  gone = @direction.along(mile)
  if gone == last_mile { return @arrival() }
  @starts[gone / stretch_miles] + gone % stretch_miles * @kind.pace
}

pub fn Train.wait_at(self, mile: Mile) -> Int { @leaves(mile) - @reaches(mile) }

// The siding or terminus from which the train starts this leg.
pub fn Train.start_of(self, leg: Leg) -> Mile { @direction.along(leg * stretch_miles) }

pub fn count_of(kind: Kind, trains: [Train]) -> Int { trains.count(train => train.kind == kind) }

// One train may enter a stretch in the very minute that another clears it.
pub fn share(a: Train, b: Train, stretch: Stretch) -> Bool {
  claim result == any minute in a.enters(stretch)..a.clears(stretch) {
    b.enters(stretch) <= minute < b.clears(stretch)
  }

  a.enters(stretch) < b.clears(stretch) and b.enters(stretch) < a.clears(stretch)
}

pub spec fn never_share(trains: [Train]) -> Bool {
  every i, a in trains {
    every j, b in trains {
      i == j or every stretch in 0..stretch_count { not share(a, b, stretch) }
    }
  }
}

pub spec fn is_taken(trains: [Train], stretch: Int, minute: Int) -> Bool {
  any train in trains { train.enters(stretch) <= minute < train.clears(stretch) }
}

// In every minute that a train stands at a siding, there's a train on the stretch ahead of it.
pub spec fn wait_only_for_the_track(trains: [Train]) -> Bool {
  every train in trains {
    every leg in 1..stretch_count {
      every minute in train.starts[leg - 1] + train.kind.stretch_minutes()..train.starts[leg] {
        is_taken(trains, train.direction.stretch(leg), minute)
      }
    }
  }
}

pub spec fn wait_before(leg: Int, train: Train) -> Int {
  train.starts[leg] - train.starts[leg - 1] - train.kind.stretch_minutes()
}

// `other` entered the stretch ahead before the wait began, and clears it as the wait ends.
pub spec fn is_held_by(other: Train, train: Train, leg: Int) -> Bool {
  enters = other.enters(train.direction.stretch(leg))
  enters < train.starts[leg] - wait_before(leg, train)
    and enters + other.kind.stretch_minutes() == train.starts[leg]
}

pub spec fn waits_are_for_one_train(trains: [Train]) -> Bool {
  every train in trains {
    every leg in 1..stretch_count {
      wait_before(leg, train) == 0 or any other in trains { is_held_by(other, train, leg) }
    }
  }
}

pub fn each_wait_is_for_one_train(trains: [Train]) -> Bool {
  claim result == waits_are_for_one_train(trains)

  for train in trains {
    for leg in 1..stretch_count {
      if not is_explained(train, leg, trains) { return false }
    }
  }

  true
}

fn is_explained(train: Train, leg: Leg, trains: [Train]) -> Bool {
  require leg > 0
  claim result
    == (wait_before(leg, train) == 0 or any other in trains { is_held_by(other, train, leg) })

  arrives = train.starts[leg - 1] + train.kind.stretch_minutes()
  ahead = train.direction.stretch(leg)
  arrives == train.starts[leg]
    or trains.any(
      other => other.enters(ahead) < arrives and other.clears(ahead) == train.starts[leg]
    )
}

pub proof fn keeps_a_steady_speed(train: Train, gone: Mile) {
  require gone < last_mile

  spec here = train.direction.along(gone)
  spec next = train.direction.along(gone + 1)
  claim train.reaches(next) - train.leaves(here) == train.kind.pace
}

pub proof fn waits_only_at_sidings(train: Train, mile: Mile) {
  claim if line.is_siding(mile) { train.wait_at(mile) >= 0 } else { train.wait_at(mile) == 0 }
}

// The rules about stretches are about the same times that the dog sees at the mileposts.
pub proof fn is_on_a_stretch_between_its_ends(train: Train, stretch: Stretch) {
  spec top = stretch * stretch_miles
  spec bottom = top + stretch_miles
  claim train.enters(stretch) == train.leaves(if train.direction == :down { top } else { bottom })
  claim train.clears(stretch) == train.reaches(if train.direction == :down { bottom } else { top })
}

// This is the harm that `share` is there to prevent. Of two trains that don't share a stretch, one
// is the first to every place inside it, so they neither collide nor pass there.
pub proof fn pass_only_at_sidings(a: Train, b: Train, stretch: Stretch) {
  require not share(a, b, stretch)

  spec from = stretch * stretch_miles
  claim (every mile in from + 1..from + stretch_miles { a.leaves(mile) < b.reaches(mile) })
    or (every mile in from + 1..from + stretch_miles { b.leaves(mile) < a.reaches(mile) })
}

// This is what lets the player work out an unseen train from a wait.
pub proof fn a_held_train_leaves_as_another_clears(trains: [Train], train: Train, leg: Leg) {
  require never_share(trains) and wait_only_for_the_track(trains) and trains.has(train)

  spec ahead = train.direction.stretch(leg)
  claim if train.wait_at(train.start_of(leg)) > 0 {
    any other in trains { other.clears(ahead) == train.enters(ahead) }
  }

  prove if leg > 0 and train.wait_at(train.start_of(leg)) > 0 {
    is_taken(trains, ahead, train.starts[leg] - 1)
  }
}
