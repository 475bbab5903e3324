// The scheduler works as a signalman would. Each stretch goes to the train that asks for it first,
// and a train that finds it occupied is held until it's clear.
import ./line { stretch_count }
import ./train { Direction, Kind, Train, is_taken, never_share, wait_only_for_the_track }

pub data Booking { kind: Kind, direction: Direction, departure: Int }

// A train that has been given some of its legs, and wants the next one at the minute `ready`.
type Run { kind: Kind, direction: Direction, booked: Int, starts: List<Int>, ready: Int }
  claim @starts.size <= stretch_count
  claim every leg in 1..@starts.size { @starts[leg - 1] + @kind.stretch_minutes() <= @starts[leg] }
  claim if @starts.is_empty() {
    @ready == @booked
  } else {
    @starts[0] >= @booked and @ready == @starts[@starts.size - 1] + @kind.stretch_minutes()
  }

fn Run.new(booking: Booking) -> Run {
  Booking { kind, direction, departure } = booking
  Run { kind, direction, booked: departure, starts: [], ready: departure }
}

fn Run.is_finished(self) -> Bool { @starts.size == stretch_count }

fn Run.go_on(edit self, clear_from: Int) {
  require not @is_finished()

  start = max(@ready, clear_from)
  @starts.push(start)
  @ready = start + @kind.stretch_minutes()
}

spec fn Run.has_entered(self, stretch: Int) -> Bool { @direction.stretch(stretch) < @starts.size }

spec fn Run.enters(self, stretch: Int) -> Int { @starts[@direction.stretch(stretch)] }

spec fn Run.clears(self, stretch: Int) -> Int { @enters(stretch) + @kind.stretch_minutes() }

spec fn Run.asks_for(self, stretch: Int) -> Int {
  leg = @direction.stretch(stretch)
  if leg == 0 { @booked } else { @starts[leg - 1] + @kind.stretch_minutes() }
}

spec fn is_given_out(runs: [Run], stretch: Int, minute: Int) -> Bool {
  any run in runs {
    run.has_entered(stretch) and run.enters(stretch) <= minute < run.clears(stretch)
  }
}

// Finds the run that has been ready longest. A tie goes to the one that was listed first.
fn next_to_move(runs: [Run]) -> Int? {
  claim if result is some(i) {
    0 <= i < runs.size
      and not runs[i].is_finished()
      and every run in runs { run.is_finished() or runs[i].ready <= run.ready }
  } else {
    every run in runs { run.is_finished() }
  }

  var first: Int? = none
  for i, run in runs {
    if run.is_finished() { continue }
    if first is some(other) and runs[other].ready <= run.ready { continue }
    first = i
  }

  first
}

// A train asks for its first stretch when it's booked to leave, and for each other as it gets
// there.
spec fn asks_for(train: Train, booking: Booking, stretch: Int) -> Int {
  leg = train.direction.stretch(stretch)
  if leg == 0 { booking.departure } else { train.starts[leg - 1] + train.kind.stretch_minutes() }
}

pub fn schedule(bookings: [Booking]) -> List<Train> {
  claim never_share(result)
  claim result.size == bookings.size
  claim every i, booking in bookings {
    result[i].kind == booking.kind
      and result[i].direction == booking.direction
      and result[i].departure() >= booking.departure
  }

  // A train is held only while the track ahead is taken, so it leaves in the minute that it clears.
  claim every i, train in result {
    every stretch in 0..stretch_count {
      every minute in asks_for(train, bookings[i], stretch)..train.enters(stretch) {
        is_taken(result, stretch, minute)
      }
    }
  }

  claim wait_only_for_the_track(result)

  // A stretch goes to the train that asks first.
  claim every i, a in result {
    every j, b in result {
      every stretch in 0..stretch_count {
        if asks_for(a, bookings[i], stretch) < asks_for(b, bookings[j], stretch) {
          a.clears(stretch) <= b.enters(stretch)
        }
      }
    }
  }

  var runs = bookings.map(booking => Run(booking))
  var clear_from = [Int.min_value(); stretch_count]
  while next_to_move(runs) is some(next) {
    invariant every i, booking in bookings {
      runs[i].kind == booking.kind
        and runs[i].direction == booking.direction
        and runs[i].booked == booking.departure
    }

    invariant every run in runs {
      every stretch in 0..stretch_count {
        if run.has_entered(stretch) { run.clears(stretch) <= clear_from[stretch] }
      }
    }

    invariant every i, a in runs {
      every j, b in runs {
        every stretch in 0..stretch_count {
          if i != j and a.has_entered(stretch) and b.has_entered(stretch) {
            a.clears(stretch) <= b.enters(stretch) or b.clears(stretch) <= a.enters(stretch)
          }
        }
      }
    }

    // The run that's been ready longest moves first, so no gap is left that another could have
    // used.
    invariant every run in runs {
      every stretch in 0..stretch_count {
        if not run.is_finished() {
          every minute in run.ready..clear_from[stretch] { is_given_out(runs, stretch, minute) }
        }
      }
    }

    invariant every run in runs {
      every stretch in 0..stretch_count {
        if run.has_entered(stretch) {
          every minute in run.asks_for(stretch)..run.enters(stretch) {
            is_given_out(runs, stretch, minute)
          }
        }
      }
    }

    invariant every a in runs {
      every b in runs {
        every stretch in 0..stretch_count {
          if a.has_entered(stretch) and not b.is_finished() { a.asks_for(stretch) <= b.ready }
        }
      }
    }

    invariant every a in runs {
      every b in runs {
        every stretch in 0..stretch_count {
          if a.has_entered(stretch)
              and b.has_entered(stretch)
              and a.asks_for(stretch) < b.asks_for(stretch) {
            a.clears(stretch) <= b.enters(stretch)
          }
        }
      }
    }

    edit run = runs[next]
    ahead = run.direction.stretch(run.starts.size)
    run.go_on(clear_from[ahead])
    clear_from[ahead] = run.ready
  }

  runs.map(run => Train { kind: run.kind, direction: run.direction, starts: run.starts })
}
