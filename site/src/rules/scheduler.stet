// The scheduler works as a signalman would. Each stretch goes to the train that asks for it first,
// and a train that finds it occupied is held until it's clear.
import ./line { stretch_count }
import ./train { Direction, Kind, Train, never_share }

pub data Booking { kind: Kind, direction: Direction, departure: Int }

// A train that has been given some of its legs, and wants the next one at the minute `ready`.
type Run { kind: Kind, direction: Direction, booked: Int, starts: List<Int>, ready: Int }
  claim @starts.size <= stretch_count
  claim every leg in 1..@starts.size { @starts[leg - 1] + @kind.stretch_minutes() <= @starts[leg] }
  claim if @starts.is_empty() {
    @ready == @booked
  } else {
    @starts[0] >= @booked and @ready == @starts[@starts.size - 1] + @kind.stretch_minutes()
  }

fn Run.new(booking: Booking) -> Run {
  Booking { kind, direction, departure } = booking
  Run { kind, direction, booked: departure, starts: [], ready: departure }
}

fn Run.is_finished(self) -> Bool { @starts.size == stretch_count }

fn Run.go_on(edit self, clear_from: Int) {
  require not @is_finished()

  start = max(@ready, clear_from)
  @starts.push(start)
  @ready = start + @kind.stretch_minutes()
}

spec fn Run.has_entered(self, stretch: Int) -> Bool { @direction.stretch(stretch) < @starts.size }

spec fn Run.enters(self, stretch: Int) -> Int { @starts[@direction.stretch(stretch)] }

spec fn Run.clears(self, stretch: Int) -> Int { @enters(stretch) + @kind.stretch_minutes() }

// Finds the run that has been ready longest. A tie goes to the one that was listed first.
fn next_to_move(runs: [Run]) -> Int? {
  claim if result is some(i) {
    0 <= i < runs.size and not runs[i].is_finished()
  } else {
    every run in runs { run.is_finished() }
  }

  var first: Int? = none
  for i, run in runs {
    if run.is_finished() { continue }
    if first is some(other) and runs[other].ready <= run.ready { continue }
    first = i
  }

  first
}

pub fn schedule(bookings: [Booking]) -> List<Train> {
  claim never_share(result)
  claim result.size == bookings.size
  claim every i, booking in bookings {
    result[i].kind == booking.kind
      and result[i].direction == booking.direction
      and result[i].departure() >= booking.departure
  }

  var runs = bookings.map(booking => Run(booking))
  var clear_from = [0; stretch_count]
  while next_to_move(runs) is some(next) {
    invariant runs.size == bookings.size
    invariant every i, booking in bookings {
      runs[i].kind == booking.kind
        and runs[i].direction == booking.direction
        and runs[i].booked == booking.departure
    }

    invariant every run in runs {
      every stretch in 0..stretch_count {
        if run.has_entered(stretch) { run.clears(stretch) <= clear_from[stretch] }
      }
    }

    invariant every i, a in runs {
      every j, b in runs {
        every stretch in 0..stretch_count {
          if i != j and a.has_entered(stretch) and b.has_entered(stretch) {
            a.clears(stretch) <= b.enters(stretch) or b.clears(stretch) <= a.enters(stretch)
          }
        }
      }
    }

    edit run = runs[next]
    ahead = run.direction.stretch(run.starts.size)
    run.go_on(clear_from[ahead])
    clear_from[ahead] = run.ready
  }

  runs.map(run => Train { kind: run.kind, direction: run.direction, starts: run.starts })
}
