// Turns bookings into trains. Each stretch goes to the train that asks for it first, and a train
// that finds it occupied is held until it's clear.
import ./line { stretch_count }
import ./train { Direction, Kind, Train, is_taken, never_share, wait_only_for_the_track }

pub data Booking { kind: Kind, direction: Direction, departure: Int }

// A train that has been given some of its legs, and wants the next one at the minute `ready`.
type Journey { kind: Kind, direction: Direction, booked: Int, starts: List<Int>, ready: Int }
  claim @starts.size <= stretch_count
  claim every leg in 1..@starts.size { @starts[leg - 1] + @kind.stretch_minutes() <= @starts[leg] }
  claim if @starts.is_empty() {
    @ready == @booked
  } else {
    @starts[0] >= @booked and @ready == @starts[@starts.size - 1] + @kind.stretch_minutes()
  }

fn Journey.new(booking: Booking) -> Journey {
  Booking { kind, direction, departure } = booking
  Journey { kind, direction, booked: departure, starts: [], ready: departure }
}

fn Journey.is_finished(self) -> Bool { @starts.size == stretch_count }

fn Journey.go_on(edit self, clear_from: Int) {
  require not @is_finished()

  start = max(@ready, clear_from)
  @starts.push(start)
  @ready = start + @kind.stretch_minutes()
}

spec fn Journey.has_entered(self, stretch: Int) -> Bool {
  @direction.stretch(stretch) < @starts.size
}

spec fn Journey.enters(self, stretch: Int) -> Int { @starts[@direction.stretch(stretch)] }

spec fn Journey.clears(self, stretch: Int) -> Int { @enters(stretch) + @kind.stretch_minutes() }

spec fn Journey.asks_for(self, stretch: Int) -> Int {
  leg = @direction.stretch(stretch)
  if leg == 0 { @booked } else { @starts[leg - 1] + @kind.stretch_minutes() }
}

spec fn is_given_out(journeys: [Journey], stretch: Int, minute: Int) -> Bool {
  any journey in journeys {
    journey.has_entered(stretch) and journey.enters(stretch) <= minute < journey.clears(stretch)
  }
}

// Finds the journey that has been ready longest. A tie goes to the one that was listed first.
fn next_to_move(journeys: [Journey]) -> Int? {
  claim if result is some(i) {
    0 <= i < journeys.size
      and not journeys[i].is_finished()
      and every journey in journeys { journey.is_finished() or journeys[i].ready <= journey.ready }
  } else {
    every journey in journeys { journey.is_finished() }
  }

  var first: Int? = none
  for i, journey in journeys {
    if journey.is_finished() { continue }
    if first is some(other) and journeys[other].ready <= journey.ready { continue }
    first = i
  }

  first
}

// A train asks for its first stretch when it's booked to leave, and for each other as it gets
// there.
spec fn asks_for(train: Train, booking: Booking, stretch: Int) -> Int {
  leg = train.direction.stretch(stretch)
  if leg == 0 { booking.departure } else { train.starts[leg - 1] + train.kind.stretch_minutes() }
}

pub fn schedule(bookings: [Booking]) -> List<Train> {
  claim never_share(result)
  claim result.size == bookings.size
  claim every i, booking in bookings {
    result[i].kind == booking.kind
      and result[i].direction == booking.direction
      and result[i].departure() >= booking.departure
  }

  // A train is held only while the track ahead is taken, so it leaves in the minute that it clears.
  claim every i, train in result {
    every stretch in 0..stretch_count {
      every minute in asks_for(train, bookings[i], stretch)..train.enters(stretch) {
        is_taken(result, stretch, minute)
      }
    }
  }

  claim wait_only_for_the_track(result)

  // A stretch goes to the train that asks first.
  claim every i, a in result {
    every j, b in result {
      every stretch in 0..stretch_count {
        if asks_for(a, bookings[i], stretch) < asks_for(b, bookings[j], stretch) {
          a.clears(stretch) <= b.enters(stretch)
        }
      }
    }
  }

  var journeys = bookings.map(booking => Journey(booking))
  var clear_from = [Int.min_value(); stretch_count]
  while next_to_move(journeys) is some(next) {
    invariant every i, booking in bookings {
      journeys[i].kind == booking.kind
        and journeys[i].direction == booking.direction
        and journeys[i].booked == booking.departure
    }

    invariant every journey in journeys {
      every stretch in 0..stretch_count {
        if journey.has_entered(stretch) { journey.clears(stretch) <= clear_from[stretch] }
      }
    }

    invariant every i, a in journeys {
      every j, b in journeys {
        every stretch in 0..stretch_count {
          if i != j and a.has_entered(stretch) and b.has_entered(stretch) {
            a.clears(stretch) <= b.enters(stretch) or b.clears(stretch) <= a.enters(stretch)
          }
        }
      }
    }

    // The journey that's been ready longest moves first, so no gap is left that another could have
    // used.
    invariant every journey in journeys {
      every stretch in 0..stretch_count {
        if not journey.is_finished() {
          every minute in journey.ready..clear_from[stretch] {
            is_given_out(journeys, stretch, minute)
          }
        }
      }
    }

    invariant every journey in journeys {
      every stretch in 0..stretch_count {
        if journey.has_entered(stretch) {
          every minute in journey.asks_for(stretch)..journey.enters(stretch) {
            is_given_out(journeys, stretch, minute)
          }
        }
      }
    }

    invariant every a in journeys {
      every b in journeys {
        every stretch in 0..stretch_count {
          if a.has_entered(stretch) and not b.is_finished() { a.asks_for(stretch) <= b.ready }
        }
      }
    }

    invariant every a in journeys {
      every b in journeys {
        every stretch in 0..stretch_count {
          if a.has_entered(stretch)
              and b.has_entered(stretch)
              and a.asks_for(stretch) < b.asks_for(stretch) {
            a.clears(stretch) <= b.enters(stretch)
          }
        }
      }
    }

    edit journey = journeys[next]
    ahead = journey.direction.stretch(journey.starts.size)
    journey.go_on(clear_from[ahead])
    clear_from[ahead] = journey.ready
  }

  journeys.map(journey => Train {
    kind: journey.kind,
    direction: journey.direction,
    starts: journey.starts,
  })
}
