fn starts_of(bookings: [(Kind, Direction, Int)]) -> List<List<Int>> {
  booked = bookings.map(((kind, direction, departure)) => Booking { kind, direction, departure })
  schedule(booked).map(train => train.starts)
}

expect starts_of([]).is_empty()

test "a train that has the line to itself never waits" {
  expect starts_of([(:local, :up, 600)]) == [[600, 615, 630, 645]]
}

test "of two trains that meet, the one that finds its stretch occupied is held" {
  // The goods is between Barkham and Fetcham from 621 to 642. The express gets to Fetcham at 628.
  expect starts_of([(:goods, :down, 600), (:express, :up, 610)])
    == [[600, 621, 642, 663], [610, 619, 642, 651]]
}

test "a fast train is held behind a slow one at every siding" {
  expect starts_of([(:express, :down, 625), (:goods, :down, 600)])
    == [[625, 642, 663, 684], [600, 621, 642, 663]]
}

// This model steps through the day a minute at a time, and keeps a queue for each stretch.
fn minute_by_minute(bookings: [(Kind, Direction, Int)]) -> List<List<Int>> {
  var starts = bookings.map(_ => List<Int>())
  var queues = List.filled(4, List<Int>()), minutes_left = [0; 4], minute = 0
  while starts.any(legs => legs.size < 4) {
    for i, (kind, direction, departure) in bookings {
      legs = starts[i].size
      due = if legs == 0 { departure } else { starts[i][legs - 1] + 3 * kind.pace }
      if legs < 4 and due == minute {
        queues[if direction == :down { legs } else { 3 - legs }].push(i)
      }
    }

    for stretch in 0..4 {
      if minutes_left[stretch] > 0 { minutes_left[stretch] -= 1 }
      if minutes_left[stretch] > 0 or queues[stretch].is_empty() { continue }
      i = queues[stretch].remove(0)
      starts[i].push(minute)
      minutes_left[stretch] = 3 * bookings[i].0.pace
    }

    minute += 1
  }

  starts
}

test "the scheduler agrees with a minute-by-minute model" (wanted: List<(Kind, Direction, u8)>) {
  bookings = wanted.map(((kind, direction, minute)) => (kind, direction, Int(minute)))
  expect starts_of(bookings) == minute_by_minute(bookings)
}
