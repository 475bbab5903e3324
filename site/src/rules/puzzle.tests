test "a timetable follows from its departures, in any order" (season: Season, number: Number) {
  set_time_limit(120s)
  timetable = Puzzle(season, number).timetable.reversed()
  bookings = timetable.map(train => {
    Booking { kind: train.kind, direction: train.direction, departure: train.departure() }
  })

  expect schedule(bookings) == timetable
}

test "every puzzle that can be chosen gets made, with all three kinds of train" {
  set_time_limit(5m)
  season = each(Season.spring, Season.summer, Season.harvest)
  for number in 1..=last_number {
    timetable = Puzzle(season, number).timetable
    expect Kind.all.all(kind => timetable.any(train => train.kind == kind))
  }
}

// Saved games hold only a season and a number, so a change here would spoil them.
test "a number always gives the same timetable" {
  expect Puzzle(:spring, 6).timetable == [
    Train { kind: :local, direction: :down, starts: [610, 625, 640, 655] },
    Train { kind: :express, direction: :up, starts: [633, 655, 664, 686] },
    Train { kind: :goods, direction: :down, starts: [665, 686, 707, 728] },
    Train { kind: :express, direction: :down, starts: [741, 750, 759, 768] },
  ]
  expect Puzzle(:summer, 42).timetable.map(train => train.departure())
    == [565, 587, 627, 652, 753, 774, 797]
  expect Puzzle(:harvest, 42).timetable.map(train => train.departure())
    == [519, 532, 571, 622, 658, 684, 724, 785, 842, 865]
}
