import codec
import sha256 { sha256 }

test "every timetable follows from its departures, in any order" {
  set_time_limit(5m)
  season = each(Season.spring, Season.summer, Season.harvest)
  for number in 1..=last_number {
    timetable = Puzzle(season, number).timetable.reversed()
    bookings = timetable.map(train => {
      Booking { kind: train.kind, direction: train.direction, departure: train.departure() }
    })

    expect schedule(bookings) == timetable
  }
}

// Saved games hold only a season and a number, so these fingerprints must never change. If one
// does, undo the change to how puzzles are made, and don't write in the new one.
table fingerprint(season: Season) -> Str {
  :spring  => "6dcafe712bec9688422a2ba92caa1b7124220195f5e44a5e95253a5d5a308468"
  :summer  => "4302795e30a6e3d66248a4caa329911475050351ea6d2072aec5cfd5eccd427b"
  :harvest => "f09a807b7cfbe89f84c29a1664bd8319c6403fcb8513b112f8964c5d1e093430"
}

test "every puzzle is made as it first was, with all three kinds of train" {
  set_time_limit(5m)
  season = each(Season.spring, Season.summer, Season.harvest)
  var listing = ""
  for number in 1..=last_number {
    timetable = Puzzle(season, number).timetable
    expect Kind.all.all(kind => timetable.any(train => train.kind == kind))
    for train in timetable {
      starts = train.starts.map(minute => "{minute}").join(" ")
      listing.add("{number} {train.direction.name} {train.kind.name} {starts}\n")
    }
  }

  expect codec.hex(sha256(listing)) == fingerprint(season)
}

test "a number always gives the same timetable" {
  expect Puzzle(:spring, 6).timetable == [
    Train { kind: :local, direction: :down, starts: [610, 625, 640, 655] },
    Train { kind: :express, direction: :up, starts: [633, 655, 664, 686] },
    Train { kind: :goods, direction: :down, starts: [665, 686, 707, 728] },
    Train { kind: :express, direction: :down, starts: [741, 750, 759, 768] },
  ]
  expect Puzzle(:summer, 42).timetable.map(train => train.departure())
    == [565, 587, 627, 652, 753, 774, 797]
  expect Puzzle(:harvest, 42).timetable.map(train => train.departure())
    == [519, 532, 571, 622, 658, 684, 724, 785, 842, 865]
}
