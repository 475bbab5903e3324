import ./flag { Evidence }
import ./line { Mile }
import ./puzzle { Number, Puzzle }
import ./sighting { Watch, observe }
import ./train { nonstop }

// The goods is on stretch 1 from 621 to 642, and the express from 628 to 637.
const meeting = [nonstop(:express, :up, 610), nonstop(:goods, :down, 600)]
const clash = Clash { first: 1, second: 0, stretch: 1 }

test "the train that comes second to a stretch is the one that's held" {
  expect clashes(meeting) == [clash]
  expect held(clash, meeting, [], :spring) == Train { ..meeting[0], starts: [610, 619, 642, 651] }
}

test "no hold is offered that would take a train off its sighting" {
  watch = Watch { mile: 1, hour: 10 }
  entry = Entry { day: 1, watch, sightings: observe(meeting, watch) }
  expect held(clash, meeting, [entry], :spring) is none
}

test "no hold is offered at a terminus, or past the end of the day" {
  twins = [meeting[0], meeting[0]]
  expect held(clashes(twins)[0], twins, [], :spring) is none
  late = [nonstop(:goods, :down, 755), nonstop(:express, :down, 800)]
  expect held(clashes(late)[0], late, [], :spring) is none
}

test "a real timetable has a reason for every wait" (season: Season, number: Number) {
  timetable = Puzzle(season, number).timetable
  expect timetable.all(train => unexplained_waits(train, timetable).is_empty())
}

test "a flagged train is refitted only if the sightings say where it waited" {
  real = Train { ..meeting[0], starts: [610, 619, 642, 651] }
  (mile, expected) = each((7, some(real)), (11, none))
  notebook = [5, mile].map(at => {
    watch = Watch { mile: at, hour: 10 }
    Entry { day: at, watch, sightings: observe([real], watch) }
  })

  flag = Evidence(notebook, [], [real]).flag_from(notebook[0], meeting[0]) else panic("no flag")
  expect refitted(meeting[0], flag, meeting, notebook, :spring) == expected
  expect refitted(meeting[0], flag, meeting, notebook[..1], :spring) == nonstop(:express, :up, 624)
}

test "real trains never wait for one that comes later, whichever of them are drawn" (
  season: Season,
  number: Number,
  missing: u8,
) {
  var drawn = copy Puzzle(season, number).timetable
  _ = drawn.remove(Int(missing) % drawn.size)
  for train in drawn {
    for leg in 1..stretch_count {
      expect unexplained_waits(train, drawn).has(leg)
        or first_idle_minute(train, leg, drawn) is none
    }
  }
}

test "a real train that's drawn early or late is moved back, unless another has its sighting" (
  season: Season,
  number: Number,
  mile: Mile,
  minutes: i8,
) {
  for real in Puzzle(season, number).timetable {
    watch = Watch { mile, hour: real.reaches(mile) / 60 }
    entry = Entry { day: 1, watch, sightings: observe([real], watch) }
    drawn = shifted(real, :whole, minutes, season)
    flag = Evidence([entry], [], [real]).flag_from(entry, drawn) else continue
    expect refitted(drawn, flag, [drawn], [entry], season) == real
    expect refitted(drawn, flag, [drawn, real], [entry], season) is none
  }
}
