import ../words
import ./game as games { Day }
import ./line { Place }
import ./puzzle { Number, Puzzle }
import ./sighting { Watch }
import ./track { Span }
import ./train { nonstop }

fn at(place: Place, hour: sighting.Hour) -> Watch { Watch { mile: Int(place), hour } }

fn after(season: Season, number: Number, watches: [Watch]) -> Signalman {
  timetable = Puzzle(season, number).timetable
  notebook = games.notebook(watches.map(watch => Day.watched(watch)), timetable)
  Signalman(Clues(season, notebook, [], timetable))
}

fn times(spans: [Span]) -> Text { spans.map(words.span).join(" ") }

fn open_times(signalman: Signalman) -> List<Text> {
  signalman.tracks().map(track => times(track.open))
}

test "one watch makes no train certain, but he follows the goods back to the town" {
  signalman = after(:spring, 6, [at(:farm, 11)])
  expect signalman.certain == []
  expect signalman.tracks().map(track => times(track.taken))
    == ["11:05–11:35", "11:04–11:13 11:26–11:47", "", ""]
  expect open_times(signalman) == [
    "10:00–11:05 11:35–13:59",
    "10:09–11:04 11:50–13:50",
    "10:09–11:33 11:36–13:50",
    "10:00–13:59",
  ]
}

test "three watches leave only the minute at which the up express sets out" {
  signalman = after(:spring, 6, [10, 11, 12].map(hour => at(:farm, hour)))
  expect signalman.certain.sorted_by(train => train.departure())
    == [nonstop(:local, :down, 610), nonstop(:goods, :down, 665), nonstop(:express, :down, 741)]
  expect open_times(signalman) == ["", "", "", "10:32–10:55"]
  for departure in 600..=646 {
    express = Train { kind: :express, direction: :up, starts: [departure, 655, 664, 686] }
    expect signalman.is_left(express) == (departure >= 632)
  }
}

test "a whole Harvest day at Fetcham makes six trains certain" {
  signalman = after(:harvest, 1, List.filled_by(8, i => at(:fetcham, 8 + i)))
  expect signalman.certain.map(words.train).sorted() == [
    "08:28 up local", "09:50 down express", "10:22 down local", "13:32 down local",
    "14:06 down local", "14:44 up local",
  ]
  expect open_times(signalman) == ["12:36–13:28 13:47–14:02", "", "", "12:02–12:23"]
}
