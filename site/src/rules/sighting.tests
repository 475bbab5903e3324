import ./puzzle { Number, Puzzle }
import ./season { Season }
import ./train { nonstop }

// The express stands at Fetcham, which is mile 6, from 10:58 until the goods passes at 11:12.
const goods = nonstop(:goods, :down, 630)
const express = Train { kind: :express, direction: :up, starts: [640, 649, 672, 681] }

fn entry_for(mile: Mile, hour: Hour) -> Entry {
  watch = Watch { mile, hour }
  Entry { day: 1, watch, sightings: observe([goods, express], watch) }
}

fn times(entry: Entry) -> List<(Kind, Int?, Int?)> {
  entry.sightings.map(seen => (seen.kind, seen.arrived, seen.left))
}

test "a wait that spans two hours is seen partly in each" {
  expect times(entry_for(6, 10)) == [(:express, 658, none)]
  expect times(entry_for(6, 11)) == [(:express, none, 672), (:goods, 672, 672)]
  expect times(entry_for(6, 12)).is_empty()
}

test "a train that passes on the hour belongs to the hour that begins then" {
  local = nonstop(:local, :down, 655)
  expect sighting_of(local, Watch { mile: 1, hour: 10 }) is none
  expect sighting_of(local, Watch { mile: 1, hour: 11 }) is not none
}

test "a page that's still being written gives nothing away" {
  entry = entry_for(6, 11)
  expect entry.as_of(671).sightings == [Sighting { ..entry.sightings[0], left: none }]
  expect entry.as_of(672) == Glimpse { day: 1, watch: entry.watch, sightings: entry.sightings }
}

// At the farm, the goods passes at 11:05 and the express at 11:15.
test "a late train is flagged with its own sighting, though another is nearer in time" {
  entry = entry_for(5, 11)
  expect contradiction(nonstop(:goods, :down, 639), entry)?.seen == entry.sightings[0]
}

test "a train of the wrong kind is flagged with the one that passed in that minute" {
  entry = entry_for(5, 11)
  expect contradiction(nonstop(:goods, :up, 626), entry)?.seen == entry.sightings[1]
}

test "of two trains that are alike, the flag names the one that's nearer in time" {
  watch = Watch { mile: 0, hour: 10 }
  locals = [nonstop(:local, :down, 610), nonstop(:local, :down, 640)]
  entry = Entry { day: 1, watch, sightings: observe(locals, watch) }
  expect contradiction(nonstop(:local, :down, 624), entry)?.seen == entry.sightings[0]
  expect contradiction(nonstop(:local, :down, 626), entry)?.seen == entry.sightings[1]
}

test "a flag names a train that goes the same way, unless another has more in common" {
  watch = Watch { mile: 5, hour: 11 }
  passing = [nonstop(:local, :down, 640), nonstop(:express, :up, 680)]
  entry = Entry { day: 1, watch, sightings: observe(passing, watch) }
  expect contradiction(nonstop(:goods, :up, 617), entry)?.seen == entry.sightings[1]
  expect contradiction(nonstop(:local, :up, 630), entry)?.seen == entry.sightings[0]
}

test "a train that's drawn through an empty hour is flagged with no sighting" {
  flag = contradiction(nonstop(:local, :down, 720), entry_for(5, 12)) else panic("no flag")
  expect flag.seen is none and flag.drawn.arrived == 745
}

test "a train that's drawn standing at a siding contradicts having seen it leave" {
  dawdler = Train { ..express, starts: [640, 649, 725, 734] }
  entry = entry_for(6, 11)
  expect contradiction(dawdler, entry)?.seen == entry.sightings[0]
}

test "a wrong train isn't flagged by an hour that it stays out of" {
  expect contradiction(nonstop(:local, :down, 720), entry_for(5, 11)) is none
}

// The page finds a sighting in the whole notebook by its position in a glimpse.
test "a sighting has the same position in a glimpse as on its page" (
  season: Season,
  number: Number,
  mile: Mile,
) {
  timetable = Puzzle(season, number).timetable
  for minute in season.opens()..season.closes() {
    watch = Watch { mile, hour: minute / 60 }
    entry = Entry { day: 1, watch, sightings: observe(timetable, watch) }
    for i, seen in entry.as_of(minute).sightings {
      expect seen == entry.sightings[i] or seen == Sighting { ..entry.sightings[i], left: none }
    }
  }
}
