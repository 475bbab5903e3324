import ./line { Mile, stretch_count }
import ./pencil { shifted }
import ./puzzle { Number, Puzzle }
import ./season { Season }
import ./train { Direction, nonstop }

// This is a slow model of the rules for flags. It looks at the real trains, which the code can't.
fn expected_reason(
  train: Train,
  entry: Entry,
  stationmasters_ink: [Train],
  timetable: [Train],
) -> Reason? {
  if contradiction(train, entry) is some(found) { return :unseen(found) }

  left = timetable.filter(real => real.kind == train.kind and not stationmasters_ink.has(real))
  if left is [last]
      and not stationmasters_ink.has(train)
      and sighting_of(last, entry.watch) is some(seen) {
    if sighting_of(train, entry.watch) != seen { return :misses(seen) }
  }

  for seen in entry.sightings {
    real = timetable.first_where(other => sighting_of(other, entry.watch) == seen)
      else panic("a real train was seen")
    for stretch in stretches_shown(real, entry.watch) {
      (enters, clears) = (real.enters(stretch), real.clears(stretch))
      if (train.kind, train.direction, train.enters(stretch))
          == (real.kind, real.direction, enters) {
        continue
      }

      for minute in enters..clears {
        if train.enters(stretch) <= minute < train.clears(stretch) {
          leg = real.direction.stretch(stretch)
          run = Run { kind: real.kind, direction: real.direction, leg, enters }
          expect run.stretch() == stretch and run.clears() == clears
          return :obstructs(seen, run)
        }
      }
    }
  }

  none
}

// The stretch on which Fly saw the train come, and then the one on which she saw it go.
fn stretches_shown(real: Train, watch: Watch) -> List<Stretch> {
  step = if real.direction == :down { 1 } else { -1 }
  [(real.reaches(watch.mile), watch.mile - step), (real.leaves(watch.mile), watch.mile + step)]
    .filter(((minute, next_mile)) => minute / 60 == watch.hour and 0 <= next_mile <= 12)
    .map(((_, next_mile)) => min(watch.mile, next_mile) / 3)
}

// The real trains, each of them with a wait pulled out, and others all through the day.
fn trains_to_try(
  timetable: [Train],
  season: Season,
  leg: pencil.LaterLeg,
  wait: u8,
) -> List<Train> {
  var trains: List<Train> = timetable
  for real in timetable {
    trains.push(shifted(real, :arrival(leg), -Int(wait), season))
    trains.push(shifted(real, :departure(leg), wait, season))
  }

  for departure in season.opens() + Int(wait) % 11..season.closes() by 11 {
    for kind in Kind.all {
      for direction in Direction.all { trains.push(nonstop(kind, direction, departure)) }
    }
  }

  trains
}

test "the flags agree with a slow model, whatever is watched, drawn or in the stationmaster's ink" (
  season: Season,
  number: Number,
  mile: Mile,
  ink: u16,
  leg: pencil.LaterLeg,
  wait: u8,
) {
  timetable = Puzzle(season, number).timetable
  var stationmasters_ink = List<Train>(), days = List<games.Day>()
  for i, real in timetable {
    if (ink >> i) & 1 == 0 { stationmasters_ink.push(real) }
  }

  for hour in season.first_hour..season.end_hour { days.push(:watched(Watch { mile, hour })) }
  notebook = games.notebook(days, timetable)
  evidence = Evidence(notebook, stationmasters_ink, timetable)
  for train in trains_to_try(timetable, season, leg, wait) {
    expect evidence.flags_on(train) == notebook.filter_map(entry => {
      Flag {
        day: entry.day,
        watch: entry.watch,
        reason: try expected_reason(train, entry, stationmasters_ink, timetable),
      }
    })
  }
}

// The express stands at Fetcham, which is mile 6, from 10:58 until the goods passes at 11:12.
const goods = nonstop(:goods, :down, 630)
const express = Train { kind: :express, direction: :up, starts: [640, 649, 672, 681] }

fn reason_at_fetcham(hour: Int, train: Train) -> Reason? {
  watch = Watch { mile: 6, hour }
  entry = Entry { day: 1, watch, sightings: observe([goods, express], watch) }
  Evidence([entry], [], [goods, express]).flag_from(entry, train)?.reason
}

// The stretch that a train is flagged for being on, and when it was taken.
fn taken_at_fetcham(hour: Int, train: Train) -> (Int, Int, Int)? {
  :obstructs(_, run) = try reason_at_fetcham(hour, train) else return none
  (run.stretch(), run.enters, run.clears())
}

test "an arrival shows the stretch behind, and a departure that Fly didn't see shows nothing" {
  // The express has the stretch behind from 10:49 to 10:58, and the one ahead from 11:12 to 11:21.
  expect taken_at_fetcham(10, nonstop(:local, :up, 630)) == some((2, 649, 658))
  expect reason_at_fetcham(10, nonstop(:local, :down, 655)) is none
}

test "a missed sighting comes before a stretch that was taken" {
  // Both come to Fetcham at 10:59, while the real goods has the stretch behind them.
  expect reason_at_fetcham(11, nonstop(:goods, :down, 617)) is some(:misses(_))
  expect taken_at_fetcham(11, nonstop(:local, :down, 629)) == some((1, 651, 672))
}
