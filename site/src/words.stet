// How the page words times, trains and sightings.
import ./rules/line { Mile, Stretch, last_mile, place_at, stretch_miles }
import ./rules/outing { Race }
import ./rules/sighting { Sighting, Watch }
import ./rules/track { Span }
import ./rules/train as trains { Train }

pub fn clock(minute: Int) -> Text { "{(minute / 60).zero_pad(2)}:{(minute % 60).zero_pad(2)}" }

pub fn place(mile: Mile) -> Text { place_at(mile).title }

pub fn stretch(number: Stretch) -> Text {
  "between {place(number * stretch_miles)} and {place((number + 1) * stretch_miles)}"
}

pub fn hours(watch: Watch) -> Text { "{clock(watch.begins())}–{clock(watch.ends())}" }

pub fn span(minutes: Span) -> Text { "{clock(minutes.from)}–{clock(minutes.to)}" }

pub fn train(drawn: Train) -> Text {
  "{clock(drawn.departure())} {drawn.direction.name} {drawn.kind.name}"
}

pub fn train_in(sighting: Sighting) -> Text { "{sighting.direction.name} {sighting.kind.name}" }

pub fn race(planned: Race) -> Text { "{clock(planned.starts)} {place(planned.from)}" }

// What the train did, as in "waited from 10:42 to 10:55".
pub fn movement(sighting: Sighting) -> Text {
  gone = sighting.direction.along(sighting.mile)
  match (sighting.arrived, sighting.left) {
    (some(from), some(to)) if from < to => "waited from {clock(from)} to {clock(to)}"
    (some(at), some(_)) if gone == 0 => "set out at {clock(at)}"
    (some(at), some(_)) if gone == last_mile => "arrived at {clock(at)}"
    (some(at), some(_)) => "passed at {clock(at)}"
    (some(from), none) => "stopped at {clock(from)} and stayed"
    (none, some(to)) => "was waiting, and left at {clock(to)}"
    (none, none) => "stood waiting"
  }
}

test "each way that a train can be seen has its own words" {
  seen = Sighting { mile: 6, kind: :goods, direction: :up, arrived: 545, left: 545 }
  expect movement(seen) == "passed at 09:05"
  expect movement(Sighting { ..seen, mile: 12 }) == "set out at 09:05"
  expect movement(Sighting { ..seen, mile: 0 }) == "arrived at 09:05"
  expect movement(Sighting { ..seen, left: 560 }) == "waited from 09:05 to 09:20"
  expect movement(Sighting { ..seen, left: none }) == "stopped at 09:05 and stayed"
  expect movement(Sighting { ..seen, arrived: none }) == "was waiting, and left at 09:05"
}
