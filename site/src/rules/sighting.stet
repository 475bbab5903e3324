// What the dog sees in an hour beside the line, and when a drawn train contradicts it.
import json { Json }
import ./line { Mile }
import ./train { Direction, Kind, Train }

pub type Hour = Int where 0 <= it < 24

// A watch includes the minute at which it begins, and not the one at which it ends.
pub data Watch { mile: Mile, hour: Hour }
pub Watch is Json

pub fn Watch.begins(self) -> Int { @hour * 60 }

pub fn Watch.ends(self) -> Int { @begins() + 60 }

// One train's visit to the place that was watched. `arrived` is none if it was already standing
// there when the watch began, and `left` is none if it was still there at the end.
pub data Sighting { mile: Mile, kind: Kind, direction: Direction, arrived: Int?, left: Int? }

// One day's page of the notebook.
pub data Entry { key day: Int, watch: Watch, sightings: List<Sighting> }

pub fn sighting_of(train: Train, watch: Watch) -> Sighting? {
  claim (result is not none) == any minute in watch.hour * 60..watch.hour * 60 + 60 {
    train.reaches(watch.mile) <= minute <= train.leaves(watch.mile)
  }

  claim if result is some(seen) {
    (seen.mile, seen.kind, seen.direction) == (watch.mile, train.kind, train.direction)
      and (if seen.arrived is some(minute) {
        minute == train.reaches(watch.mile)
      } else {
        train.reaches(watch.mile) < watch.hour * 60
      })
      and (if seen.left is some(minute) {
        minute == train.leaves(watch.mile)
      } else {
        train.leaves(watch.mile) >= watch.hour * 60 + 60
      })
  }

  visit_of(train, watch.mile).seen_in(watch)
}

// A train's times at one place, whether or not anyone is watching.
pub data Visit { mile: Mile, kind: Kind, direction: Direction, arrives: Int, leaves: Int }

pub fn visit_of(train: Train, mile: Mile) -> Visit {
  (arrives, leaves) = (train.reaches(mile), train.leaves(mile))
  Visit { mile, kind: train.kind, direction: train.direction, arrives, leaves }
}

pub fn Visit.seen_in(self, watch: Watch) -> Sighting? {
  if @mile != watch.mile or @leaves < watch.begins() or @arrives >= watch.ends() { return none }
  Sighting {
    mile: @mile,
    kind: @kind,
    direction: @direction,
    arrived: if @arrives >= watch.begins() { @arrives } else { none },
    left: if @leaves < watch.ends() { @leaves } else { none },
  }
}

pub fn Watch.first_minute_of(self, sighting: Sighting) -> Int { sighting.arrived else @begins() }

pub fn observe(timetable: [Train], watch: Watch) -> List<Sighting> {
  claim every train in timetable {
    if sighting_of(train, watch) is some(noted) { result.has(noted) }
  }

  claim every noted in result {
    any train in timetable { sighting_of(train, watch) == noted }
  }

  // No train is noted twice, and they're noted in the order that they came.
  claim is_permutation(result, timetable.filter_map(train => sighting_of(train, watch)))
  claim result.size == timetable.count(train => sighting_of(train, watch) is not none)
  claim every i in 1..result.size {
    (result[i - 1].arrived else (watch.hour * 60)) <= (result[i].arrived else (watch.hour * 60))
  }

  seen = timetable.filter_map(train => sighting_of(train, watch))
  seen.sorted_by(sighting => watch.first_minute_of(sighting))
}

// Each page has all that its watch would show, and nothing else.
pub spec fn is_true_notebook(notebook: [Entry], timetable: [Train]) -> Bool {
  every entry in notebook {
    (every seen in entry.sightings {
      any real in timetable { sighting_of(real, entry.watch) == seen }
    })
      and every real in timetable {
        if sighting_of(real, entry.watch) is some(seen) { entry.sightings.has(seen) }
      }
  }
}

// A page as far as it has been written, which is only for showing. It has a type of its own so that
// no train can be judged by it, since it may lack a sighting that the train has.
pub data Glimpse { key day: Int, watch: Watch, sightings: List<Sighting> }

// The page as it stood at this minute of its watch.
pub fn Entry.as_of(self, minute: Int) -> Glimpse {
  claim result.day == @day and result.watch == @watch
  claim result.sightings.size
    == @sightings.count(seen => (seen.arrived else (@watch.hour * 60)) <= minute)

  // It gives away nothing that's still to come.
  claim every seen in result.sightings {
    (seen.arrived else minute) <= minute and (seen.left else minute) <= minute
  }

  // It holds back nothing that has already happened.
  claim if @sightings.all(
    seen => (seen.arrived else (@watch.hour * 60)) <= minute and (seen.left else minute) <= minute
  ) {
    result.sightings == @sightings
  }

  var sightings = @sightings.filter(sighting => @watch.first_minute_of(sighting) <= minute)
  for edit sighting in sightings {
    if sighting.left is some(left) and left > minute { sighting.left = none }
  }

  Glimpse { day: @day, watch: @watch, sightings }
}

pub fn Entry.confirms(self, train: Train) -> Bool {
  claim result == (sighting_of(train, @watch) is not none and contradiction(train, self) is none)

  sighting_of(train, @watch) is some(seen) and @sightings.has(seen)
}

pub fn Entry.is_explained(self, sighting: Sighting, drawn: [Train]) -> Bool {
  drawn.any(train => sighting_of(train, @watch) == sighting)
}

// `drawn` is what the dog would have seen if the drawn train were real. `seen` is what she saw
// instead, and is none if nothing came in that hour.
pub data Contradiction { drawn: Sighting, seen: Sighting? }

pub fn contradiction(train: Train, entry: Entry) -> Contradiction? {
  claim (result is not none)
    == (sighting_of(train, entry.watch) is some(expected) and not entry.sightings.has(expected))
  claim if result is some(found) {
    if found.seen is some(seen) { entry.sightings.has(seen) } else { entry.sightings.is_empty() }
  }

  claim if result is some(found) { sighting_of(train, entry.watch) == found.drawn }

  // No other sighting in that watch is more like the drawn train than the one that's named.
  claim if result is some(found) and found.seen is some(seen) {
    every other in entry.sightings {
      difference(found.drawn, seen, entry.watch) <= difference(found.drawn, other, entry.watch)
    }
  }

  drawn = try sighting_of(train, entry.watch)
  if entry.sightings.has(drawn) { return none }
  nearest = entry.sightings.min_by(other => difference(drawn, other, entry.watch))
  Contradiction { drawn, seen: nearest }
}

// Ranks the sightings that a drawn train may have been meant for: first by how many of their
// details differ, and then by the minutes between them.
fn difference(a: Sighting, b: Sighting, watch: Watch) -> (Int, Int) {
  shares_a_time =
    (a.arrived is not none and a.arrived == b.arrived) or (a.left is not none and a.left == b.left)
  details = [a.kind == b.kind, a.direction == b.direction, shares_a_time]
  minutes = (watch.first_minute_of(a) - watch.first_minute_of(b)).abs()
  (details.count(is_same => not is_same), minutes)
}

// The page is always drawn through `as_of`, so that mustn't change one whose watch is over.
pub proof fn a_finished_page_is_shown_whole(timetable: [Train], entry: Entry) {
  require entry.sightings == observe(timetable, entry.watch)
  claim entry.as_of(entry.watch.ends()).sightings == entry.sightings
}
