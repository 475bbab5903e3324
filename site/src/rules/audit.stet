// What the drawn trains say about each other. None of this looks at the real timetable.
import ./flag { Flag }
import ./line { Stretch, stretch_count }
import ./pencil { LaterLeg, grips, shifted }
import ./season { Season }
import ./sighting { Entry, Sighting, sighting_of }
import ./train { Train, is_taken, never_share, share }

// The trains at these positions are on one stretch at once, and `second` didn't enter it first.
pub data Clash { first: Int, second: Int, stretch: Stretch }

spec fn Clash.pair(self) -> (Int, Int) { (min(@first, @second), max(@first, @second)) }

// The two trains are on that stretch when the second enters it, and are never together any sooner.
spec fn is_real(clash: Clash, trains: [Train]) -> Bool {
  Clash { first, second, stretch } = clash
  0 <= first < trains.size
    and 0 <= second < trains.size
    and first != second
    and trains[first].enters(stretch)
      <= trains[second].enters(stretch)
      < trains[first].clears(stretch)
    and every other in 0..stretch_count {
      if share(trains[first], trains[second], other) {
        trains[second].enters(stretch)
          <= max(trains[first].enters(other), trains[second].enters(other))
      }
    }
}

// If these two trains share a stretch, there's a clash that names them.
spec fn is_covered(found: [Clash], trains: [Train], earlier: Int, later: Int) -> Bool {
  (every stretch in 0..stretch_count { not share(trains[later], trains[earlier], stretch) })
    or any clash in found { clash.pair() == (earlier, later) }
}

spec fn has_no_pair_twice(found: [Clash]) -> Bool {
  every i in 0..found.size {
    every j in 0..i { found[i].pair() != found[j].pair() }
  }
}

// Gives each pair's earliest clash, since mending that one often mends the rest.
pub fn clashes(trains: [Train]) -> List<Clash> {
  claim result.is_empty() == never_share(trains)
  claim every clash in result { is_real(clash, trains) }

  claim every later in 0..trains.size {
    every earlier in 0..later { is_covered(result, trains, earlier, later) }
  }

  claim has_no_pair_twice(result)

  var found = List<Clash>()
  for i, a in trains {
    invariant every clash in found { is_real(clash, trains) and clash.pair().1 < i }
    invariant every later in 0..i {
      every earlier in 0..later { is_covered(found, trains, earlier, later) }
    }

    invariant has_no_pair_twice(found)

    for j, b in trains[..i] {
      invariant every clash in found {
        is_real(clash, trains)
          and (clash.pair().1 < i or (clash.pair().1 == i and clash.pair().0 < j))
      }

      invariant every later in 0..i {
        every earlier in 0..later { is_covered(found, trains, earlier, later) }
      }

      invariant every earlier in 0..j { is_covered(found, trains, earlier, i) }
      invariant has_no_pair_twice(found)

      stretch = first_shared(a, b) else continue
      (first, second) = if a.enters(stretch) < b.enters(stretch) { (i, j) } else { (j, i) }
      found.push(Clash { first, second, stretch })
    }
  }

  found
}

fn first_shared(a: Train, b: Train) -> Stretch? {
  claim (result is none) == every stretch in 0..stretch_count { not share(a, b, stretch) }
  claim if result is some(first) {
    share(a, b, first) and every stretch in 0..stretch_count {
      if share(a, b, stretch) {
        max(a.enters(first), b.enters(first)) <= max(a.enters(stretch), b.enters(stretch))
      }
    }
  }

  for leg in 0..stretch_count {
    stretch = a.direction.stretch(leg)
    if share(a, b, stretch) { return stretch }
  }

  none
}

fn keeps_its_sightings(was: Train, now: Train, notebook: [Entry]) -> Bool {
  notebook.all(
    entry => not entry.confirms(was)
      or sighting_of(now, entry.watch) == sighting_of(was, entry.watch)
  )
}

// A button's mend is the same train, within the line's hours, and still fits each sighting that it
// did.
spec fn is_a_fair_mend(was: Train, now: Train, notebook: [Entry], season: Season) -> Bool {
  now.kind == was.kind
    and now.direction == was.direction
    and season.has_room_for(now)
    and every entry in notebook {
      every seen in entry.sightings {
        if sighting_of(was, entry.watch) == seen { sighting_of(now, entry.watch) == seen }
      }
    }
}

// The flagged train, moved onto the sighting that it contradicts without leaving any other. It's
// none if there's more than one siding where it could have waited, since that's for the player to
// work out. It's none too if that sighting already has a drawn train.
pub fn refitted(
  train: Train,
  flag: Flag,
  drawn: [Train],
  notebook: [Entry],
  season: Season,
) -> Train? {
  claim if result is some(moved) {
    flag.seen() is not none
      and sighting_of(moved, flag.watch) == flag.seen()
      and is_a_fair_mend(train, moved, notebook, season)
      and every other in drawn { sighting_of(other, flag.watch) != flag.seen() }
  }

  seen = try flag.seen()
  if drawn.any(other => sighting_of(other, flag.watch) == seen) { return none }
  var ways = List<Train>()
  for grip in grips {
    for gap in gaps(train, seen) {
      moved = shifted(train, grip, gap, season)
      if sighting_of(moved, flag.watch) != seen or not keeps_its_sightings(train, moved, notebook) {
        continue
      }

      if grip == :whole { return moved }
      if not ways.has(moved) { ways.push(moved) }
    }
  }

  if ways.size == 1 { ways[0] } else { none }
}

// How far the train is from each time that was seen.
fn gaps(train: Train, seen: Sighting) -> List<Int> {
  var found = List<Int>()
  if seen.arrived is some(minute) { found.push(minute - train.reaches(seen.mile)) }
  if seen.left is some(minute) { found.push(minute - train.leaves(seen.mile)) }
  found
}

// `now` is `was`, with this leg and all that follow it moved by the same number of minutes.
spec fn is_moved_from(leg: Int, was: Train, now: Train) -> Bool {
  every other in 0..stretch_count {
    now.starts[other] - was.starts[other]
      == (if other < leg { 0 } else { now.starts[leg] - was.starts[leg] })
  }
}

// The second train of a clash, held at the siding before it until the first is out of the way. It's
// none if there's no such siding, or if that would take the train off one of its sightings.
pub fn held(clash: Clash, trains: [Train], notebook: [Entry], season: Season) -> Train? {
  claim if result is some(later) and is_real(clash, trains) {
    later.enters(clash.stretch) == trains[clash.first].clears(clash.stretch)
      and later.departure() == trains[clash.second].departure()
      and is_a_fair_mend(trains[clash.second], later, notebook, season)
  }

  // There's always one if a wait at that siding will do.
  claim if result is none and is_real(clash, trains) {
    was = trains[clash.second]
    leg = was.direction.stretch(clash.stretch)
    leg == 0 or every later: Train {
      not (is_moved_from(leg, was, later)
        and later.starts[leg] == trains[clash.first].clears(clash.stretch)
        and is_a_fair_mend(was, later, notebook, season))
    }
  }

  (first, second) = (trains[clash.first], trains[clash.second])
  leg = try LaterLeg.of(second.direction.stretch(clash.stretch))
  wait = first.clears(clash.stretch) - second.enters(clash.stretch)
  later = shifted(second, :departure(leg), wait, season)
  if share(first, later, clash.stretch) { return none }
  if not keeps_its_sightings(second, later, notebook) { return none }
  later
}

// A held train leaves in the minute that another clears the stretch ahead. These are the legs
// before which this train waits, though no drawn train does that. Each points to one that's still
// unseen.
pub fn unexplained_waits(train: Train, trains: [Train]) -> List<LaterLeg> {
  claim every leg in 1..stretch_count {
    ahead = train.direction.stretch(leg)
    result.has(leg)
      == (train.starts[leg - 1] + train.kind.stretch_minutes() < train.starts[leg]
        and every other in trains { other.clears(ahead) != train.starts[leg] })
  }

  var legs = List<LaterLeg>()
  for leg in 1..stretch_count {
    ahead = train.direction.stretch(leg)
    is_explained = trains.any(other => other.clears(ahead) == train.enters(ahead))
    if train.wait_at(train.start_of(leg)) > 0 and not is_explained { legs.push(leg) }
  }

  legs
}

// The first minute in which this train stands at the siding before this leg, though no drawn train
// is on the stretch ahead. A real one would have gone on.
pub fn first_idle_minute(train: Train, leg: LaterLeg, trains: [Train]) -> Int? {
  spec arrives = train.starts[leg - 1] + train.kind.stretch_minutes()
  spec stretch = train.direction.stretch(leg)
  claim every minute in arrives..(result else train.starts[leg]) {
    is_taken(trains, stretch, minute)
  }

  claim if result is some(minute) {
    arrives <= minute < train.starts[leg] and not is_taken(trains, stretch, minute)
  }

  ahead = train.direction.stretch(leg)
  for minute in train.reaches(train.start_of(leg))..train.starts[leg] {
    if not trains.any(other => other.enters(ahead) <= minute < other.clears(ahead)) {
      return minute
    }
  }

  none
}
