// A run is a train's trip over one stretch.
import ./line { Stretch, is_siding, stretch_count, stretch_miles }
import ./season { Season }
import ./sighting { Entry, Visit }
import ./train { Direction, Kind, Leg, Train }

pub data Run { kind: Kind, direction: Direction, leg: Leg, enters: Int }

pub fn Run.stretch(self) -> Stretch { @direction.stretch(@leg) }

pub fn Run.clears(self) -> Int { @enters + @kind.stretch_minutes() }

pub fn run_of(train: Train, leg: Leg) -> Run {
  Run { kind: train.kind, direction: train.direction, leg, enters: train.starts[leg] }
}

pub fn Run.overlaps(self, other: Run) -> Bool {
  @stretch() == other.stretch() and @enters < other.clears() and other.enters < @clears()
}

// The same train's run on the leg just before or just after this one, with this wait between them.
pub fn Run.beside(self, leg: Leg, wait: Int) -> Run {
  gap = @kind.stretch_minutes() + wait
  Run { kind: @kind, direction: @direction, leg, enters: if leg > @leg { @enters + gap } else { @enters - gap } }
}

// Its visits to the places where it can't wait, which are all but the sidings.
pub fn Run.visits(self) -> List<Visit> {
  var visits = List<Visit>()
  for miles_in in 0..=stretch_miles {
    mile = @direction.along(@leg * stretch_miles + miles_in)
    if is_siding(mile) { continue }
    minute = @enters + miles_in * @kind.pace
    visits.push(Visit { mile, kind: @kind, direction: @direction, arrives: minute, leaves: minute })
  }

  visits
}

// The visit to the siding between one of a train's runs and its next.
pub fn stop_between(before: Run, after: Run) -> Visit {
  Visit {
    mile: after.direction.along(after.leg * stretch_miles),
    kind: after.kind,
    direction: after.direction,
    arrives: before.clears(),
    leaves: after.enters,
  }
}

// Every run that starts and ends within the line's hours.
pub fn all_runs(season: Season) -> Set<Run> {
  var runs = Set<Run>()
  for kind in Kind.all {
    for direction in Direction.all {
      for leg in 0..stretch_count {
        for enters in season.opens()..season.closes() - kind.stretch_minutes() {
          runs.add(Run { kind, direction, leg, enters })
        }
      }
    }
  }

  runs
}

// The runs that the sightings show, each of which is a real train's.
pub fn seen_runs(notebook: [Entry]) -> Set<Run> {
  var runs = Set<Run>()
  for entry in notebook {
    for seen in entry.sightings {
      for passage in seen.passages() {
        leg = seen.direction.stretch(passage.stretch)
        runs.add(Run { kind: seen.kind, direction: seen.direction, leg, enters: passage.enters })
      }
    }
  }

  runs
}
