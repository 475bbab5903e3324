// A run is a train's trip over one stretch.
import ./line { Stretch }
import ./sighting { Entry }
import ./train { Direction, Kind, Leg, Train }

pub data Run { kind: Kind, direction: Direction, leg: Leg, enters: Int }

pub fn Run.stretch(self) -> Stretch { @direction.stretch(@leg) }

pub fn Run.clears(self) -> Int { @enters + @kind.stretch_minutes() }

pub fn run_of(train: Train, leg: Leg) -> Run {
  Run { kind: train.kind, direction: train.direction, leg, enters: train.starts[leg] }
}

// The runs that the sightings show, each of which is a real train's.
pub fn seen_runs(notebook: [Entry]) -> Set<Run> {
  var runs = Set<Run>()
  for entry in notebook {
    for seen in entry.sightings {
      for passage in seen.passages() {
        leg = seen.direction.stretch(passage.stretch)
        runs.add(Run { kind: seen.kind, direction: seen.direction, leg, enters: passage.enters })
      }
    }
  }

  runs
}
