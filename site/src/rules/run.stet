// A run is a train's trip over one stretch.
import ./line { Stretch, is_siding, stretch_count, stretch_miles }
import ./season { Season }
import ./sighting { Entry, Sighting, Visit, Watch, is_true_notebook, sighting_of, visit_of }
import ./train { Direction, Kind, Leg, Train }

pub data Run { kind: Kind, direction: Direction, leg: Leg, enters: Int }

pub fn Run.stretch(self) -> Stretch { @direction.stretch(@leg) }

pub fn Run.clears(self) -> Int { @enters + @kind.stretch_minutes() }

pub fn run_of(train: Train, leg: Leg) -> Run {
  Run { kind: train.kind, direction: train.direction, leg, enters: train.starts[leg] }
}

pub spec fn Run.is_real(self, timetable: [Train]) -> Bool {
  any real in timetable { run_of(real, @leg) == self }
}

pub fn Run.overlaps(self, other: Run) -> Bool {
  @stretch() == other.stretch() and @enters < other.clears() and other.enters < @clears()
}

// The same train's run on the leg just before or just after this one, with this wait between them.
pub fn Run.beside(self, leg: Leg, wait: Int) -> Run {
  gap = @kind.stretch_minutes() + wait
  Run {
    kind: @kind,
    direction: @direction,
    leg,
    enters: if leg > @leg { @enters + gap } else { @enters - gap },
  }
}

// Its visits to the places where it can't wait, which are all but the sidings.
pub fn Run.visits(self) -> List<Visit> {
  claim every train: Train {
    if run_of(train, @leg) == self {
      every visit in result { visit == visit_of(train, visit.mile) }
    }
  }

  var visits = List<Visit>()
  for miles_in in 0..=stretch_miles {
    mile = @direction.along(@leg * stretch_miles + miles_in)
    if is_siding(mile) { continue }
    minute = @enters + miles_in * @kind.pace
    visits.push(Visit { mile, kind: @kind, direction: @direction, arrives: minute, leaves: minute })
  }

  visits
}

// The visit to the siding between one of a train's runs and its next.
pub fn stop_between(before: Run, after: Run) -> Visit {
  Visit {
    mile: after.direction.along(after.leg * stretch_miles),
    kind: after.kind,
    direction: after.direction,
    arrives: before.clears(),
    leaves: after.enters,
  }
}

// Every run that starts and ends within the line's hours.
pub fn all_runs(season: Season) -> List<Run> {
  claim every run: Run {
    result.has(run) == (season.opens() <= run.enters < season.closes() - run.kind.stretch_minutes())
  }

  Kind.all.flat_map(kind => Direction.all.flat_map(direction => runs_of(kind, direction, season)))
}

fn runs_of(kind: Kind, direction: Direction, season: Season) -> List<Run> {
  claim every run: Run {
    result.has(run)
      == (run.kind == kind
        and run.direction == direction
        and season.opens() <= run.enters < season.closes() - kind.stretch_minutes())
  }

  var runs = List<Run>()
  for enters in season.opens()..season.closes() - kind.stretch_minutes() {
    invariant every run: Run {
      runs.has(run)
        == (run.kind == kind
          and run.direction == direction
          and season.opens() <= run.enters < enters)
    }

    for leg in 0..stretch_count { runs.push(Run { kind, direction, leg, enters }) }
  }

  runs
}

// Speeds are steady, so one time on a stretch gives the whole run. At a siding or a terminus, an
// arrival is on the stretch behind, and a departure is on the one ahead.
pub fn runs_shown_by(seen: Sighting) -> List<Run> {
  var runs = List<Run>()
  for leg in 0..stretch_count {
    miles_in = seen.direction.along(seen.mile) - leg * stretch_miles
    if miles_in < 0 or miles_in > stretch_miles { continue }
    minute = (if miles_in == 0 { seen.left } else { seen.arrived }) else continue
    enters = minute - miles_in * seen.kind.pace
    runs.push(Run { kind: seen.kind, direction: seen.direction, leg, enters })
  }

  runs
}

// A flag's card gives these times, so they have to be the real train's.
pub proof fn a_run_that_is_shown_has_its_true_times(real: Train, watch: Watch) {
  claim if sighting_of(real, watch) is some(seen) {
    every run in runs_shown_by(seen) {
      run.enters == real.enters(run.stretch()) and run.clears() == real.clears(run.stretch())
    }
  }
}

// The runs that the sightings show, each of which is a real train's.
pub fn seen_runs(notebook: [Entry]) -> Set<Run> {
  claim every timetable: List<Train> {
    if is_true_notebook(notebook, timetable) {
      every run in result { run.is_real(timetable) }
    }
  }

  var runs = Set<Run>()
  for entry in notebook {
    for seen in entry.sightings {
      for run in runs_shown_by(seen) { runs.add(run) }
    }
  }

  runs
}
