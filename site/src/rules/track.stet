// When each stretch of track is in use, as the chart shades it.
import ./line { Stretch, stretch_count }
import ./run { Run, seen_runs }
import ./sighting { Entry, is_true_notebook }
import ./train { Train, is_taken }

// A span includes its first minute, and not its last.
pub data Span { from: Int, to: Int }

// A stretch has a train on it while it's taken, and may have one while it's open.
pub data Track { key stretch: Stretch, taken: List<Span>, open: List<Span> = [] }

pub spec fn covers(spans: [Span], minute: Int) -> Bool {
  any span in spans { span.from <= minute < span.to }
}

// Taken track has a train on it, and track that's neither taken nor open has none.
pub spec fn Track.is_true_of(self, timetable: [Train]) -> Bool {
  every minute: Int {
    if covers(@taken, minute) {
      is_taken(timetable, @stretch, minute)
    } else {
      covers(@open, minute) or not is_taken(timetable, @stretch, minute)
    }
  }
}

// The minutes in which these runs have the stretch, in order, with any that touch joined.
pub fn spans(runs: Set<Run>, stretch: Stretch) -> List<Span> {
  claim every minute: Int {
    covers(result, minute) == any run in runs {
      run.stretch() == stretch and run.enters <= minute < run.clears()
    }
  }

  claim every i in 1..result.size { result[i - 1].to < result[i].from }

  var joined = List<Span>()
  in_order = runs.keys().filter(run => run.stretch() == stretch).sorted_by(run => run.enters)
  for i, run in in_order {
    invariant every minute: Int {
      covers(joined, minute) == any done in in_order[..i] { done.enters <= minute < done.clears() }
    }

    invariant if joined.last() is some(span) {
      every later in i..in_order.size { span.from <= in_order[later].enters }
    }

    last = joined.size - 1
    if last >= 0 and run.enters <= joined[last].to {
      joined[last].to = max(joined[last].to, run.clears())
    } else {
      joined.push(Span { from: run.enters, to: run.clears() })
    }
  }

  joined
}

// The track that the sightings show to be taken.
pub fn as_seen(notebook: [Entry]) -> List<Track> {
  claim every timetable: List<Train> {
    if is_true_notebook(notebook, timetable) {
      every track in result {
        every minute: Int {
          if covers(track.taken, minute) { is_taken(timetable, track.stretch, minute) }
        }
      }
    }
  }

  runs = seen_runs(notebook)
  List.filled_by(stretch_count, stretch => Track { stretch, taken: spans(runs, stretch) })
}

test "runs that touch or overlap make one span, and a minute's gap makes two" {
  run = Run { kind: :express, direction: :down, leg: 1, enters: 600 }
  runs = Set.of([
    Run { ..run, enters: 631 },
    Run { ..run, kind: :goods, direction: :up, leg: 2, enters: 609 },
    Run { ..run, enters: 612 },
    Run { ..run, leg: 2, enters: 625 },
    run,
  ])

  expect spans(runs, 1) == [Span { from: 600, to: 630 }, Span { from: 631, to: 640 }]
  expect spans(runs, 0) == []
}
