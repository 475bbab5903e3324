import ./clues { Clues }
import ./line { Mile, Place }
import ./puzzle { Number, Puzzle }
import ./sighting { Hour }

fn at(place: Place, hour: Hour) -> Watch { Watch { mile: Int(place), hour } }

fn next_after(take game: Game, watches: [Watch]) -> Watch? {
  for watch in watches { game.watch(watch) }
  timetable = Puzzle(game.season, game.number).timetable
  notebook = games.notebook(game.days, timetable)
  where_next(Signalman(Clues(game.season, notebook, game.stationmasters_ink, timetable)), game)
}

test "a tie goes to the place that's nearest the town" {
  expect next_after(Game {}, [10, 11, 12].map(hour => at(:farm, hour))) == at(:houndsley, 10)
}

test "a tie goes to the earliest hour, though a later one has a nearer place" {
  watches = List.filled_by(8, i => at(:fetcham, 8 + i))
  expect next_after(Game { season: :harvest, number: 1 }, watches) == at(:barkham, 12)
}

test "there's nowhere to go once every train is certain" {
  expect next_after(Game { stationmasters_ink: Puzzle(:spring, 6).timetable }, []) is none
}

// The first leaves him the most trains, and a search found the others to take him the most turns.
const hardest: List<(Number, List<(Mile, Hour)>)> = [
  (1, []),
  (42, [(10, 10), (2, 10), (4, 15), (10, 12)]),
  (63, [(11, 9), (2, 14), (10, 14), (3, 8), (7, 9), (8, 9)]),
]

// Each takes under half a second, and the limit allows for a busy machine.
test "he answers soon in the hardest Harvest games" {
  set_time_limit(5s)
  (number, watched) = hardest[each(0..hardest.size)]
  watches = watched.map(((mile, hour)) => Watch { mile, hour })
  expect next_after(Game { season: :harvest, number }, watches) is not none
}
