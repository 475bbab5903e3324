import ./line { Place }
import ./puzzle { Puzzle }
import ./sighting { Hour }
import ./signalman { Clues }

fn at(place: Place, hour: Hour) -> Watch { Watch { mile: Int(place), hour } }

fn next_after(take game: Game, watches: [Watch]) -> Watch? {
  for watch in watches { game.watch(watch) }
  timetable = Puzzle(game.season, game.number).timetable
  notebook = games.notebook(game.days, timetable)
  where_next(Signalman(Clues(game.season, notebook, game.inked, timetable)), game)
}

test "a tie goes to the place that's nearest the town" {
  expect next_after(Game {}, [10, 11, 12].map(hour => at(:farm, hour))) == at(:houndsley, 10)
}

test "a tie goes to the earliest hour, though a later one has a nearer place" {
  watches = List.filled_by(8, i => at(:fetcham, 8 + i))
  expect next_after(Game { season: :harvest, number: 1 }, watches) == at(:barkham, 12)
}

test "there's nowhere to go once every train is certain" {
  expect next_after(Game { inked: Puzzle(:spring, 6).timetable }, []) is none
}
