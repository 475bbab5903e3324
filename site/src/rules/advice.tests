import ./puzzle { Number, Puzzle }
import ./season { Season }
import ./sighting { Watch }
import ./line { Mile }

test "the right chart is sent to the stationmaster, however much of it is in his ink" (
  season: Season,
  number: Number,
  mile: Mile,
  ink: u8,
) {
  timetable = Puzzle(season, number).timetable
  split = Int(ink) % timetable.size
  game = Game {
    season,
    number,
    days: [:watched(Watch { mile, hour: 11 })],
    guessed: timetable[split..],
    stationmasters_ink: timetable[..split],
  }

  expect advise(game, games.notebook(game.days, timetable), timetable) == :show_the_stationmaster
}
