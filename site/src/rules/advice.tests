import ./game as games
import ./puzzle { Number, Puzzle }
import ./season { Season }
import ./sighting { Watch }
import ./line { Mile }

test "the right chart is sent to the stationmaster, however much of it is in his ink" (
  season: Season,
  number: Number,
  mile: Mile,
  his_share: u8,
) {
  timetable = Puzzle(season, number).timetable
  split = Int(his_share) % timetable.size
  guesses: List<Guess> = timetable[split..].map(train => Drawn { train })
  notebook = games.notebook([:watched(Watch { mile, hour: 11 })], timetable)
  expect advise(guesses, timetable[..split], [], notebook, timetable) == :show_the_stationmaster
}
