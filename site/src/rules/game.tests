import ./puzzle { Puzzle }
import ./train { nonstop }

test "drawing one right train four times doesn't chart the line" {
  timetable = Puzzle(:spring, 6).timetable
  var game = Game { guessed: List.filled(4, timetable[0]) }
  game.ask_stationmaster(timetable)
  expect game.stationmasters_ink == [timetable[0]] and not game.is_charted() and game.days.size == 1
}

test "par earns three bones, and up to twice par earns two" {
  expect [5, 6, 10, 11].map(days => Game { days: List.filled(days, Day.asked) }.bones())
    == [3, 2, 2, 1]
}

test "he won't look at a chart again until one of its trains is new to him" {
  timetable = Puzzle(:spring, 6).timetable
  wrong = nonstop(:local, :up, 600)
  var game = Game { guessed: [wrong, timetable[2]] }
  game.ask_stationmaster(timetable)
  expect game.stationmasters_ink == [timetable[2]]
    and game.guessed == [wrong]
    and not game.has_something_new()
  game.guessed.push(timetable[0])
  expect game.has_something_new()
}

test "par is one day more than there are trains" {
  expect Season.all.map(season => (season.trains, season.par)) == [(4, 5), (7, 8), (10, 11)]
}

test "a pencilled copy of a train that he has inked isn't new to him" {
  real = Puzzle(:spring, 6).timetable[0]
  expect not Game { guessed: [real], stationmasters_ink: [real] }.has_something_new()
}

test "the signalman's help costs only the third bone, even once he's off again" {
  signalman = each(Switch.on, Switch.off)
  expect [0, 5, 10, 11].map(days => Game { days: List.filled(days, Day.asked), signalman }.bones())
    == [2, 2, 2, 1]
}
