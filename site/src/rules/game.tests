import ./puzzle { Puzzle }

test "drawing one right train four times doesn't chart the line" {
  timetable = Puzzle(:spring, 6).timetable
  var game = Game { pencil: List.filled(4, timetable[0]) }
  game.ask_stationmaster(timetable)
  expect game.inked == [timetable[0]] and not game.is_charted() and game.days.size == 1
}

test "par earns three bones, and up to twice par earns two" {
  expect [5, 6, 10, 11].map(days => Game { days: List.filled(days, Day.asked) }.bones())
    == [3, 2, 2, 1]
}
