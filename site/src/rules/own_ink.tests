import ./game { Game }
import ./puzzle { Puzzle }
import ./train { nonstop }

const local = nonstop(:local, :down, 610)
const later = nonstop(:local, :down, 611)

fn pencilled(train: Train) -> OwnTrain { OwnTrain { train } }

fn inked(train: Train) -> OwnTrain { OwnTrain { train, is_inked: true } }

test "an inked train can't be moved or rubbed out, even if a pencilled copy would be left" {
  was = [inked(local), pencilled(local)]
  expect not keeps_own_ink(was, [inked(later), pencilled(local)])
  expect not keeps_own_ink(was, [pencilled(later), pencilled(local)])
  expect not keeps_own_ink(was, [pencilled(local)])
  expect not keeps_own_ink([inked(local), inked(local)], [inked(local)])
}

test "the trains beside an inked one can be drawn, moved and rubbed out" {
  was = [pencilled(local), inked(local)]
  expect keeps_own_ink(was, [pencilled(local), inked(local), pencilled(later)])
  expect keeps_own_ink(was, [pencilled(later), inked(local)])
  expect keeps_own_ink(was, [inked(local)])
}

test "the ink stays with its train when one before it is rubbed out" {
  var game = Game { guessed: [later, local, later], players_ink: [1] }
  game.set_own_trains([inked(local), pencilled(later)])
  expect game == Game { guessed: [local, later], players_ink: [0] }
}

test "ink that a damaged save has on no train doesn't fall on the next one that's drawn" {
  var game = Game { guessed: [local], players_ink: [-1, 0, 0, 1] }
  game.set_own_trains(game.own_trains() + [pencilled(later)])
  expect game == Game { guessed: [local, later], players_ink: [0] }
}

test "the stationmaster takes over a right train in the player's ink, and frees a wrong one" {
  var game = Game { guessed: [later, local], players_ink: [0, 1] }
  game.ask_stationmaster(Puzzle(:spring, 6).timetable)
  expect game
    == Game { days: [:asked], guessed: [later], stationmasters_ink: [local], refused: [later] }
}
