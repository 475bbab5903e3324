import ./game { Game }
import ./puzzle { Puzzle }
import ./train { nonstop }

const local = nonstop(:local, :down, 610)
const later = nonstop(:local, :down, 611)

fn in_pencil(train: Train) -> Guess { Drawn { train } }

fn in_players_ink(train: Train) -> Guess { Drawn { train, medium: :players_ink } }

test "a train in the player's ink can't be moved or rubbed out, even if a pencilled copy would be left" {
  was: List<Guess> = [in_players_ink(local), in_pencil(local)]
  expect not keeps_players_ink(was, [in_players_ink(later), in_pencil(local)])
  expect not keeps_players_ink(was, [in_pencil(later), in_pencil(local)])
  expect not keeps_players_ink(was, [in_pencil(local)])
  expect not keeps_players_ink(
    [in_players_ink(local), in_players_ink(local)],
    [in_players_ink(local)],
  )
}

test "the trains beside one in the player's ink can be drawn, moved and rubbed out" {
  was: List<Guess> = [in_pencil(local), in_players_ink(local)]
  expect keeps_players_ink(was, [in_pencil(local), in_players_ink(local), in_pencil(later)])
  expect keeps_players_ink(was, [in_pencil(later), in_players_ink(local)])
  expect keeps_players_ink(was, [in_players_ink(local)])
}

test "the player's ink stays with its train when one before it is rubbed out" {
  var game = Game { guessed: [later, local, later], players_ink: [1] }
  game.set_guesses([in_players_ink(local), in_pencil(later)])
  expect game == Game { guessed: [local, later], players_ink: [0] }
}

test "the player's ink that a damaged save has on no train doesn't fall on the next one that's drawn" {
  var game = Game { guessed: [local], players_ink: [-1, 0, 0, 1] }
  game.set_guesses(game.guesses() + [in_pencil(later)])
  expect game == Game { guessed: [local, later], players_ink: [0] }
}

test "the stationmaster takes over a right train in the player's ink, and frees a wrong one" {
  var game = Game { guessed: [later, local], players_ink: [0, 1] }
  game.ask_stationmaster(Puzzle(:spring, 6).timetable)
  expect game
    == Game { days: [:asked], guessed: [later], stationmasters_ink: [local], refused: [later] }
}
