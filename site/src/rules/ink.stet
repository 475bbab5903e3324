// What a train on the chart is drawn in.
import ./train { Train }

// Only a train in pencil can be changed. The player's ink keeps one from being knocked, and the
// stationmaster's says that it's right.
pub type Medium = pencil | players_ink | stationmasters_ink

pub data Drawn { train: Train, medium: Medium = :pencil }

// A train that the player has drawn, and the stationmaster hasn't inked.
pub type Guess = Drawn where it.medium != :stationmasters_ink

// Every train on the chart. The guesses come first, so each keeps its position.
pub fn chart_of(guesses: [Guess], stationmasters_ink: [Train]) -> List<Drawn> {
  guesses + stationmasters_ink.map(train => Drawn { train, medium: :stationmasters_ink })
}

// A step may put the player's ink on or take it off, or else change the trains in pencil. It can't
// do both, so no train changes in the step that frees it.
pub fn keeps_players_ink(was: [Guess], now: [Guess]) -> Bool {
  was.map(guess => guess.train) == now.map(guess => guess.train)
    or was.filter(guess => guess.medium == :players_ink)
      == now.filter(guess => guess.medium == :players_ink)
}

pub proof fn a_step_can_be_undone(was: [Guess], now: [Guess]) {
  claim keeps_players_ink(was, now) == keeps_players_ink(now, was)
}

pub proof fn players_ink_can_always_go_on_or_come_off(was: [Guess], position: Int, changed: Guess) {
  require 0 <= position < was.size and changed.train == was[position].train
  claim keeps_players_ink(was, was[..position] + [changed] + was[position + 1..])
}
