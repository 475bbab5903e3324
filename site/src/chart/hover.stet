// Which of the player's trains or handles the pointer is nearest to. That one lights up, and gets a
// press. Whether any is within reach is for the browser to say.
import ../rules/spot { Spot }
import ../state/drawing
import ../state/press { Target }
import ../state/session
import ./aim
import ./lines
import ./pointer

pub live target = if pointer.spot is some(spot) { nearest_to(spot) } else { Target.blank }

pub live grip = if @target is :in_pencil(_, part) { some(part) } else { none }

pub fn is_on_the_line_of(position: Int) -> Bool {
  @target == :in_pencil(position, :whole) or @target == :in_players_ink(position)
}

fn nearest_to(spot: Spot) -> Target {
  // A press goes through the stationmaster's ink. His trains come last, so no position changes.
  guesses = lines.at_rest.filter(line => line.medium != :stationmasters_ink)
  if drawing.handled is some(held)
      and aim.grip_at(spot, guesses, held, session.season) is some(part) {
    return :in_pencil(held, part)
  }

  position = aim.nearest_train(spot, guesses, session.season) else return :blank
  if guesses[position].medium == :pencil {
    :in_pencil(position, :whole)
  } else {
    :in_players_ink(position)
  }
}
