// The press that's under way on the chart, and the train that it would leave there. Nothing is
// saved until the pointer is let go.
import ../rules/pencil { Grip }
import ../rules/snap { Magnets }
import ../rules/spot { Spot }
import ../rules/train { Train }
import ./session

// A train in the player's ink has no grip, so all that a press can do is to open its panel.
pub type Target =
  | blank
  | sighting(day: Int, position: Int)
  | in_pencil(position: Int, grip: Grip)
  | in_players_ink(position: Int)

// `to` is none until the pointer has gone far enough to count as a drag.
pub data Press { pointer: Int, target: Target, from: Spot, to: Spot? = none }

pub var current: Press? = none

pub fn begin(pointer: Int, target: Target, from: Spot) {
  @current = Press { pointer, target, from }
}

pub fn drag_to(spot: Spot) {
  if edit @current is some(held) { held.to = spot }
}

pub fn end() { @current = none }

// The train that's being dragged, as it would be if it were let go now.
pub live dragged: Train? = match @current {
  some(Press { target: :in_pencil(position, grip), from, to: some(to), .. }) => {
    var others = copy session.game.guessed
    held = others.remove(position)
    magnets(others).slide(held, grip, from, to)
  }
  else => none
}

// The new train that's being ruled across blank paper, or from a sighting.
pub live ruled: Train? = match @current {
  some(Press { target: :blank | :sighting(_, _), from, to: some(to), .. }) =>
    magnets(session.game.guessed).rule(from, to)
  else => none
}

fn magnets(guessed: List<Train>) -> Magnets {
  others = guessed + session.game.stationmasters_ink
  Magnets { notebook: session.notebook, others, season: session.season }
}
