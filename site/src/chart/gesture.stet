// What a press on the chart does. Nothing is saved until the pointer is let go.
import ../rules/spot { Spot }
import ../state/drawing
import ../state/press { Target }
import ../state/session
import ../state/watching
import ./aim
import ./lines
import ./paper

// A click may wander this far, in the chart's units.
const wobble = 4.0

// The browser can say that one of the player's trains is within reach, but not which is nearest.
pub type Mark = blank | sighting(day: Int, position: Int) | trains

// A mark on the chart hears a press first, and names itself here. The press then bubbles up to the
// chart, which can tell where it is.
var aimed_at = Mark.blank

// Where the pointer was last seen, apart from in a drag.
var pointer: Spot? = none

// What a press there would get, if one of the player's trains is within reach.
pub live pointed = if @pointer is some(spot) { train_at(spot) } else { Target.blank }

fn train_at(spot: Spot) -> Target {
  trains = lines.at_rest.filter(line => line.medium != :stationmasters_ink)
  if drawing.handled is some(held)
      and aim.grip_at(spot, trains, held, session.season) is some(grip) {
    return :in_pencil(held, grip)
  }

  position = aim.nearest_train(spot, trains, session.season) else return :blank
  if trains[position].medium == :players_ink {
    :in_players_ink(position)
  } else {
    :in_pencil(position, :whole)
  }
}

// A finger scrolls the chart unless it's on a train in pencil. Styles can't say that, since
// browsers ignore `touch-action` on the parts of an SVG.
pub live is_holding_a_train = press.current?.target is some(:in_pencil(_, _))

pub fn aim_at(mark: Mark) { @aimed_at = mark }

pub fn begin(event: PointerEvent) {
  mark = replace(edit @aimed_at, :blank)
  if event.button != 0 { return }

  // A second finger mustn't take over. A mouse may press again, if its release was never heard.
  if press.current is some(held) and held.pointer != event.id { return }
  from = paper.spot_under(event, session.season)
  @pointer = from
  target: Target = match mark {
    :blank => :blank
    :sighting(day, position) => :sighting(day, position)
    :trains => @pointed
  }

  if target is :in_pencil(position, _) { drawing.select(position) }
  press.begin(event.id, target, from)
}

pub fn hover(event: PointerEvent) { @pointer = paper.spot_under(event, session.season) }

pub fn follow(event: PointerEvent) {
  held = press.current else return hover(event)
  if held.pointer != event.id { return }
  to = paper.spot_under(event, session.season)
  if held.to is not none or paper.distance(held.from, to, session.season) > wobble {
    press.drag_to(to)
  }
}

pub fn finish(event: PointerEvent) {
  ended = press.current else return
  if ended.pointer != event.id { return }
  (moved, new_train) = (press.dragged, press.ruled)
  press.end()
  if moved is some(train) { return drawing.redraw(train) }
  if new_train is some(train) { return drawing.add(train) }
  match ended.target {
    :blank => {
      drawing.select(none)
      watching.pick(ended.from.watch(session.season))
    }
    :sighting(day, position) => drawing.add_through(day, position)
    :in_pencil(_, _) => {}
    :in_players_ink(position) => drawing.select(position)
  }
}

// A drag that's under way stays with its finger. Any other press ends, and the browser can zoom.
pub fn give_way_to_a_pinch() {
  if press.current is some(held) and held.to is none { press.end() }
}
