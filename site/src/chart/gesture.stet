// A press on the chart while it's being drawn, from when the pointer goes down until it's let go.
import ../state/drawing
import ../state/press { Target }
import ../state/session
import ../state/watching
import ./hover
import ./paper
import ./pointer

// A click may wander this far, in the chart's units.
const wobble = 4.0

// What's under a press hears it first, and says so here. The press then bubbles up to the chart,
// which can tell where it is, and so which train is nearest.
var aimed_at = Target.blank
var is_near_a_train = false

pub fn aim_at(target: Target) { @aimed_at = target }

pub fn aim_at_the_nearest_train() { @is_near_a_train = true }

pub fn begin(event: PointerEvent) {
  (named, is_near) = (replace(edit @aimed_at, :blank), replace(edit @is_near_a_train, false))
  if event.button != 0 { return }

  // A second finger mustn't take over. A mouse may press again, if its release was never heard.
  if press.current is some(held) and held.pointer != event.id { return }
  pointer.note(event)
  target = if is_near { hover.target } else { named }
  if target is :in_pencil(position, _) { drawing.select(position) }
  press.begin(event.id, target, paper.spot_under(event, session.season))
}

// A finger scrolls the chart unless it's on a train in pencil. Styles can't say that, since
// browsers ignore `touch-action` on the parts of an SVG.
pub live is_holding_a_train = press.current?.target is some(:in_pencil(_, _))

pub fn follow(event: PointerEvent) {
  held = press.current else return pointer.note(event)
  if held.pointer != event.id { return }
  to = paper.spot_under(event, session.season)
  if held.to is not none or paper.distance(held.from, to, session.season) > wobble {
    press.drag_to(to)
  }
}

pub fn finish(event: PointerEvent) {
  ended = press.current else return
  if ended.pointer != event.id { return }
  (moved, new_train) = (press.dragged, press.ruled)
  press.end()
  if moved is some(train) { return drawing.redraw(train) }
  if new_train is some(train) { return drawing.add(train) }
  match ended.target {
    :blank => {
      drawing.select(none)
      watching.pick(ended.from.watch(session.season))
    }
    :sighting(day, position) => drawing.add_through(day, position)
    :in_pencil(_, _) => {}
    :in_players_ink(position) => drawing.select(position)
  }
}
