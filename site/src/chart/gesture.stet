// What a press on the chart does.
import ../state/drawing
import ../state/session
import ../state/watching
import ./paper { Spot }

pub type Target = blank | sighting(day: Int, position: Int) | train(position: Int)

data Press { pointer: Int, target: Target, from: Spot }

// A mark on the chart hears a press first, and names itself here. The press then bubbles up to the
// chart, which can tell where it is.
var aimed_at = Target.blank
var press: Press? = none

pub fn aim_at(target: Target) { @aimed_at = target }

pub fn begin(event: PointerEvent) {
  target = replace(edit @aimed_at, :blank)
  if event.button != 0 { return }
  @press = Press { pointer: event.id, target, from: paper.spot_under(event, session.season) }
  if target is :train(position) { drawing.select(position) }
}

pub fn finish(event: PointerEvent) {
  ended = @press else return
  if ended.pointer != event.id { return }
  cancel()
  match ended.target {
    :blank => {
      drawing.select(none)
      watching.pick(ended.from.watch(session.season))
    }
    :sighting(day, position) => drawing.add_through(day, position)
    :train(_) => {}
  }
}

pub fn cancel() { @press = none }
