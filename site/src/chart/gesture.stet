// What a press on the chart does. Nothing is saved until the pointer is let go.
import ../rules/pencil { Grip, passing }
import ../rules/snap { Magnets }
import ../rules/train { Kind, Train }
import ../state/drawing
import ../state/session
import ../state/watching
import ./aim
import ./lines
import ./paper { Spot }

// A train in the player's ink has no grip, so all that a press can do is to open its panel.
pub type Target =
  | blank
  | sighting(day: Int, position: Int)
  | train(position: Int, grip: Grip)
  | players_ink(position: Int)

// `to` is none until the pointer has gone far enough to count as a drag.
data Press { pointer: Int, target: Target, from: Spot, to: Spot? = none }

// A click may wander this far, in the chart's units.
const wobble = 4.0

// The browser can say that one of the player's trains is within reach, but not which is nearest.
pub type Mark = blank | sighting(day: Int, position: Int) | trains

// A mark on the chart hears a press first, and names itself here. The press then bubbles up to the
// chart, which can tell where it is.
var aimed_at = Mark.blank
var press: Press? = none

// Where the pointer was last seen, apart from in a drag.
var pointer: Spot? = none

// What a press there would get, if one of the player's trains is within reach.
pub live pointed = if @pointer is some(spot) { train_at(spot) } else { Target.blank }

fn train_at(spot: Spot) -> Target {
  trains = lines.at_rest.filter(line => line.medium != :stationmasters_ink)
  if drawing.handled is some(held)
      and aim.grip_at(spot, trains, held, session.season) is some(grip) {
    return :train(held, grip)
  }

  position = aim.nearest_train(spot, trains, session.season) else return :blank
  if trains[position].medium == :players_ink {
    :players_ink(position)
  } else {
    :train(position, :whole)
  }
}

// A finger scrolls the chart unless it's on a train in pencil. Styles can't say that, since
// browsers ignore `touch-action` on the parts of an SVG.
pub live is_holding_a_train = @press?.target is some(:train(_, _))

// The train that's being dragged, as it would be if it were let go now.
pub live dragged: Train? = match @press {
  some(Press { target: :train(position, grip), from, to: some(to), .. }) =>
    slide(position, grip, to.minute - from.minute)
  else => none
}

// The new train that's being ruled across blank paper, or from a sighting.
pub live ruled: Train? = match @press {
  some(Press { target: :blank | :sighting(_, _), from, to: some(to), .. }) => rule(from, to)
  else => none
}

fn whole(minutes: F64) -> Int { minutes.round().to_int_clamped(-1440, 1440) }

fn magnets(guessed: List<Train>) -> Magnets {
  others = guessed + session.game.stationmasters_ink
  Magnets { notebook: session.notebook, others, season: session.season }
}

fn slide(position: Int, grip: Grip, minutes: F64) -> Train {
  var others = copy session.game.guessed
  held = others.remove(position)
  magnets(others).drag(held, grip, whole(minutes))
}

// The stroke's slope picks the kind of train and its direction, once it's a mile long.
fn rule(from: Spot, to: Spot) -> Train? {
  (minutes, miles) = (to.minute - from.minute, to.mile - from.mile)
  if miles.abs() < 1.0 { return none }
  kind = try Kind.all.min_by(choice => (F64(choice.pace) - (minutes / miles).abs()).abs())
  is_down = (miles > 0.0) == (minutes >= 0.0)
  rough = passing(
    kind,
    if is_down { :down } else { :up },
    from.nearest_mile(),
    whole(from.minute),
    session.season,
  )
  magnets(session.game.guessed).drag(rough, :whole, 0)
}

pub fn aim_at(mark: Mark) { @aimed_at = mark }

pub fn begin(event: PointerEvent) {
  mark = replace(edit @aimed_at, :blank)
  if event.button != 0 { return }

  // A second finger mustn't take over. A mouse may press again, if its release was never heard.
  if @press is some(held) and held.pointer != event.id { return }
  from = paper.spot_under(event, session.season)
  @pointer = from
  target: Target = match mark {
    :blank => :blank
    :sighting(day, position) => :sighting(day, position)
    :trains => @pointed
  }

  if target is :train(position, _) { drawing.select(position) }
  @press = Press { pointer: event.id, target, from }
}

pub fn hover(event: PointerEvent) { @pointer = paper.spot_under(event, session.season) }

pub fn follow(event: PointerEvent) {
  held = @press else return hover(event)
  if held.pointer != event.id { return }
  to = paper.spot_under(event, session.season)
  if held.to is not none or held.from.distance_to(to, session.season) > wobble {
    @press = Press { ..held, to }
  }
}

pub fn finish(event: PointerEvent) {
  ended = @press else return
  if ended.pointer != event.id { return }
  (moved, new_train) = (@dragged, @ruled)
  cancel()
  if moved is some(train) { return drawing.redraw(train) }
  if new_train is some(train) { return drawing.add(train) }
  match ended.target {
    :blank => {
      drawing.select(none)
      watching.pick(ended.from.watch(session.season))
    }
    :sighting(day, position) => drawing.add_through(day, position)
    :train(_, _) => {}
    :players_ink(position) => drawing.select(position)
  }
}

// A drag that's under way stays with its finger. Any other press ends, and the browser can zoom.
pub fn give_way_to_a_pinch() {
  if @press is some(held) and held.to is none { cancel() }
}

pub fn cancel() { @press = none }
