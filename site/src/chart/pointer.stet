// Where the pointer is on the chart, whether that's being drawn or is finished. A click goes by
// this and not by its own place, since the browser may shift a tap's toward any line close by.
import ../rules/spot { Spot }
import ../state/session
import ./paper

pub var spot: Spot? = none

pub fn note(event: PointerEvent) { @spot = paper.spot_under(event, session.season) }

// A tap counts where the finger landed, however it rolls.
pub fn note_unless_a_finger(event: PointerEvent) {
  if not event.touch { note(event) }
}
