// One line above the chart, which says what to try next.
import icons { Icon }
import ../rules/audit { unexplained_waits }
import ../state/drawing
import ../state/planning
import ../state/playback
import ../state/session

pub view Coach() {
  <p class="coach" role="status">
    <Icon name={icons.paw_print}/>
    <span>
      if session.game.is_charted() { {planning_advice()} } else { {charting_advice()} }
    </span>
  </p>
}

fn charting_advice() -> Str {
  if playback.show is not none {
    "Fly is watching. Each train goes on the chart as it comes by."
  } else if session.notebook.is_empty() {
    "Fly wants to race every train, but can't read the timetable. Send her to watch the line, and work it out for her."
  } else if drawing.pencil.any(train => not drawing.flags_on(train).is_empty()) {
    "A red flag marks a train that Fly didn't see. Drag it to fit, or pull its ◁ ▷ handles to make it wait at a siding."
  } else if has_undrawn_sighting() {
    "Click a hollow dot to draw its train. Speeds are steady, so one sighting gives you a whole line."
  } else if not drawing.clashes.is_empty() {
    "Two trains can't share a stretch, so one of them must wait at a siding. Click it, and pull its ◁ ▷ handles."
  } else if drawing.pencil.any(train => not unexplained_waits(train, drawing.all).is_empty()) {
    "No train waits for nothing. Either another one goes through a question mark, or that wait is wrong."
  } else if drawing.all.size < session.season.trains {
    "There's more to find. Click the chart where a train could be hiding, and watch there next."
  } else if drawing.pencil.any(train => session.game.refused.has(train)) {
    "A train may have waited before Fly saw it, or after. Watch near the ends of its journey to find out."
  } else {
    "Everything fits what Fly has seen. If no train could be hiding a wait, show the stationmaster."
  }
}

fn has_undrawn_sighting() -> Bool {
  session.notebook.any(
    entry => entry.sightings.any(seen => not entry.is_explained(seen, drawing.all))
  )
}

fn planning_advice() -> Str {
  if playback.show is not none {
    "There she goes!"
  } else if planning.is_perfect {
    "That's every train, and she's home in time. Run the day!"
  } else if planning.has_snag {
    "Fly can't manage the part that's in red. Race one of those trains on another mile."
  } else {
    "Click one mile of each train to race it there. The dotted line is Fly's way between races."
  }
}
