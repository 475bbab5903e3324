// One line above the chart, which says what to try next.
import icons { Icon }
import ../rules/advice { advise }
import ../state/asking
import ../state/drawing
import ../state/planning
import ../state/playback
import ../state/session

pub view Coach() {
  <p class="coach" role="status">
    <Icon name={icons.paw_print}/>
    <span>
      if session.game.is_charted() { {planning_advice()} } else { {charting_advice()} }
    </span>
  </p>
}

fn charting_advice() -> Str {
  if playback.show is not none {
    return "Fly is watching. Each train goes on the chart as it comes by."
  }

  next = advise(
    drawing.guesses, session.game.stationmasters_ink, session.game.refused, session.notebook,
    session.puzzle.timetable, asking.signalman,
  )

  match next {
    :watch_first => "Fly wants to race every train, but can't read the timetable. Send her to watch the line, and work it out for her."
    :change_a_train(:flagged) => "A red flag marks a train that Fly's notebook rules out. Move it, or pull its ◁ ▷ handles to make it wait at a siding."
    :go_back_to_pencil(:flagged) => "A red flag marks a train that Fly's notebook rules out. It's in your ink, so press “Back to pencil” first."
    :draw_a_sighting => "Click a hollow dot to draw its train. Speeds are steady, so one sighting gives you a whole line."
    :change_a_train(:clashing) => "Two trains can't share a stretch, so one of them must wait at a siding. Click it, and pull its ◁ ▷ handles."
    :go_back_to_pencil(:clashing) => "Two trains can't share a stretch, so one must wait at a siding. Click one in your ink, and press “Back to pencil” first."
    :explain_a_wait => "No train waits for nothing. Either another one goes through a question mark, or that wait is wrong."
    :end_an_idle_wait =>
      "No train waits for nothing. One of yours stands at a siding while the track ahead is empty."
    :change_a_train(:extra) =>
      "You've drawn more of one kind of train than run each day. Rub one out."
    :go_back_to_pencil(:extra) => "You've drawn too many of one kind of train. To rub out one that's in your ink, press “Back to pencil” first."
    :find_more =>
      "There's more to find. Click the chart where a train could be hiding, and watch there next."
    :look_for_a_hidden_wait => "A train may have waited before Fly saw it, or after. Watch near the ends of its journey to find out."
    :change_a_train(:ruled_out) =>
      "Move a train that the signalman has ruled out, or pull its ◁ ▷ handles to change a wait."
    :go_back_to_pencil(:ruled_out) => "The signalman has ruled out a train that's in your ink. To move it, press “Back to pencil” first."
    :watch_again => "Everything fits, but the signalman isn't certain of every train yet. Watch again to find out."
    :show_the_stationmaster => "Everything fits what Fly has seen. If no train could be hiding a wait, show the stationmaster."
  }
}

fn planning_advice() -> Str {
  if playback.show is not none {
    "There she goes!"
  } else if planning.is_perfect {
    "That's every train, and she's home in time. Run the day!"
  } else if planning.has_snag {
    "Fly can't manage the part that's in red. Race one of those trains on another mile."
  } else {
    "Click one mile of each train to race it there. The dotted line is Fly's way between races."
  }
}
