// The time-and-distance chart.
import ../panels/coach { Coach }
import ../rules/audit
import ../rules/ink { Medium }
import ../state/asking
import ../state/drawing
import ../state/playback
import ../state/press
import ../state/session
import ../state/watching
import ./gesture
import ./grid { Grid, Places }
import ./hover
import ./lines
import ./paper
import ./pinch
import ./pointer
import ./route { Route }
import ./shading { Key, Shading }
import ./sightings { ChosenHour, SightingMark, WatchedHour }
import ./trains { ClashZone, QuestionMarks, FlagMark, Handles, StandingMark, TrainLine }

// This is how far chart.css lets the chart shrink before it scrolls.
const smallest_scale = 0.73

live season = session.season

pub view Chart() {
  // On a phone the chart scrolls sideways, so this brings the hour that's picked into view.
  task follow_the_hour {
    restart on watching.picks

    loop {
      x = paper.x(@season, F64(watching.choice.begins())) * smallest_scale
      Window.scroll("scroller", (x - 24.0).to_int_clamped(0, 1000), 0)

      // Turning the phone can lose the hour. A change of height is only its address bar moving.
      (width, _) = Window.size()
      while Window.size().0 == width { await Window.wait_for(["resize"]) }
    }
  }

  <div class="sheet">
    <Coach/>
    <div id="scroller">
      <div class="layout">
        <Places/>
        if session.game.is_charted() {
          <Plot
            on.pointermove={pointer.note_unless_a_finger(event)}
            on.pointerup={pointer.note_unless_a_finger(event)}
          >
            <Route/>
          </Plot>
        } else {
          <Plot
            class="drawable"
            on.mount={pinch.listen()}
            on.pointerdown={gesture.begin(event)}
            on.pointermove={gesture.follow(event)}
            on.touchmove={if gesture.is_holding_a_train { event.prevent_default() }}
            on.pointerup={gesture.finish(event)}
            on.pointercancel={press.end()}
          >
            <Workings/>
          </Plot>
        }
      </div>
    </div>
    if not session.game.is_charted() { <Key/> }
  </div>
}

view Plot(children: view(), ...svg) {
  <svg
    id="chart"
    viewBox="0 0 {paper.width} {paper.height}"
    role="img"
    aria-label="The time-and-distance chart"
    on.pointerover={pointer.note(event)}
    ...
  >
    <Grid season={@season}/>
    children()
    if playback.show is not none {
      <path
        class="now"
        d="M {paper.x(@season, playback.minute)} {paper.top - 14.0} V {paper.bottom + 14.0}"
      />
    }
  </svg>
}

// The shading, the watches, the drawn trains and their marks, from the bottom layer to the top.
view Workings() {
  <Shading season={@season}/>
  for entry in session.notebook { <WatchedHour season={@season} entry={entry}/> }
  <ChosenHour season={@season} watch={watching.choice}/>
  for i, clash in drawing.clashes key i {
    <ClashZone
      season={@season}
      first={drawing.trains[clash.first]}
      second={drawing.trains[clash.second]}
      stretch={clash.stretch}
    />
  }
  <g class="trains" on.pointerdown={gesture.aim_at_the_nearest_train()}>
    <TrainLines/>
    <Standings/>
    if drawing.handled is some(i) {
      <Handles season={@season} train={drawing.trains[i]} pointed={hover.grip}/>
    }
  </g>
  for entry in playback.notebook {
    for i, sighting in entry.sightings key i {
      <SightingMark
        season={@season}
        watch={entry.watch}
        sighting={sighting}
        watched_until={playback.watched_until(entry.watch)}
        is_explained={drawing.is_drawn(entry.day, i)}
        on.pointerdown={gesture.aim_at(:sighting(entry.day, i))}
      />
    }
  }
  for i, guess in drawing.guesses key i {
    for flag in drawing.flags_on(guess.train) key flag.day {
      <FlagMark season={@season} train={guess.train} flag={flag}/>
    }
  }
  for i, train in drawing.trains key i {
    for leg in audit.unexplained_waits(train, drawing.trains) {
      <QuestionMarks season={@season} train={train} leg={leg}/>
    }
  }
}

// The pencil is on top, as it gets a press where it crosses the player's ink.
const layers: List<Medium> = [:stationmasters_ink, :players_ink, :pencil]

view TrainLines() {
  for medium in layers {
    for i, line in lines.shown if line.medium == medium key i {
      <TrainLine
        season={@season}
        line={line}
        is_selected={drawing.selected == i or lines.being_ruled == i}
        is_pointed={hover.is_on_the_line_of(i)}
      />
    }
  }
}

view Standings() {
  for i, line in lines.shown if line.medium != :stationmasters_ink key i {
    if asking.standing_of(line.train) is some(standing) {
      <StandingMark season={@season} train={line.train} standing={standing}/>
    }
  }
}
