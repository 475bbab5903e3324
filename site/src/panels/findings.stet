// What's wrong with the chart, in words.
import icons { Icon }
import ../rules/audit { Clash }
import ../rules/flag as flags { Flag }
import ../rules/line { stretch_count }
import ../rules/pencil { LaterLeg }
import ../rules/train { Leg, Train }
import ../state/drawing
import ../state/session
import ../words

pub view Findings() {
  <div class="findings">
    for i, guess in drawing.guesses key i {
      for flag in drawing.flags_on(guess.train) key flag.day {
        <FlagCard position={i} train={guess.train} flag={flag}/>
      }
    }
    for clash in drawing.clashes key "{clash.first}-{clash.second}" { <ClashCard clash={clash}/> }
    for i, train in drawing.trains key i {
      for leg in 1..stretch_count { <WaitFinding train={train} leg={leg}/> }
    }
    for i, guess in drawing.guesses if session.game.refused.has(guess.train) key i {
      <RefusalCard train={guess.train}/>
    }
  </div>
}

fn mend(position: Int, train: Train) {
  drawing.select(position)
  drawing.redraw(train)
}

view FlagCard(position: Int, train: Train, flag: Flag) {
  live place = words.place(flag.watch.mile)
  live truth = if flag.seen() is some(seen) {
    "the {words.train_in(seen)} {words.movement(seen)}"
  } else {
    "nothing came during {words.hours(flag.watch)}"
  }

  <article class="finding contradiction">
    match flag.reason {
      :unseen(found) => {
        <h3><Icon name={icons.flag}/>"That isn't what Fly saw"</h3>
        <p>
          "At {@place}, your {words.train(train)} {words.movement(found.drawn)}. "
          <b>"On day {flag.day}, {@truth}."</b>
        </p>
      }
      :misses(_) => {
        <h3><Icon name={icons.flag}/>"Fly has already seen that train"</h3>
        <p>
          <b>"On day {flag.day}, at {@place}, {@truth}."</b>
          " That's the only {train.kind.name} that the stationmaster hasn't inked, so your {words.train(train)} would have to do just that, and it doesn't."
        </p>
      }
      :obstructs(_, run) => {
        <h3><Icon name={icons.flag}/>"That track was taken"</h3>
        <p>
          <b>"On day {flag.day}, at {@place}, {@truth}."</b>
          " So the track {words.stretch(run.stretch())} was taken from {words.clock(run.enters)} to {words.clock(run.clears())}. "
          "Your {words.train(train)} is on it from {words.clock(train.enters(run.stretch()))} to {words.clock(train.clears(run.stretch()))}, "
          "and two trains can't share it."
        </p>
      }
    }
    if drawing.all[position].medium == :pencil
        and audit.refitted(train, flag, drawing.trains, session.notebook, session.season)
          is some(moved) {
      <button class="small" on.click={mend(position, moved)}>"Move it to fit"</button>
    }
  </article>
}

view ClashCard(clash: Clash) {
  live first = drawing.trains[clash.first]
  live second = drawing.trains[clash.second]

  <article class="finding clash">
    <h3><Icon name={icons.triangle_alert}/>"Two trains on one track"</h3>
    <p>
      "The {words.train(@first)} and the {words.train(@second)} are both {words.stretch(clash.stretch)} at {words.clock(@second.enters(clash.stretch))}."
    </p>
    if drawing.all[clash.second].medium == :pencil
        and audit.held(clash, drawing.trains, session.notebook, session.season) is some(later) {
      <button class="small" on.click={mend(clash.second, later)}>
        "Hold the {later.direction.name} {later.kind.name} until {words.clock(later.enters(clash.stretch))}"
      </button>
    }
  </article>
}

view WaitFinding(train: Train, leg: LaterLeg) {
  if audit.unexplained_waits(train, drawing.trains).has(leg) {
    <UnexplainedWaitCard train={train} leg={leg}/>
  } else if audit.first_idle_minute(train, leg, drawing.trains) is some(minute) {
    <IdleWaitCard train={train} leg={leg} minute={minute}/>
  }
}

view UnexplainedWaitCard(train: Train, leg: Leg) {
  <article class="finding wait">
    <h3><Icon name={icons.search}/>"What is it waiting for?"</h3>
    <p>
      "If the {words.train(train)} is held until {words.clock(train.starts[leg])}, another train "
      "clears the track {words.stretch(train.direction.stretch(leg))} in that very minute."
    </p>
  </article>
}

view IdleWaitCard(train: Train, leg: Leg, minute: Int) {
  <article class="finding wait">
    <h3><Icon name={icons.search}/>"Why doesn't it go on?"</h3>
    <p>
      "The {words.train(train)} stands at {words.place(train.start_of(leg))} at {words.clock(minute)}, "
      "when no drawn train is {words.stretch(train.direction.stretch(leg))}. "
      "It wouldn't wait for one that comes later."
    </p>
  </article>
}

view RefusalCard(train: Train) {
  <article class="finding refusal">
    <h3><Icon name={icons.circle_x}/>"Not quite right"</h3>
    <p>"The stationmaster has no {words.train(train)} that runs just like yours."</p>
  </article>
}
