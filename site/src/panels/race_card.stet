// The plan as a list, with a choice of mile for each train and the reason for each snag.
import ../rules/outing { Course, Trot, panting_minutes, trotting_pace }
import ../rules/train { Train }
import ../state/planning
import ../state/session
import ../words

pub view RaceCard() {
  <section id="race-card" class="panel">
    <h2>"Race every train for one mile"</h2>
    <p class="muted rules">
      "Fly leaves Home Farm at {words.clock(session.season.opens())}, and must be back by "
      "{words.clock(session.season.closes())}. After a race she pants for {panting_minutes} minutes, "
      "then trots at {trotting_pace} minutes a mile. She won't race on the same mile twice."
    </p>
    for i, train in session.puzzle.timetable key i { <Entrant train={train} position={i}/> }
    if planning.trots.last() is some(home) and home.is_late() {
      <p class="snag">{lateness(home)}</p>
    }
  </section>
}

fn lateness(trot: Trot) -> Text {
  minutes = (trot.arrives() - trot.due).with_noun("minute", "minutes")
  "She gets to {words.place(trot.to)} at {words.clock(trot.arrives())}, {minutes} late."
}

fn parse_course(text: Str) -> Course? { Course.of(try text.to_int()) }

view Entrant(train: Train, position: Int) {
  live chosen = session.game.plan.get(position).map(course => "{course}") else ""
  live choices = outing.races_with(train, position).sorted_by(race => race.starts)

  <label class={train.kind.name}>
    <span class="kind">{words.train(train)}</span>
    <select value={@chosen} on.change={planning.choose(position, parse_course(value))}>
      <option value="">"Not raced yet"</option>
      for race in @choices key race.course {
        <option value="{race.course}">{words.race(race)}</option>
      }
    </select>
  </label>
  if planning.races.find_where(race => race.train == position) is some(i) {
    if planning.trots[i].is_late() { <p class="snag">{lateness(planning.trots[i])}</p> }
    if outing.is_repeat(planning.races, i) {
      <p class="snag">"She has already raced on that mile."</p>
    }
  }
}
