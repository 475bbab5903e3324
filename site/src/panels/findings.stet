// What's wrong with the chart, in words.
import icons { Icon }
import ../rules/sighting { Contradiction }
import ../rules/train { Train }
import ../state/drawing
import ../words

pub view Findings() {
  <div class="findings">
    for i, train in drawing.pencil key i {
      for flag in drawing.flags_on(train) key flag.day { <FlagCard train={train} flag={flag}/> }
    }
  </div>
}

view FlagCard(train: Train, flag: Contradiction) {
  live truth = if flag.seen is some(seen) {
    "the {words.train_in(seen)} {words.movement(seen)}"
  } else {
    "nothing came during {words.hours(flag.watch)}"
  }

  <article class="finding contradiction">
    <h3><Icon name={icons.flag}/>"That isn't what Fly saw"</h3>
    <p>
      "At {words.place(flag.watch.mile)}, your {words.train(train)} {words.movement(flag.drawn)}. "
      <b>"On day {flag.day}, {@truth}."</b>
    </p>
  </article>
}
