// How many trains of each kind there are to find, with a button to draw one.
import icons { Icon }
import ../rules/pencil
import ../rules/train { Kind }
import ../state/asking
import ../state/drawing
import ../state/session
import ../state/watching

// A new train goes through the middle of the hour that's picked on the chart.
fn draw_one(kind: Kind) {
  watch = watching.choice
  drawing.add(pencil.passing(kind, :down, watch.mile, watch.begins() + 30, session.season))
}

pub view Roster() {
  <section class="panel">
    <header>
      <h2>"{session.season.trains} trains to find"</h2>
      <button
        class="ghost icon small"
        aria-label="Undo"
        data-tip="Undo"
        disabled={not drawing.can_undo}
        on.click={drawing.undo()}
      >
        <Icon name={icons.undo_2}/>
      </button>
      <button
        class="ghost icon small"
        aria-label="Redo"
        data-tip="Redo"
        disabled={not drawing.can_redo}
        on.click={drawing.redo()}
      >
        <Icon name={icons.redo_2}/>
      </button>
    </header>
    <div class="roster">
      for kind in Kind.all {
        drawn = drawing.trains.count(train => train.kind == kind)
        real = session.puzzle.timetable.count(train => train.kind == kind)
        <button
          class="plain {kind.name}"
          data-tip="Draw a new {kind.name} train"
          on.click={draw_one(kind)}
        >
          <span class="kind"><Icon name={icons.plus}/>{kind.title}</span>
          <b class.danger={drawn > real}>"{drawn} of {real}"</b>
          <small class="muted">"{kind.pace} min a mile"</small>
        </button>
      }
    </div>
    if asking.signalman?.certain.size is some(certain) {
      <p class="certainty" role="status">
        "{certain} of {session.season.trains} trains {if certain == 1 { "is" } else { "are" }} certain."
      </p>
    }
  </section>
}
