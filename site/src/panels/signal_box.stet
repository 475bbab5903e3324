// The controls for the signalman.
import icons { Icon }
import widgets/dialog
import ../state/asking
import ../state/dialogs
import ../state/session

fn flip(is_on: Bool) {
  if is_on and not session.game.has_had_help() {
    dialogs.open(:signalman)
  } else {
    session.switch_signalman(is_on)
  }
}

// This is in the watch's form, which Enter would otherwise submit.
pub view SignalmanSwitch() {
  <label class="end">
    <input
      type="checkbox"
      role="switch"
      checked={asking.is_on}
      on.change={flip(checked)}
      on.keydown.enter.prevent={flip(not asking.is_on)}
    />
    "Ask the signalman"
  </label>
}

pub view WhereNext() {
  certain = asking.signalman?.certain.size else return

  <button
    type="button"
    data-tip="The signalman picks the place and the hour that could show the most."
    disabled={certain == session.season.trains}
    on.click={asking.pick_the_next_watch()}
  >
    <Icon name={icons.signpost}/>"Where next?"
  </button>
}

pub view SignalmanWarning(on.close) {
  fn agree() {
    session.switch_signalman(true)
    on.close()
  }

  <dialog.AlertDialog aria-label="Ask the signalman?" on.close={on.close()}>
    <h2>"Ask the signalman?"</h2>
    <p>
      "He works out what's certain from Fly's notebook, and where she might watch next. It costs no day, but "
      <b>"this game will earn two bones at most"</b>
      ", even if you turn him off again."
    </p>
    <footer>
      <button on.click={on.close()}>"Cancel"</button>
      <button class="primary" on.click={agree()}>"Ask him"</button>
    </footer>
  </dialog.AlertDialog>
}
