// The dialog in which the player chooses the next timetable.
import widgets/dialog
import ../rules/puzzle { Number, last_number }
import ../rules/season as seasons { Season }
import ../state/session
import ../words

pub view NewGame(on.close) {
  var season = session.season
  var number: Number? = Random.below(last_number) + 1

  <dialog.Dialog aria-label="A new timetable" on.close={on.close()}>
    <h2>"A new timetable"</h2>
    <form on.submit={session.start_over(@season, @number else return)}>
      <div class="seasons" role="group" aria-label="Season">
        for choice in Season.all {
          <button
            type="button"
            class="plain season-{choice.name}"
            aria-pressed={choice == @season}
            on.click={@season = choice}
          >
            <b>{choice.title}</b>
            <span>"{choice.trains} trains"</span>
            <small class="muted">
              "{words.clock(choice.opens())}–{words.clock(choice.closes())}"
            </small>
          </button>
        }
      </div>
      <label>
        "Number"
        <input inputmode="numeric" value={edit @number}/>
        <small>
          "From 1 to {last_number}. A friend who picks the same season and number gets the same trains."
        </small>
      </label>
      if not session.game.is_untouched() {
        <p class="muted">"This replaces the chart that you have now."</p>
      }
      <footer>
        <button type="button" on.click={on.close()}>"Cancel"</button>
        <button class="primary" disabled={@number is none}>"Start"</button>
      </footer>
    </form>
  </dialog.Dialog>
}
