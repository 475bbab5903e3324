// The end of the game.
import widgets/dialog
import ../state/dialogs
import ../state/planning
import ../state/session
import ../words
import ./verdict { Score }

pub view Finale(on.close) {
  live miles = planning.races.size + planning.trots.sum(trot => (trot.to - trot.from.mile).abs())
  live home_at = planning.trots[planning.races.size].arrives()

  <dialog.AlertDialog aria-label="A perfect day" class="announcement" on.close={on.close()}>
    <h2>"The best day a dog ever had"</h2>
    <p class="story">
      "Fly raced all {session.season.trains} trains, covered {@miles} miles, and was home at {words.clock(@home_at)}."
    </p>
    <Score/>
    <div class="row">
      <button on.click={on.close()}>"Admire the chart"</button>
      <button class="primary" on.click={dialogs.open(:new_game)}>"Try another timetable"</button>
    </div>
  </dialog.AlertDialog>
}
