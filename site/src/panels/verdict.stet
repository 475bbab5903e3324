// What the stationmaster says when he's shown the chart.
import icons { Icon }
import widgets/dialog
import ../state/session

pub view Verdict(on.close) {
  live game = session.game

  <dialog.AlertDialog
    aria-label="The stationmaster's verdict"
    class="announcement"
    on.close={on.close()}
  >
    if @game.is_charted() {
      <h2>"“Right to the very minute!”"</h2>
      <Score/>
      <p>"Now Fly knows when every train runs. Can she race them all in one day?"</p>
      <button class="primary" on.click={on.close()}>"Plan her perfect day"</button>
    } else {
      <h2>"“{@game.stationmasters_ink.size} of my {@game.season.trains} trains, so far.”"</h2>
      <p>
        "The stationmaster inks in each train that's exactly right. "
        if @game.guessed.is_empty() {
          "All of yours are, but there's more to find."
        } else {
          "He shakes his head at {@game.guessed.size.with_noun("train", "trains")} of yours. Could a wait be hiding at a siding that Fly hasn't watched?"
        }
      </p>
      <button class="primary" on.click={on.close()}>"Back to the line"</button>
    }
  </dialog.AlertDialog>
}

pub view Score() {
  live game = session.game

  <div class="bones" role="img" aria-label="{@game.bones()} of 3 bones">
    for i in 0..3 {
      <span class.earned={i < @game.bones()}><Icon name={icons.bone}/></span>
    }
  </div>
  <p class="score">
    "You charted {@game.season.trains} trains in {@game.days.size.with_noun("day", "days")}. Par is {@game.season.par}."
    if @game.has_had_help() {
      " You asked the signalman, so this game earns two bones at most."
    }
  </p>
}
