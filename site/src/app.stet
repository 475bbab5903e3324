// The page's layout. The rules are in rules/, and what the player has done is in state/.
import site
import widgets/shortcuts
import widgets/toasts
import widgets/tooltips
import ./chart/chart { Chart }
import ./commands
import ./panels/editor { Editor }
import ./panels/finale { Finale }
import ./panels/findings { Findings }
import ./panels/help { Help }
import ./panels/masthead { Masthead }
import ./panels/new_game { NewGame }
import ./panels/plan_bar { PlanBar }
import ./panels/primer { Primer }
import ./panels/race_card { RaceCard }
import ./panels/records { Records }
import ./panels/roster { Roster }
import ./panels/signal_box { SignalmanWarning }
import ./panels/verdict { Verdict }
import ./panels/watch_bar { WatchBar }
import ./scene/scene { Scene }
import ./state/dialogs
import ./state/drawing
import ./state/session

const config = site.Config { base: "./" }

// Only `change` checks that this tab has seen the newest game, so nothing else may save.
claim never uses Storage.set except [session.change]

view Page() {
  var listener = shortcuts.Listener()

  <main on.keydown={if @listener.press(event, commands.available) is some(id) { commands.run(id) }}>
    <Masthead/>
    <section class="lineside">
      <Scene/>
      if session.game.is_charted() { <PlanBar/> } else { <WatchBar/> }
    </section>
    <div class="desk">
      <Chart/>
      <Sidebar/>
      <Records/>
    </div>
    <OpenDialog/>
    <toasts.ToastList/>
    <tooltips.Tooltips/>
  </main>
}

view Sidebar() {
  <aside tabindex="-1">
    if session.game.is_charted() {
      <RaceCard/>
    } else {
      <Roster/>
      if drawing.selected_guess is some(guess) {
        <Editor train={guess.train} medium={guess.medium}/>
      }
      <Findings/>
      if drawing.selected is none { <Primer/> }
    }
  </aside>
}

view OpenDialog() {
  shown = dialogs.shown else return

  match shown {
    :help => <Help on.close={dialogs.close()}/>
    :new_game => <NewGame on.close={dialogs.close()}/>
    :signalman => <SignalmanWarning on.close={dialogs.close()}/>
    :verdict => <Verdict on.close={dialogs.close()}/>
    :finale => <Finale on.close={dialogs.close()}/>
  }
}
