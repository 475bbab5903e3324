import site
import widgets/shortcuts
import widgets/toasts
import widgets/tooltips
import ./chart/chart { Chart }
import ./commands
import ./panels/editor { Editor }
import ./panels/finale { Finale }
import ./panels/findings { Findings }
import ./panels/plan_bar { PlanBar }
import ./panels/race_card { RaceCard }
import ./panels/records { Records }
import ./panels/roster { Roster }
import ./panels/verdict { Verdict }
import ./panels/watch_bar { WatchBar }
import ./scene/scene { Scene }
import ./state/drawing
import ./state/playback
import ./state/session

const config = site.Config { base: "./" }

view Page() {
  var listener = shortcuts.Listener()
  var shows_verdict = false

  fn ask_stationmaster() {
    session.ask_stationmaster()
    @shows_verdict = true
  }

  <main on.keydown={if @listener.press(event, commands.available) is some(id) { commands.run(id) }}>
    <header class="masthead"><h1>"The Dog's Railway Timetable"</h1></header>
    <section class="lineside">
      <Scene/>
      if session.game.is_charted() { <PlanBar/> } else { <WatchBar on.ask={ask_stationmaster()}/> }
    </section>
    <div class="desk">
      <Chart/>
      <aside tabindex="-1">
        if session.game.is_charted() {
          <RaceCard/>
        } else {
          <Roster/>
          if drawing.selected_train is some(train) { <Editor train={train}/> }
          <Findings/>
        }
      </aside>
      <Records/>
    </div>
    if @shows_verdict { <Verdict on.close={@shows_verdict = false}/> }
    if playback.is_celebrating { <Finale on.close={playback.stop_celebrating()}/> }
    <toasts.ToastList/>
    <tooltips.Tooltips/>
  </main>
}
