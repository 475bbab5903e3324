import site
import widgets/tooltips
import ./chart/chart { Chart }
import ./panels/notebook { Notebook }
import ./panels/watch_bar { WatchBar }
import ./scene/scene { Scene }

const config = site.Config { base: "./" }

view Page() {
  <main>
    <header class="masthead"><h1>"The Dog's Railway Timetable"</h1></header>
    <section class="lineside"><Scene/><WatchBar/></section>
    <Chart/>
    <Notebook/>
    <tooltips.Tooltips/>
  </main>
}
