// The tables under the chart.
import widgets/tabs
import ../state/asking
import ./notebook { Notebook }
import ./timetable { Timetable }
import ./track_table { TrackTable }

table Record | title: Str {
  notebook   | "Fly's notebook"
  timetable  | "Timetable"
  track      | "Track"
}

pub view Records() {
  var chosen = Record.notebook
  live offered = Record.all.filter(record => record != :track or asking.is_on)
  live shown = if @offered.has(@chosen) { @chosen } else { Record.notebook }

  <section class="panel records">
    <tabs.Tabs
      id="records"
      aria-label="Records"
      items={@offered}
      selected={@shown}
      on.select={@chosen = value}
    >
      view label(record) { {record.title} }
    </tabs.Tabs>
    <tabs.Panel id="records">
      match @shown {
        :notebook => <Notebook/>
        :timetable => <Timetable/>
        :track => <TrackTable/>
      }
    </tabs.Panel>
  </section>
}
