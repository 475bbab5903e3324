// The two tables under the chart.
import widgets/tabs
import ./notebook { Notebook }
import ./timetable { Timetable }

table Record | title: Str {
  notebook   | "Fly's notebook"
  timetable  | "Timetable"
}

pub view Records() {
  var shown = Record.notebook

  <section class="panel records">
    <tabs.Tabs
      id="records"
      aria-label="Records"
      items={Record.all}
      selected={@shown}
      on.select={@shown = value}
    >
      view label(record) { {record.title} }
    </tabs.Tabs>
    <tabs.Panel id="records">
      match @shown {
        :notebook => <Notebook/>
        :timetable => <Timetable/>
      }
    </tabs.Panel>
  </section>
}
