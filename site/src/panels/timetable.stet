// The drawn trains, set out as a timetable.
import fields
import extra/data_table { column }
import ../rules/line { Mile }
import ../rules/train { Train }
import ../state/drawing
import ../words

data Row {
  position: Int,
  train: Text,
  town: Text,
  barkham: Text,
  fetcham: Text,
  houndsley: Text,
  port: Text,
}

Row is fields.Fields

fn times(train: Train, mile: Mile) -> Text {
  arrival = words.clock(train.reaches(mile))
  if train.wait_at(mile) == 0 { arrival } else { "{arrival}–{words.clock(train.leaves(mile))}" }
}

fn row_of(train: Train, position: Int) -> Row {
  Row {
    position,
    train: words.train(train),
    town: times(train, 0),
    barkham: times(train, 3),
    fetcham: times(train, 6),
    houndsley: times(train, 9),
    port: times(train, 12),
  }
}

fn open_editor(position: Int) {
  drawing.select(position)
  Window.focus("editor")
}

pub view Timetable() {
  live columns = [
    column("train", "Train"),
    column("town", "Market Wagging"),
    column("barkham", "Barkham"),
    column("fetcham", "Fetcham"),
    column("houndsley", "Houndsley"),
    column("port", "Port Biscuit"),
  ]
  live rows = List.filled_by(drawing.trains.size, i => row_of(drawing.trains[i], i))
  live table = data_table.table(@rows, row => "{row.position}", @columns, default_sort: "train")

  <data_table.Table
    id="timetable"
    table={@table}
    label="Your timetable"
    empty="The trains that you draw are listed here."
  >
    view cell(row, field) {
      if field == "train" and row.position < drawing.guesses.size {
        <button class="link" on.click={open_editor(row.position)}>{row.train}</button>
      } else {
        {@table.cell_text(row, field)}
      }
    }
  </data_table.Table>
}
