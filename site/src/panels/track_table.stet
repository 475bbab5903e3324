// The signalman's shading, as a table.
import fields
import extra/data_table { column }
import ../rules/line { stretch_miles }
import ../rules/track as tracks { Span, Track }
import ../state/asking
import ../words

data Row { stretch: Text, taken: Text, open: Text }
Row is fields.Fields

fn times(spans: [Span]) -> Text {
  if spans.is_empty() { "none" } else { spans.map(words.span).join(", ") }
}

fn row_of(track: Track) -> Row {
  ends = [track.stretch, track.stretch + 1].map(end => words.place(end * stretch_miles))
  Row {
    stretch: ends.join(" to ").replace(" Siding", ""),
    taken: times(track.taken),
    open: times(track.open),
  }
}

pub view TrackTable() {
  live columns = [
    column("stretch", "Stretch", sortable: false),
    column("taken", "Taken", sortable: false),
    column("open", "Open", sortable: false),
  ]
  live table = data_table.table(asking.tracks.map(row_of), row => row.stretch, @columns)

  <data_table.Table id="track" table={@table} label="When the track is taken or open"/>
}
