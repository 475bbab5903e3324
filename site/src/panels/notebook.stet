// Everything that the dog has seen, as a table.
import fields
import extra/data_table { column }
import ../rules/sighting { Glimpse }
import ../state/drawing
import ../state/playback
import ../words

// `position` says which of that day's sightings this is.
data Note { day: Int, position: Int, place: Text, hour: Text, train: Text, seen: Text }
Note is fields.Fields

fn notes_of(entry: Glimpse) -> List<Note> {
  quiet = Note {
    day: entry.day,
    position: 0,
    place: words.place(entry.watch.mile),
    hour: words.hours(entry.watch),
    train: "—",
    seen: if playback.is_playing(entry.watch) { "nothing yet" } else { "nothing came" },
  }

  if entry.sightings.is_empty() { return [quiet] }
  List.filled_by(entry.sightings.size, position => {
    sighting = entry.sightings[position]
    Note { ..quiet, position, train: words.train_in(sighting), seen: words.movement(sighting) }
  })
}

pub view Notebook() {
  live columns = [
    column("place", "Place"),
    column("hour", "Hour"),
    column("train", "Train"),
    column("seen", "What it did", sortable: false, width: 240),
    column("drawn", "On the chart", has_data: false),
    column("day", "Day", width: 80),
  ]
  live table = data_table.table(
    playback.notebook.flat_map(entry => notes_of(entry)),
    note => "{note.day}-{note.position}",
    @columns,
    default_sort: "-day",
    is_paged: false,
  )

  <data_table.Table
    id="notebook"
    class="notebook"
    table={@table}
    label="Sightings"
    empty="Fly hasn't been out yet."
    style.max-height="26rem"
  >
    view cell(note, field) {
      if field == "drawn" { <DrawButton note={note}/> } else { {@table.cell_text(note, field)} }
    }
  </data_table.Table>
}

view DrawButton(note: Note) {
  if playback.notebook.any(page => page.day == note.day and note.position < page.sightings.size) {
    if drawing.is_drawn(note.day, note.position) {
      <span class="muted">"Drawn"</span>
    } else {
      <button class="link" on.click={drawing.add_through(note.day, note.position)}>
        "Draw it"
      </button>
    }
  }
}
