// Everything that the dog has seen, as a table.
import fields
import extra/data_table { column }
import ../rules/sighting { Entry }
import ../state/playback
import ../words

data Note { id: Text, day: Int, place: Text, hour: Text, train: Text, seen: Text }
Note is fields.Fields

fn notes_of(entry: Entry) -> List<Note> {
  quiet = Note {
    id: "{entry.day}",
    day: entry.day,
    place: words.place(entry.watch.mile),
    hour: words.hours(entry.watch),
    train: "—",
    seen: if playback.is_playing(entry) { "nothing yet" } else { "nothing came" },
  }

  if entry.sightings.is_empty() { return [quiet] }
  List.filled_by(entry.sightings.size, i => {
    sighting = entry.sightings[i]
    Note {
      ..quiet,
      id: "{entry.day}-{i}",
      train: words.train_in(sighting),
      seen: words.movement(sighting),
    }
  })
}

pub view Notebook() {
  live columns = [
    column("day", "Day"),
    column("place", "Place"),
    column("hour", "Hour"),
    column("train", "Train"),
    column("seen", "What it did", sortable: false),
  ]
  live table = data_table.table(
    playback.notebook.flat_map(entry => notes_of(entry)),
    note => note.id,
    @columns,
    default_sort: "-day",
    is_paged: false,
  )

  <section id="notebook" class="panel">
    <h2>"Fly's notebook"</h2>
    <data_table.Table
      table={@table}
      label="Sightings"
      empty="Fly hasn't been out yet."
      style.max-height="26rem"
    />
  </section>
}
