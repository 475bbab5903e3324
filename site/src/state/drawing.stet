// The trains that the player has drawn in pencil.
import widgets/toasts
import ../rules/pencil as rules { through }
import ../rules/sighting { Contradiction, contradiction }
import ../rules/train { Train }
import ./playback
import ./session

// The selected train's position in `pencil`.
pub var selected: Int? = none

pub live pencil = session.game.pencil

pub live selected_train = if @selected is some(i) { @pencil.get(i) } else { none }

// A train's contradictions. A watch that's still playing isn't held against it until it's over.
pub fn flags_on(train: Train) -> List<Contradiction> {
  session.notebook
    .filter(entry => not playback.is_playing(entry))
    .filter_map(entry => contradiction(train, entry))
}

pub fn select(position: Int?) { @selected = position }

pub fn add(train: Train) {
  if @pencil.size >= session.season.trains {
    toasts.show(
      "Only {session.season.trains} trains run each day. Move one that you've drawn, or rub it out."
    )
    return
  }

  save(@pencil + [train])
  @selected = @pencil.size - 1
}

// Draws a train through one of a day's sightings.
pub fn add_through(day: Int, position: Int) {
  entry = session.notebook.first_where(page => page.day == day) else return
  add(through(entry.sightings[position], entry.watch))
}

pub fn rub_out() {
  position = @selected else return
  var trains = copy @pencil
  _ = trains.remove(position)
  @selected = none
  save(trains)
}

fn save(trains: List<Train>) { session.set_pencil(trains) }

// This is for when the trains have been changed from elsewhere.
pub fn forget() { @selected = none }
