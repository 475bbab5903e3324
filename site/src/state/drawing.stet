// The trains that the player has drawn. Only those that are still in pencil can be changed.
import extra/undo as histories { History }
import widgets/toasts
import ../rules/audit
import ../rules/flag { Flag }
import ../rules/ink { Drawn, Guess, Medium, keeps_players_ink }
import ../rules/pencil as rules { Grip, shifted, through, turned_round }
import ../rules/sighting { Entry }
import ../rules/train { Train }
import ./playback
import ./press
import ./session

// The selected train's position in `guesses`.
pub var selected: Int? = none

live saved = session.game.guesses()
pub live saved_chart = ink.chart_of(@saved, session.game.stationmasters_ink)

var history = History<List<Guess>>.new()

pub live can_undo = @history.can_undo()
pub live can_redo = @history.can_redo()

// The player's trains as they're shown, which differs from what's saved while one is being dragged.
pub live guesses = if press.dragged is some(train) { with_selected(train) } else { @saved }
pub live selected_guess = if @selected is some(i) { @guesses.get(i) } else { none }

// Every train that's shown, with its medium and without. A guess has the same position in each
// list.
pub live all = ink.chart_of(@guesses, session.game.stationmasters_ink)
pub live trains = @all.map(drawn => drawn.train)

pub live clashes = audit.clashes(@trains)

// The position of the train that has handles.
pub live handled = if @selected_guess?.medium == :pencil { @selected } else { none }

// A watch that's still playing isn't held against a train until it's over.
pub fn flags_on(train: Train) -> List<Flag> {
  session.evidence.flags_on(train).filter(flag => not playback.is_playing(flag.watch))
}

// This ends any drag, as every change to the trains does, so a drag never outlives its train.
pub fn select(position: Int?) {
  press.end()
  @selected = position
}

pub fn add(train: Train) {
  if @all.size >= session.season.trains {
    toasts.show(
      "Only {session.season.trains} trains run each day. Move one that you've drawn, or rub it out."
    )
    return
  }

  if save(@saved + [Drawn { train }]) { @selected = @saved.size - 1 }
}

fn page_of(day: Int) -> Entry {
  session.notebook.first_where(page => page.day == day) else panic("that day has a page")
}

// Draws a train through one of a day's sightings.
pub fn add_through(day: Int, position: Int) {
  entry = page_of(day)
  add(through(entry.sightings[position], entry.watch))
}

pub fn is_drawn(day: Int, position: Int) -> Bool {
  entry = page_of(day)
  entry.is_explained(entry.sightings[position], @trains)
}

pub fn shift(grip: Grip, minutes: Int) {
  redraw(shifted(@selected_guess?.train else return, grip, minutes, session.season))
}

pub fn turn_round() { redraw(turned_round(@selected_guess?.train else return)) }

// Puts this train in the selected one's place.
pub fn redraw(train: Train) { _ = save(with_selected(train)) }

fn with_selected(train: Train) -> List<Guess> {
  var changed = copy @saved
  if @selected is some(position) { changed[position].train = train }
  changed
}

pub fn set_medium(medium: Medium) {
  position = @selected else return
  var changed = copy @saved
  changed[position].medium = medium
  _ = save(changed)
}

pub fn rub_out() {
  position = @selected else return
  var changed = copy @saved
  _ = changed.remove(position)
  if save(changed) { select(none) }
}

// Returns false if nothing has changed, as when the change was to a train in the player's ink.
fn save(changed: List<Guess>) -> Bool {
  press.end()
  if changed == @saved or not keeps_players_ink(@saved, changed) { return false }
  before = copy @saved
  if not session.set_guesses(changed) { return false }
  @history.record(before)
  true
}

pub fn undo() {
  var changed = copy @saved
  if @history.undo(edit changed) { restore(changed) }
}

pub fn redo() {
  var changed = copy @saved
  if @history.redo(edit changed) { restore(changed) }
}

// When a train comes or goes, the selected position may no longer be the same train's.
fn restore(changed: List<Guess>) {
  select(if changed.size == @saved.size { @selected } else { none })
  _ = session.set_guesses(changed)
}

// This is for when the trains have been changed from elsewhere.
pub fn forget() {
  select(none)
  @history.clear()
}
