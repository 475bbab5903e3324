// The trains that the player has drawn. Only those that are still in pencil can be changed.
import extra/undo as histories { History }
import widgets/toasts
import ../chart/gesture
import ../rules/audit
import ../rules/flag { Flag }
import ../rules/own_ink { OwnTrain, keeps_own_ink }
import ../rules/pencil as rules { Grip, shifted, through, turned_round }
import ../rules/sighting { Entry }
import ../rules/train { Train }
import ./playback
import ./session

// The selected train's position in `guessed`.
pub var selected: Int? = none

live own = session.game.own_trains()
var history = History<List<OwnTrain>>.new()

pub live can_undo = @history.can_undo()
pub live can_redo = @history.can_redo()

// The player's trains as they're shown, which differs from what's saved while one is being dragged.
pub live guessed = if gesture.dragged is some(train) {
  with_selected(train).map(drawn => drawn.train)
} else {
  session.game.guessed
}

// The player's trains come first, so each has the same position here as in `guessed`.
pub live all = @guessed + session.game.stationmasters_ink
pub live clashes = audit.clashes(@all)
pub live selected_train = if @selected is some(i) { @guessed.get(i) } else { none }

// Whether the train at this position in `all` has nobody's ink on it.
pub fn can_change(position: Int) -> Bool { position < @own.size and not @own[position].is_inked }

// The position of the train that has handles.
pub live handled = if @selected is some(i) and can_change(i) { some(i) } else { none }

// A watch that's still playing isn't held against a train until it's over.
pub fn flags_on(train: Train) -> List<Flag> {
  session.evidence.flags_on(train).filter(flag => not playback.is_playing(flag.watch))
}

// This ends any drag, as every change to the trains does, so a drag never outlives its train.
pub fn select(position: Int?) {
  gesture.cancel()
  @selected = position
}

pub fn add(train: Train) {
  if @all.size >= session.season.trains {
    toasts.show(
      "Only {session.season.trains} trains run each day. Move one that you've drawn, or rub it out."
    )
    return
  }

  if save(@own + [OwnTrain { train }]) { @selected = @guessed.size - 1 }
}

fn page_of(day: Int) -> Entry {
  session.notebook.first_where(page => page.day == day) else panic("that day has a page")
}

// Draws a train through one of a day's sightings.
pub fn add_through(day: Int, position: Int) {
  entry = page_of(day)
  add(through(entry.sightings[position], entry.watch))
}

pub fn is_drawn(day: Int, position: Int) -> Bool {
  entry = page_of(day)
  entry.is_explained(entry.sightings[position], @all)
}

pub fn shift(grip: Grip, minutes: Int) {
  redraw(shifted(@selected_train else return, grip, minutes, session.season))
}

pub fn turn_round() { redraw(turned_round(@selected_train else return)) }

// Puts this train in the selected one's place.
pub fn redraw(train: Train) { _ = save(with_selected(train)) }

fn with_selected(train: Train) -> List<OwnTrain> {
  var trains = copy @own
  if @selected is some(position) { trains[position].train = train }
  trains
}

pub fn set_inked(is_inked: Bool) {
  position = @selected else return
  var trains = copy @own
  trains[position].is_inked = is_inked
  _ = save(trains)
}

pub fn rub_out() {
  position = @selected else return
  var trains = copy @own
  _ = trains.remove(position)
  if save(trains) { select(none) }
}

// Returns false if nothing has changed, as when the change was to a train in the player's ink.
fn save(trains: List<OwnTrain>) -> Bool {
  gesture.cancel()
  if trains == @own or not keeps_own_ink(@own, trains) { return false }
  before = copy @own
  if not session.set_own_trains(trains) { return false }
  @history.record(before)
  true
}

pub fn undo() {
  var trains = copy @own
  if @history.undo(edit trains) { restore(trains) }
}

pub fn redo() {
  var trains = copy @own
  if @history.redo(edit trains) { restore(trains) }
}

// When a train comes or goes, the selected position may no longer be the same train's.
fn restore(trains: List<OwnTrain>) {
  select(if trains.size == @guessed.size { @selected } else { none })
  _ = session.set_own_trains(trains)
}

// This is for when the trains have been changed from elsewhere.
pub fn forget() {
  select(none)
  @history.clear()
}
