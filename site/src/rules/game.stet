// All that the player has done in one puzzle. This is what's saved.
import json { Json }
import ./puzzle { Number }
import ./season { Season }
import ./sighting { Entry, Watch, observe }
import ./train { Train }

pub type Day = watched(Watch)
pub Day is Json

// The first game is one in which the suggested watch shows two trains that have to pass each other.
pub data Game {
  season: Season = :spring,
  number: Number = 6,
  days: List<Day> = [],
  pencil: List<Train> = [],
} where pencil.all(train => season.has_room_for(train))

pub Game is Json

pub fn Game.has_watched(self, watch: Watch) -> Bool { @days.has(:watched(watch)) }

// The timetable repeats, so a second look at the same hour shows nothing new, and costs nothing.
pub fn Game.watch(edit self, watch: Watch) {
  claim @has_watched(watch)
  claim @days.size == old @days.size + (if old @has_watched(watch) { 0 } else { 1 })

  if not @has_watched(watch) { @days.push(:watched(watch)) }
}

pub fn notebook(days: [Day], timetable: [Train]) -> List<Entry> {
  var entries = List<Entry>()
  for i, day in days {
    if day is :watched(watch) {
      entries.push(Entry { day: i + 1, watch, sightings: observe(timetable, watch) })
    }
  }

  entries
}
