// The place and the hour that the player has picked for the next watch.
import ../rules/line { farm_mile }
import ../rules/sighting { Watch }
import ./playback
import ./session

var picked: Watch? = none

// This counts the times that the player has turned to the choice, even if it was the same one.
pub var picks = 0

pub live choice = @picked else Watch { mile: farm_mile, hour: session.season.first_hour + 1 }

var is_first_time = false

// A new watch counts for nothing until it stops playing. One that's being replayed has been seen.
pub live finished_pages =
  session.notebook.filter(entry => not (@is_first_time and playback.is_playing(entry.watch)))

pub fn pick(watch: Watch) {
  playback.stop()
  @picked = watch
  @picks += 1
}

pub fn forget() {
  playback.stop()
  @picked = none
  @picks += 1
}

pub fn start() {
  @picks += 1
  @is_first_time = not session.game.has_watched(@choice)
  if not session.record_watch(@choice) { return }
  if playback.is_motion_wanted() { playback.play(:hour(@choice)) }
}
