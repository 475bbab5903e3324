// What the signalman has to say, while he's on.
import ../rules/clues as facts { Clues }
import ../rules/next_watch { where_next }
import ../rules/signalman as rules { Signalman, Standing }
import ../rules/track
import ../rules/train { Train }
import ./playback
import ./session
import ./watching

// He reasons again only when these change, which the pencil never makes them do.
live clues = Clues(
  session.season, watching.finished_pages, session.game.stationmasters_ink,
  session.puzzle.timetable,
)

pub live is_on = session.game.is_signalman_on()
pub live signalman: Signalman? = if @is_on { Signalman(@clues) } else { none }

pub live tracks = @signalman?.tracks() else track.as_seen(watching.finished_pages)

pub fn standing_of(train: Train) -> Standing? {
  @signalman?.standing_of(train, session.game.refused)
}

pub fn pick_the_next_watch() {
  // Any pick ends a watch that's playing, so that one has to count.
  playback.stop()
  watching.pick(where_next(@signalman else return, session.game) else return)
}
