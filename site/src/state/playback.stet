// Plays a watch or the perfect day out in the scene. A watch is saved before it starts, so stopping
// loses nothing.
import ../rules/sighting { Watch, sighting_of }
import ../rules/train { Train }
import ../scene/motion { Pose }
import ./dialogs
import ./planning
import ./session

pub type Show = hour(Watch) | perfect_day

// These are the railway's minutes that go by in a second while there's no train to see.
const idle_rate = 28.0
const trotting_rate = 9.0

pub var show: Show? = none
pub var minute = 0.0

pub live whole_minute = @minute.floor().to_int_clamped(0, 24 * 60)

pub live trains: List<Train> = match @show {
  some(:hour(watch)) =>
    session.puzzle.timetable.filter(train => sighting_of(train, watch) is not none)
  some(:perfect_day) => session.puzzle.timetable
  none => []
}

pub live pose: Pose? = match @show {
  some(:hour(watch)) => motion.watching_pose(@trains, F64(watch.mile), @minute)
  some(:perfect_day) => motion.racing_pose(planning.trots, @minute)
  none => none
}

// The notebook as far as it has been written.
pub live notebook = session.notebook.map(entry => entry.as_of(watched_until(entry.watch)))

pub fn is_playing(watch: Watch) -> Bool { @show == :hour(watch) }

pub fn watched_until(watch: Watch) -> Int {
  if is_playing(watch) { @whole_minute } else { watch.ends() }
}

fn span(of: Show) -> (Int, Int) {
  match of {
    :hour(watch) => (watch.begins(), watch.ends())
    :perfect_day => (session.season.opens(), session.season.closes())
  }
}

pub fn play(next: Show) {
  @minute = F64(span(next).0)
  @show = next
}

pub fn is_motion_wanted() -> Bool { not Window.matches_media("(prefers-reduced-motion: reduce)") }

pub fn stop() { @show = none }

pub fn finish() {
  if @show == :perfect_day { dialogs.open(:finale) }
  stop()
}

// Time slows down while a train goes by.
fn rate() -> F64 {
  dog = @pose else return idle_rate
  if dog.gait == :trotting { return trotting_rate }
  passing = motion.train_in_sight(@trains, dog.mile, @minute) else return idle_rate
  F64(passing.kind.pace) * 0.45 + (if dog.gait == :racing { 0.2 } else { 1.5 })
}

// This waits for any dialog, which the finale would otherwise replace.
task advance {
  run while dialogs.shown is none
  restart on @show

  (_, end) = span(@show else return)
  var last_frame = await Window.next_frame()
  while @minute < F64(end) {
    now = await Window.next_frame()

    // A hidden tab gets no frames, so a long gap counts as a short one.
    @minute += rate() * min(now - last_frame, 100.0) / 1000.0
    last_frame = now
  }

  finish()
}
