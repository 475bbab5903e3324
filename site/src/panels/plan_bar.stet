// The controls for the dog's perfect day.
import icons { Icon }
import ../state/planning
import ../state/playback
import ../state/session

pub view PlanBar() {
  live is_running = playback.show == :perfect_day
  live raced = planning.races.count(race => race.ends <= playback.whole_minute)

  <div class="bar">
    <strong class="day">"The perfect day"</strong>
    <button
      class.primary={not @is_running}
      disabled={not planning.is_perfect}
      on.click={if @is_running { playback.finish() } else { playback.play(:perfect_day) }}
    >
      <Icon name={icons.paw_print}/>
      if @is_running { "Skip to the end" } else { "Run the day" }
    </button>
    <span role="status">
      if @is_running {
        "{@raced} of {session.season.trains} trains raced"
      } else {
        "{planning.races.size} of {session.season.trains} races planned"
      }
    </span>
    <button class="end" disabled={planning.is_perfect} on.click={planning.hint()}>
      <Icon name={icons.lightbulb}/>"Let Fly pick one"
    </button>
  </div>
}
