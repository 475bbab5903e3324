// The controls for the dog's perfect day.
import icons { Icon }
import ../state/planning
import ../state/session

pub view PlanBar() {
  <div class="bar">
    <strong class="day">"The perfect day"</strong>
    <span class="tally">"{planning.races.size} of {session.season.trains} races planned"</span>
    <button class="end" disabled={planning.is_perfect} on.click={planning.hint()}>
      <Icon name={icons.lightbulb}/>"Let Fly pick one"
    </button>
  </div>
}
