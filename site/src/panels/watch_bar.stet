// The controls that send the dog out for the day.
import icons { Icon }
import ../rules/line { Place, place_at }
import ../rules/sighting { Watch }
import ../state/playback
import ../state/session
import ../state/watching
import ../words
import ./signal_box { SignalmanSwitch, WhereNext }

pub view WatchBar() {
  live choice = watching.choice
  live is_repeat = session.game.has_watched(@choice)
  live playing = session.notebook.first_where(entry => playback.is_playing(entry.watch))

  <form class="bar" on.submit={if @playing is none { watching.start() } else { playback.stop() }}>
    <strong class="day">"Day {@playing?.day else (session.game.days.size + 1)}"</strong>
    <label>
      "Wait at"
      <select
        value={place_at(@choice.mile)}
        on.change={watching.pick(Watch { ..@choice, mile: Int(value) })}
      >
        for place in Place.all { <option value={place.name}>{place.title}</option> }
      </select>
    </label>
    <label>
      "during"
      <select value={@choice.hour} on.change={watching.pick(Watch { ..@choice, hour: value })}>
        for hour in session.season.first_hour..session.season.end_hour {
          <option value={hour}>{words.hours(Watch { ..@choice, hour })}</option>
        }
      </select>
    </label>
    <button class.primary={not @is_repeat}>
      <Icon name={icons.binoculars}/>
      if @playing is not none {
        "Skip to the end"
      } else if @is_repeat {
        "Replay for free"
      } else {
        "Watch the line"
      }
    </button>
    <WhereNext/>
    <SignalmanSwitch/>
    <button
      type="button"
      data-tip="He inks in the trains that are right. It takes a day, unless you have them all."
      disabled={@playing is not none or not session.game.has_something_new()}
      on.click={session.ask_stationmaster()}
    >
      <Icon name={icons.stamp}/>"Show the stationmaster"
    </button>
  </form>
}
