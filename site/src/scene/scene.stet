// The view from beside the line, which keeps the dog in its middle.
import ../rules/line { farm_mile }
import ../state/playback
import ../state/session
import ../state/watching
import ../words
import ./countryside { Distance, Fields, Lane, Railway, Sky }
import ./dog { Dog }
import ./motion { Pose }
import ./rolling_stock { SteamTrain }
import ./stage { mile_width }

pub view Scene() {
  var strolled_to = F64(watching.choice.mile)

  live goal = F64(if session.game.is_charted() { farm_mile } else { watching.choice.mile })
  live stroll = Pose {
    mile: @strolled_to,
    facing: motion.toward(@strolled_to, @goal),
    gait: if @strolled_to == @goal { :sitting } else { :racing },
  }

  live pose = playback.pose else @stroll
  live x = @pose.mile * mile_width

  // Up trains are drawn first, since the loops that they take are behind the main line.
  live trains = playback.trains.sorted_by(train => train.direction == :down)

  // She runs to each place as it's picked.
  task run_to_goal {
    restart on @goal

    if playback.is_motion_wanted() {
      while (@goal - @strolled_to).abs() > 0.01 {
        _ = await Window.next_frame()
        @strolled_to += (@goal - @strolled_to) * 0.12
      }
    }

    @strolled_to = @goal
  }

  <div id="scene" class="scene light {session.season.name}">
    <svg
      viewBox="-750 0 1500 230"
      preserveAspectRatio="xMidYMax slice"
      role="img"
      aria-label="Fly the collie, beside the line"
    >
      <Sky
        minute={if playback.show is none { F64(watching.choice.begins()) } else { playback.minute }}
      />
      <Distance x={@x}/>
      <g class="ground" transform="translate({-@x} 0)">
        <Fields/>
        <Railway/>
        for i, train in @trains key i {
          if motion.presence(train, playback.minute) > 0.0 {
            <SteamTrain train={train} minute={playback.minute}/>
          }
        }
        <Lane/>
      </g>
      <Dog pose={@pose}/>
    </svg>
    <span class="way">"← up to town"</span>
    <span class="way down">"down to the port →"</span>
    if playback.show is not none {
      <span class="clock">{words.clock(playback.whole_minute)}</span>
    }
  </div>
}
