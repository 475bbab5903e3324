// The selected train's card, with buttons that move each of its times by a minute, unless it's
// in the player's ink.
import icons { Icon }
import ../rules/ink { Medium }
import ../rules/line { last_mile, stretch_count }
import ../rules/pencil { Grip }
import ../rules/train { Train }
import ../state/asking
import ../state/drawing
import ../words

pub view Editor(train: Train, medium: Medium) {
  live is_in_pencil = medium == :pencil

  <section id="editor" class="panel {train.kind.name}" tabindex="-1">
    <header>
      <h2 class="kind">{words.train(train)}</h2>
      if @is_in_pencil {
        <button
          class="ghost icon small"
          aria-label="Turn round"
          data-tip="Turn round"
          on.click={drawing.turn_round()}
        >
          <Icon name={icons.arrow_up_down}/>
        </button>
        <button
          class="ghost icon small"
          aria-label="Rub out"
          data-tip="Rub out"
          on.click={drawing.rub_out()}
        >
          <Icon name={icons.eraser}/>
        </button>
      }
    </header>
    <div class="times">
      if asking.standing_of(train) is some(standing) {
        <b class="standing {standing.name}" role="status">{standing.title}</b>
      }
      <small class="arrives">"arrives"</small>
      <small class="leaves">"leaves"</small>
      origin = words.place(train.start_of(0))
      <span class="place">{origin}</span>
      <Stepper
        class="leaves"
        label="Leave {origin}"
        minute={train.departure()}
        grip={:whole}
        is_fixed={not @is_in_pencil}
      />
      for leg in 1..stretch_count {
        mile = train.start_of(leg)
        siding = words.place(mile)
        <span class="place" class.kind={train.wait_at(mile) > 0}>
          {siding.replace(" Siding", "")}
        </span>
        <Stepper
          class="arrives"
          label="Reach {siding}"
          minute={train.reaches(mile)}
          grip={:arrival(leg)}
          is_fixed={not @is_in_pencil}
        />
        <Stepper
          class="leaves"
          label="Leave {siding}"
          minute={train.leaves(mile)}
          grip={:departure(leg)}
          is_fixed={not @is_in_pencil}
        />
      }
      terminus = words.place(train.direction.along(last_mile))
      <span class="place">{terminus}</span>
      <Stepper
        class="arrives"
        label="Reach {terminus}"
        minute={train.arrival()}
        grip={:whole}
        is_fixed={not @is_in_pencil}
      />
    </div>

    // This is one button for both jobs, so that it keeps the focus.
    <button on.click={drawing.set_medium(if @is_in_pencil { :players_ink } else { :pencil })}>
      <Icon name={if @is_in_pencil { icons.pen_tool } else { icons.pencil }}/>
      if @is_in_pencil { "Ink it" } else { "Back to pencil" }
    </button>
  </section>
}

view Stepper(label: Str, minute: Int, grip: Grip, is_fixed: Bool, ...span) {
  <span class="stepper" class.fixed={is_fixed} ...>
    if not is_fixed {
      <button class="plain" aria-label="{label} earlier" on.click={drawing.shift(grip, -1)}>
        <Icon name={icons.chevron_left}/>
      </button>
    }
    <time>{words.clock(minute)}</time>
    if not is_fixed {
      <button class="plain" aria-label="{label} later" on.click={drawing.shift(grip, 1)}>
        <Icon name={icons.chevron_right}/>
      </button>
    }
  </span>
}
