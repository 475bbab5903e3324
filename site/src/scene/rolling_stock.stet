// The trains. Each vehicle is drawn facing right, with the rail at y = 0.
import ../rules/line { stretch_count, stretch_miles }
import ../rules/train { Direction, Kind, Train }
import ./motion
import ./stage { loop_end, loop_level, loop_rail, main_rail, mile_width }

const vehicle_length = 92.0

pub view SteamTrain(train: Train, minute: F64) {
  live middle = motion.train_mile(train, minute) * mile_width
  live forward = if train.direction == :down { 1.0 } else { -1.0 }

  <g
    class="steam-train {train.kind.name}"
    class.moving={motion.is_moving(train, minute)}
    opacity={motion.presence(train, minute)}
  >
    for i in 0..4 {
      x = @middle + @forward * (1.5 - F64(i)) * vehicle_length
      <g transform="translate({x} {rail_at(x, train.direction)}) scale({@forward} 1)">
        <path class="iron" d="M -47 -16 h 92 v 5 h -92 z"/>
        if i == 0 {
          <Engine/>
        } else if train.kind == :goods {
          <Wagon position={i}/>
        } else {
          <Coach kind={train.kind}/>
        }
      </g>
    }
  </g>
}

// At a siding, an up train takes the loop and a down train keeps to the main line.
fn rail_at(x: F64, direction: Direction) -> F64 {
  if direction == :down { return main_rail }
  spacing = F64(stretch_miles) * mile_width
  siding = (x / spacing).round().clamp(1.0, F64(stretch_count - 1)) * spacing
  turned = ((loop_end - (x - siding).abs()) / (loop_end - loop_level)).clamp(0.0, 1.0)
  main_rail + (loop_rail - main_rail) * turned
}

view Engine() {
  <g transform="translate(30 -62)">
    for i in 0..5 {
      <circle class="steam" r="7" style.animation-delay="{i * -180}ms"/>
    }
  </g>
  <path
    class="iron"
    d="M 22 -16 v -27 h 4 l -2 -16 h 13 l -2 16 q 7 0 7 13 q 0 14 -6 14 z M -45 -60 h 36 v 5 h -36 z"
  />
  <path class="brass" d="M 0 -42 v -5 a 6 6 0 0 1 12 0 v 5 z"/>
  <path class="livery" d="M -42 -16 v -39 h 29 v 12 h 36 v 27 z"/>
  <path class="window" d="M -35 -50 h 15 v 13 h -15 z"/>
  <path class="brass" d="M -6 -43 h 2 v 27 h -2 z M 15 -43 h 2 v 27 h -2 z"/>
  <path fill="#c23b2f" d="M -43 -19 h 88 v 4 h -88 z"/>
  for x in [-26, -2] { <Wheel x={x} radius={11}/> }
  for x in [20, 34] { <Wheel x={x} radius={6}/> }
}

view Coach(kind: Kind) {
  <rect class="livery" x="-43" y="-49" width="86" height="34" rx="2"/>
  if kind == :express { <path class="brass" d="M -43 -25 h 86 v 3 h -86 z"/> }
  <path fill="#e4dfd3" d="M -45 -48 q 0 -7 10 -7 h 70 q 10 0 10 7 z"/>
  for x in [-36, -16, 4, 24] {
    <rect class="window" x={x} y="-43" width="12" height="13" rx="2"/>
  }
  for x in [-28, 28] { <Wheel x={x} radius={7}/> }
}

// A goods train has coal, then hay, and then the guard's van.
view Wagon(position: Int) {
  match position {
    1 => <path class="iron" d="M -40 -35 l 12 -10 l 12 3 l 14 -8 l 16 7 l 12 -2 l 14 10 z"/>
    2 => <rect class="brass" x="-38" y="-54" width="76" height="24" rx="10"/>
    else => {
      <path class="livery" d="M -28 -35 v -19 h 56 v 19 z"/>
      <path class="iron" d="M -42 -58 h 84 v 4 h -84 z"/>
      <path class="window" d="M -7 -50 h 14 v 10 h -14 z"/>
    }
  }
  <path class="livery" d="M -42 -15 v -21 h 84 v 21 z"/>
  <path
    d="M -42 -29 h 84 M -42 -22 h 84 M -14 -36 v 21 M 14 -36 v 21"
    stroke="black"
    opacity="0.25"
  />
  for x in [-26, 26] { <Wheel x={x} radius={7}/> }
}

view Wheel(x: Int, radius: Int) {
  <g transform="translate({x} {-radius})">
    <g class="wheel">
      <circle class="iron" r={radius}/>
      <path d="M {-radius} 0 H {radius} M 0 {-radius} V {radius}"/>
    </g>
  </g>
}
