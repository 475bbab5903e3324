// Fly, a border collie. She's drawn facing right, with the ground at y = 0.
import ./motion { Pose }
import ./stage

pub view Dog(pose: Pose) {
  <g class="dog {pose.gait.name}" transform="translate(0 {stage.lane})">
    <g transform="scale({if pose.facing == :down { 1.15 } else { -1.15 }} 1.15)">
      <ellipse rx="25" ry="3" opacity="0.18"/>
      <g class="body">
        match pose.gait {
          :sitting | :barking => <Sitting/>
          :trotting | :racing => <Running/>
        }
      </g>
    </g>
    if pose.gait == :barking {
      <path
        class="white"
        d="M -92 -34 h 46 q 7 0 7 7 l 8 3 l -8 4 q 0 7 -7 7 h -46 q -7 0 -7 -7 v -7 q 0 -7 7 -7 z"
      />
      <text x="-69" y="-19">"Woof!"</text>
    }
  </g>
}

view Sitting() {
  <g transform="translate(-16 -6)"><Tail/></g>
  <path d="M -19 0 q -5 -17 9 -25 l 9 -12 l 14 4 l -2 33 z"/>
  <path
    class="white"
    d="M -2 -35 l 15 1 q 5 10 0 19 v 11 q 6 0 5 4 h -11 l -1 -17 q -2 -10 -11 -14 z M -9 0 q 0 -5 6 -5 q 7 0 7 5 z"
  />
  <g transform="translate(7 -41)"><Head/></g>
}

view Running() {
  <g transform="translate(-19 -24)"><Tail/></g>
  for i, x in [-15, -12, 9, 12] key i {
    <g transform="translate({x} -19)">
      <g class="leg" class.offbeat={i % 2 == 1} class.front={i > 1}>
        <path d="M -4.5 -2 h 9 l -2 14 h -5 z"/>
        <path class="white" d="M -2.5 11 h 5 v 4 q 4 1 3 4 h -8 z"/>
      </g>
    </g>
  }
  <path d="M -22 -22 q 0 -9 10 -8 h 20 l 8 -7 l 8 9 q -2 16 -16 15 l -20 -3 q -10 2 -10 -6 z"/>
  <path class="white" d="M 8 -30 l 5 -4 l 11 6 q -2 14 -13 15 q 3 -9 -3 -17 z"/>
  <g transform="translate(22 -36)"><Head/></g>
}

view Tail() {
  <g class="tail">
    <path d="M 2 4 q -18 2 -22 -16 q 9 8 22 8 z"/>
    <path class="white" d="M -15 -2 q -5 -5 -6 -13 q 4 5 9 7 z"/>
  </g>
}

view Head() {
  <path d="M -7 7 l 13 3" stroke="#cf3b30" stroke-width="3"/>
  <path d="M -8 -3 l -3 -13 l 10 7 l 3 -7 l 4 10 z"/>
  <ellipse rx="10" ry="8.5"/>
  <path d="M 10 5 q 0 8 3 7 q 3 -1 1 -8 z" fill="#ee8793"/>
  <path class="white" d="M 4 -8 q 5 1 7 6 l 7 2 q 1 5 -5 6 l -10 1 q -1 -4 4 -7 z"/>
  <circle cx="18" cy="0.8" r="2.2"/>
  <circle class="white" cx="2.6" cy="-2.4" r="2.1"/>
  <circle cx="3.2" cy="-2.4" r="1.2"/>
}
