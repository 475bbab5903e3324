// What stands behind the line at each place. Each drawing has the ground at y = 0.
import ../rules/line { Place }

pub view Landmark(place: Place) {
  match place {
    :town => {
      <Terrace x={-400}/>
      <Station/>
    }
    :windmill => <Windmill/>
    :church => <Church/>
    :barkham | :fetcham | :houndsley => <SignalBox/>
    :wood => for i in -6..=6 {
      <Tree x={i * 47} size={1.0 + F64((i + 6) * 7 % 5) * 0.14}/>
    }
    :farm => <Farm/>
    :pond => <Pond/>
    :orchard => for i in -3..=3 { <Tree x={i * 76} size={0.9} has_fruit={true}/> }
    :pasture => for i in -3..=3 {
      <Sheep x={i * 70 + i * i * 13 % 30} y={(i + 3) * 11 % 24}/>
    }
    :castle => <Castle/>
    :port => {
      <Harbour/>
      <Station/>
    }
  }
}

pub view Tree(x: Int, size: F64, has_fruit: Bool = false) {
  <g transform="translate({x} 2) scale({size})">
    <path class="timber" d="M -4 0 l 1 -34 h 6 l 1 34 z"/>
    <path
      class="leaves"
      d="M -18 -24 a 15 15 0 0 1 -5 -28 a 22 22 0 0 1 44 -2 a 15 15 0 0 1 -1 30 z"
    />
    <circle cx="-6" cy="-57" r="12" fill="white" opacity="0.14"/>
    if has_fruit {
      <path class="fruit" d="M -18 -36 h 0 M -6 -58 h 0 M 2 -40 h 0 M 12 -56 h 0 M 21 -35 h 0"/>
    }
  </g>
}

view Cottage(x: Int) {
  <g transform="translate({x} 0)">
    <path class="brick" d="M 52 -60 v -22 h 9 v 22 z"/>
    <path class="whitewash" d="M 0 0 v -48 h 72 v 48 z"/>
    <path class="slate" d="M -5 -48 l 14 -24 h 54 l 14 24 z"/>
    <path class="glass" d="M 9 -38 h 13 v 14 h -13 z M 50 -38 h 13 v 14 h -13 z"/>
    <path class="paint" d="M 29 0 v -28 h 14 v 28 z"/>
  </g>
}

view Terrace(x: Int) {
  for i in 0..3 { <Cottage x={x + i * 82}/> }
}

view Station() {
  <path
    class="brick"
    d="M -110 8 v -64 h 84 v -40 h 52 v 40 h 84 v 64 z M -90 -70 v -22 h 10 v 22 z M 80 -70 v -22 h 10 v 22 z"
  />
  <path
    class="slate"
    d="M -118 -56 l 16 -22 h 76 v 22 z M 118 -56 l -16 -22 h -76 v 22 z M -33 -96 l 33 -24 l 33 24 z"
  />
  <circle class="whitewash" cy="-76" r="12"/>
  <path class="ink" d="M 0 -84 v 8 l 6 3"/>
  for x in [-92, -56, -9, 38, 74] {
    <path class="glass" d="M {x} -4 v -22 a 9 9 0 0 1 18 0 v 22 z"/>
  }
  <path class="whitewash" d="M -128 -50 h 256 v 9 h -256 z"/>
  <path class="stone" d="M -220 24 l 24 -18 h 392 l 24 18 z"/>
}

view Windmill() {
  <path class="mound" d="M -220 0 q 220 -50 440 0 z"/>
  <path class="whitewash" d="M -24 -20 l 9 -62 h 30 l 9 62 z"/>
  <path class="slate" d="M -18 -82 a 18 17 0 0 1 36 0 z M -6 -20 v -17 h 12 v 17 z"/>
  <g transform="translate(0 -86)">
    <g class="sails">
      for turn in 0..4 {
        <path
          transform="rotate({turn * 90 + 30})"
          d="M 0 0 h 54 v 12 h -42 v -12 m 14 0 v 12 m 14 0 v -12"
        />
      }
    </g>
  </g>
}

view Church() {
  <Tree x={130} size={1.1}/>
  <path class="stone" d="M -80 0 v -84 h 42 v 40 h 116 v 44 z"/>
  <path class="slate" d="M -84 -84 l 25 -52 l 25 52 z M -38 -44 v -26 h 106 l 16 26 z"/>
  <path
    class="timber"
    d="M -68 0 v -20 a 9 9 0 0 1 18 0 v 20 z M -64 -56 v -13 a 5 5 0 0 1 10 0 v 13 z"
  />
  for x in [-20, 12, 44] {
    <path class="glass" d="M {x} -12 v -16 l 7 -9 l 7 9 v 16 z"/>
  }
}

view SignalBox() {
  <path class="brick" d="M -40 4 v -54 h 80 v 54 z"/>
  <path
    class="whitewash"
    d="M -42 -50 v -36 h 84 v 36 z M -215 6 v -100 h 5 v 100 z M 210 6 v -100 h 5 v 100 z"
  />
  <path class="slate" d="M -50 -86 l 20 -20 h 60 l 20 20 z"/>
  for x in [-36, -17, 2, 21] { <path class="glass" d="M {x} -80 h 15 v 21 h -15 z"/> }
  <path class="red" d="M -246 -90 h 42 v 9 h -42 z M 204 -90 h 42 v 9 h -42 z"/>
  <path class="whitewash" d="M -239 -90 h 5 v 9 h -5 z M 234 -90 h 5 v 9 h -5 z"/>
  <path class="ink" d="M 96 4 v -66 l 32 66 v -66 z"/>
  <path class="paint" d="M 90 -62 v -28 h 44 v 28 z"/>
}

view Farm() {
  <Tree x={-215} size={1.25}/>
  <g transform="scale(1.3)"><Cottage x={-135}/></g>
  <path class="red" d="M 0 0 v -56 l 18 -28 l 40 -16 l 40 16 l 18 28 v 56 z"/>
  <path
    class="trim"
    d="M -4 -52 l 21 -33 l 41 -17 l 41 17 l 21 33 M 34 0 v -44 h 48 v 44 l -48 -44 m 48 0 l -48 44 M 50 -60 v -16 h 16 v 16 z"
  />
  <path
    class="hay"
    d="M 140 2 q 0 -46 28 -50 q 28 4 28 50 z M 202 2 q 0 -32 20 -36 q 20 4 20 36 z"
  />
  <Sheep x={-40} y={10}/>
}

view Pond() {
  <Tree x={-200} size={1.4}/>
  <Tree x={215} size={1.0}/>
  <ellipse class="water" cy="11" rx="185" ry="14"/>
  <path
    class="reeds"
    d="M 150 12 l -5 -36 M 158 12 v -44 M 166 12 l 7 -34 M -150 12 l -5 -30 M -142 12 l 3 -38"
  />
  for i in 0..4 {
    <g transform="translate({50 - i * 42} 12) scale({if i == 0 { 1.4 } else { 0.8 }})">
      <path class="hay" d="M 12 -21 l 9 3 l -9 3 z"/>
      <path
        class="whitewash"
        d="M -17 -13 l 19 1 a 7 7 0 1 1 9 0 q 5 12 -8 12 h -8 q -9 0 -12 -13 z"
      />
    </g>
  }
}

view Sheep(x: Int, y: Int) {
  <g transform="translate({x} {y}) scale({if x % 3 == 0 { -1 } else { 1 }} 1)">
    <path class="ink" d="M -9 0 v -9 M 8 0 v -9"/>
    <path
      fill="white"
      d="M -12 -7 a 8 8 0 0 1 -1 -15 a 8 7 0 0 1 12 -3 a 8 7 0 0 1 12 3 a 8 8 0 0 1 0 15 z"
    />
    <ellipse cx="18" cy="-17" rx="6" ry="4.5" fill="#35312e"/>
  </g>
}

view Castle() {
  <path
    class="stone"
    d="M -84 -10 v -88 h 10 v 8 h 8 v -8 h 10 v 8 h 8 v -8 h 10 v 34 h 50 l 10 12 l 14 -3 l 8 8 v -34 h 10 v 8 h 8 v -8 l 18 16 v 55 z"
  />
  <path
    class="slate"
    d="M -16 -20 v -20 a 12 12 0 0 1 24 0 v 20 z M -64 -60 v -16 h 6 v 16 z M 58 -42 v -16 h 6 v 16 z"
  />
  <path class="ink" d="M -61 -98 v -30"/>
  <path class="red" d="M -60 -128 l 26 7 l -26 7 z"/>
  <path class="mound" d="M -250 0 q 250 -54 500 0 z"/>
}

view Harbour() {
  <path class="water" d="M 0 -44 H 760 V 84 H 460 Q 380 10 240 4 H 0 z"/>
  <path class="stone" d="M 165 6 l 14 -22 h 58 l 18 22 z"/>
  <path
    class="whitewash"
    d="M 192 -16 l 6 -84 h 20 l 6 84 z M 428 -22 v -52 l 32 52 z M 423 -22 v -42 l -22 42 z"
  />
  <path class="hay" d="M 200 -100 v -14 h 16 v 14 z"/>
  <path
    class="red"
    d="M 193 -32 l 1 -16 h 28 l 1 16 z M 195.5 -66 l 1 -16 h 23 l 1 16 z M 195 -114 l 13 -12 l 13 12 z M 394 -18 h 72 l -12 13 h -50 z"
  />
}
