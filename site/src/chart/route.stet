// The chart on which the dog's day is planned.
import ../rules/ink
import ../rules/line
import ../rules/outing { Race, Trot }
import ../state/planning
import ../state/session
import ../words
import ./aim
import ./labels
import ./paper
import ./pointer
import ./trains { TrainLine }

live season = session.season

// The race that a click would pick.
live pointed = aim.nearest_race(try pointer.spot, session.puzzle.timetable, @season)

fn path_of(race: Race) -> Text {
  "M {paper.point(@season, race.starts, race.from)} L {paper.point(@season, race.ends, race.to)}"
}

pub view Route() {
  live lines = labels.label(ink.chart_of([], session.puzzle.timetable), @season)

  for i, race in planning.races {
    <rect
      class="used"
      class.wrong={outing.is_repeat(planning.races, i)}
      x={paper.left}
      y={paper.y(F64(race.course))}
      width={paper.right - paper.left}
      height={paper.row_height}
    />
  }
  for i, labeled in @lines key i { <TrainLine season={@season} line={labeled}/> }
  <Courses/>
  if not planning.races.is_empty() {
    for i, trot in planning.trots key i { <TrotLine trot={trot}/> }
  }
  for race in planning.races {
    <path
      class="trot"
      d="M {paper.point(@season, race.ends, race.to)} L {paper.point(@season, race.rest().minute, race.to)}"
    />
    <path class="race" d={path_of(race)}/>
  }
  for minute in [@season.opens(), @season.closes()] {
    <path
      class="kennel"
      transform="translate({paper.point(@season, minute, line.farm_mile)})"
      d="M -9 8 v -11 h -3 l 12 -10 l 12 10 h -3 v 11 h -5 v -6 a 4 4 0 0 0 -8 0 v 6 z"
    />
  }
}

// The browser says whether a click is within reach of some mile, since it makes room for a finger.
// A press that slides off its mile picks nothing. The race card offers the same choice to a
// keyboard or a screen reader.
view Courses() {
  var pressed: Race? = none
  live races = outing.every_race(session.puzzle.timetable)

  <g
    class="courses"
    role="presentation"
    stroke-width={2.0 * aim.mile_reach}
    on.pointerdown={@pressed = @pointed}
    on.click={
      if @pointed is some(race) and @pressed == race { planning.toggle(race.train, race.course) }
    }
  >
    for i, race in @races key i { <path class="reach" d={path_of(race)}/> }
    for i, race in @races key i {
      <path
        class="course"
        class.pointed={@pointed == race}
        d={path_of(race)}
        data-tip={words.race(race)}
      />
    }
  </g>
}

// She's drawn at her true pace, so a trot that's late overshoots its race by just that much.
view TrotLine(trot: Trot) {
  live start = paper.point(@season, trot.from.minute, trot.from.mile)
  live end = paper.point(@season, trot.arrives(), trot.to)

  <path
    class="trot"
    class.wrong={trot.is_late()}
    d="M {@start} L {@end} L {paper.point(@season, trot.due, trot.to)}"
  />
}
