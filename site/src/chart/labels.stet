// Where the trains' departure times are written, so that neighbors don't run together.
import ../rules/ink { Drawn, Medium }
import ../rules/season { Season }
import ../rules/train { Direction, Train }
import ./paper

// A time is about 28 wide in most fonts, and 35 in the widest.
pub const room = 36.0

// How far down the chart a time's stroke ends, just short of the time itself.
pub fn foot(direction: Direction) -> F64 {
  if direction == :down { paper.top - 7.0 } else { paper.bottom + 7.0 }
}

// A train's line on the chart, and the minute on which its departure time is centered.
pub data Labeled { train: Train, medium: Medium, label_at: Int }

// Each train keeps its position. Two that set out together have their times in that order.
pub fn label(chart: [Drawn], season: Season) -> List<Labeled> {
  minutes = place(chart.map(drawn => drawn.train), season)
  List.filled_by(chart.size, i => Labeled {
    train: chart[i].train,
    medium: chart[i].medium,
    label_at: minutes[i],
  })
}

// The minute on which each train's time is centered. Down trains have theirs above the chart and up
// trains below it, so each way is a row of its own.
fn place(trains: [Train], season: Season) -> List<Int> {
  gap = (room / paper.minute_width(season)).ceil().to_int_clamped(1, 60)
  var minutes = trains.map(train => train.departure())
  for direction in Direction.all {
    row = List
      .filled_by(trains.size, i => i)
      .filter(i => trains[i].direction == direction)
      .sorted_by(i => trains[i].departure())
    for at, minute in spread(row.map(i => trains[i].departure()), gap, season) {
      minutes[row[at]] = minute
    }
  }

  minutes
}

// Times that stand side by side, one gap apart, from the minute `first`.
data Huddle { first: Int, departures: List<Int> }

// A huddle is centered on its departures, as far as the paper's edges allow.
fn Huddle.new(departures: List<Int>, gap: Int, season: Season) -> Huddle {
  width = (departures.size - 1) * gap
  centered = departures.sum() / departures.size - width / 2
  Huddle { first: max(season.opens(), min(centered, season.closes() - width)), departures }
}

// Takes the departures in order. Each joins the huddle before it if they would touch, and that may
// in turn grow into the one before.
fn spread(departures: [Int], gap: Int, season: Season) -> List<Int> {
  var huddles = List<Huddle>()
  for departure in departures {
    var next = Huddle([departure], gap, season)
    while huddles.last() is some(last) and last.first + last.departures.size * gap > next.first {
      next = Huddle(last.departures + next.departures, gap, season)
      _ = huddles.pop()
    }

    huddles.push(next)
  }

  huddles.flat_map(huddle => List.filled_by(huddle.departures.size, i => huddle.first + i * gap))
}
