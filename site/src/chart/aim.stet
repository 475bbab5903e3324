// What a press is meant for, where several things are within its reach. The browser would give it
// to whichever was drawn last. All distances are in the chart's units.
import ../rules/line { Mile }
import ../rules/outing { Race, races_with }
import ../rules/pencil { Grip }
import ../rules/season { Season }
import ../rules/spot { Spot }
import ../rules/train { Train }
import ./handle { Handle }
import ./labels { Labeled }
import ./paper

// A mile of the finished chart can be clicked from this far away.
pub const mile_reach = 10.0

// A press is right on a line if it's this near the middle of it.
const on_a_line = 1.4

data Point { x: F64, y: F64 }

fn Point.new(season: Season, spot: Spot) -> Point {
  Point { x: paper.x(season, spot.minute), y: paper.y(spot.mile) }
}

fn corner(season: Season, minute: Int, mile: Mile) -> Point {
  Point(season, Spot { minute: F64(minute), mile: F64(mile) })
}

// This is rounded, so that strokes that lie on each other are exactly as near.
fn Point.distance_to_stroke(self, from: Point, to: Point) -> F64 {
  (run, rise) = (to.x - from.x, to.y - from.y)
  (across, down) = (@x - from.x, @y - from.y)
  along = ((across * run + down * rise) / (run * run + rise * rise)).clamp(0.0, 1.0)
  ((across - along * run).hypot(down - along * rise) * 100.0).round() / 100.0
}

fn Point.distance_to_path(self, corners: [Point]) -> F64 {
  List.filled_by(corners.size - 1, i => @distance_to_stroke(corners[i], corners[i + 1])).min()
    else panic("a path has two corners")
}

fn Point.distance_to_line(self, train: Train, season: Season) -> F64 {
  @distance_to_path(paper.corners(train).map(((minute, mile)) => corner(season, minute, mile)))
}

fn Point.distance_to_mile(self, race: Race, season: Season) -> F64 {
  @distance_to_stroke(corner(season, race.starts, race.from), corner(season, race.ends, race.to))
}

// A race, and how far a press is from its train's whole line and from its own mile.
data Candidate { race: Race, to_line: F64, to_mile: F64 }

// The nearest mile of the nearest train. It's none out along a wait, where there's no mile to race.
pub fn nearest_race(spot: Spot, timetable: [Train], season: Season) -> Race? {
  point = Point(season, spot)
  var candidates = List<Candidate>()
  for position, train in timetable {
    to_line = point.distance_to_line(train, season)
    for race in races_with(train, position) {
      candidates.push(Candidate { race, to_line, to_mile: point.distance_to_mile(race, season) })
    }
  }

  nearest = try candidates.min_by(candidate => (candidate.to_line, candidate.to_mile))
  is_along_a_wait = nearest.to_mile > nearest.to_line and nearest.to_mile > mile_reach
  if is_along_a_wait { none } else { nearest.race }
}

// In the margin, a train's departure time and the stroke that leads to it count as well.
fn Point.distance_to_labeled(self, labeled: Labeled, season: Season) -> F64 {
  to_line = @distance_to_line(labeled.train, season)
  if paper.top <= @y <= paper.bottom { return to_line }
  start = corner(season, labeled.train.departure(), labeled.train.start_of(0))
  (x, y) = (paper.x(season, F64(labeled.label_at)), labels.foot(labeled.train.direction))
  to_leader = @distance_to_stroke(start, Point { x, y })
  to_label = @distance_to_stroke(
    Point { x: x - labels.room / 2.0, y },
    Point { x: x + labels.room / 2.0, y },
  )
  min(to_line, min(to_leader, to_label))
}

// The position of the nearest train. Pencil that's right under the press, or just as near, comes
// before the player's ink. Any other tie goes to the train that's on top.
pub fn nearest_train(spot: Spot, trains: [Labeled], season: Season) -> Int? {
  point = Point(season, spot)
  List.filled_by(trains.size, i => i).min_by(i => {
    distance = point.distance_to_labeled(trains[i], season)
    (max(distance, on_a_line), trains[i].medium == :players_ink, distance, -i)
  })
}

// Where this point is, measured outward from the place of a handle.
fn Point.seen_from(self, part: Handle, season: Season) -> Point {
  origin = corner(season, part.minute, part.mile)
  Point { x: (@x - origin.x) * part.facing, y: (@y - origin.y).abs() }
}

fn Point.distance_to_triangle(self) -> F64 {
  half_height = handle.half_base * (handle.tip - @x) / (handle.tip - handle.base)
  if @x >= handle.base and @y <= half_height { return 0.0 }
  @distance_to_path([
    Point { x: handle.base, y: 0.0 },
    Point { x: handle.base, y: handle.half_base },
    Point { x: handle.tip, y: 0.0 },
  ])
}

// The handle of the train at position `held` that gets a press, if any does. Its own train gives
// way to it all over its pad, but another only on its triangle or where that's as near.
pub fn grip_at(spot: Spot, trains: [Labeled], held: Int, season: Season) -> Grip? {
  point = Point(season, spot)
  nearest = try handle.all_on(trains[held].train)
    .min_by(part => point.seen_from(part, season).distance_to_triangle())
  offset = point.seen_from(nearest, season)
  distance = offset.distance_to_triangle()
  is_on_pad = 0.0 <= offset.x <= handle.pad_width and offset.y <= handle.pad_height / 2.0
  for i, labeled in trains {
    if i == held and is_on_pad { continue }
    if max(point.distance_to_labeled(labeled, season), on_a_line) < distance { return none }
  }

  nearest.grip
}
