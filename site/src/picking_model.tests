// Presses the chart where trains crowd together, beside a plain model of which one is nearest. The
// model measures to a row of dots along each line, and shares no geometry with the page.
import random
import test_tabs { BrowserTab, css }
import ./helpers {
  Point, charted, click_at, drag, open_saved, point_at, saved_game, selected, tips_at,
}
import ./rules/game { Game }
import ./rules/outing { Course, Plan, race_on }
import ./rules/pencil { passing }
import ./rules/puzzle { Puzzle }
import ./rules/season { Season }
import ./rules/train { Direction, Kind, Train, nonstop }
import ./words

with test_tabs

// A dot on one train's line. It has no course if the train is waiting there.
data Dot { train: Int, course: Course?, at: Point }

fn place(season: Season, minute: F64, mile: F64) -> Point {
  day = F64(season.closes() - season.opens())
  (20.0 + (minute - F64(season.opens())) * 840.0 / day, 40.0 + mile * 30.0)
}

fn dots_of(trains: [Train], season: Season) -> List<Dot> {
  var dots = List<Dot>()
  for i, train in trains {
    for course in 0..12 {
      race = race_on(course, train, i)
      for step in 0..=60 {
        part = F64(step) / 60.0
        minute = F64(race.starts) + part * F64(race.ends - race.starts)
        mile = F64(race.from) + part * F64(race.to - race.from)
        dots.push(Dot { train: i, course, at: place(season, minute, mile) })
      }

      for step in 1..train.wait_at(race.to) * 8 {
        minute = F64(race.ends) + F64(step) / 8.0
        dots.push(Dot { train: i, course: none, at: place(season, minute, F64(race.to)) })
      }
    }
  }

  dots
}

fn between(a: Point, b: Point) -> F64 { (a.0 - b.0).hypot(a.1 - b.1) }

// A point within reach of two trains, and the dot that's nearest to it. A mouse goes by whole
// pixels, so that dot is clearly nearer than any other train's, and clear of the mileposts.
fn crowded_point(dots: [Dot], reach: F64, edit rng: random.Rng) -> (Point, Dot) {
  loop {
    on = dots[rng.below(dots.size)].at
    at = (on.0 + rng.float() * 6.0 - 3.0, on.1 + rng.float() * 6.0 - 3.0)
    close = dots.filter(dot => between(dot.at, at) < reach).sorted_by(dot => between(dot.at, at))
    nearest = close[0]
    rival = close.first_where(dot => dot.train != nearest.train) else continue
    is_clear = between(rival.at, at) > between(nearest.at, at) + 2.0
    if is_clear and 3.0 < (nearest.at.1 - 40.0) % 30.0 < 27.0 { return (at, nearest) }
  }
}

const puzzles = [
  (Season.harvest, 1),
  (Season.harvest, 6),
  (Season.harvest, 77),
  (Season.summer, 148),
]

test "on a finished chart, the nearest mile is named, and a click changes just its train's race" {
  set_time_limit(120s)
  (season, number) = puzzles[each(0..puzzles.size)]
  timetable = Puzzle(season, number).timetable
  dots = dots_of(timetable, season)
  tab = open_saved(charted(season, number))
  var rng = random.new(number), plan: Plan = Map()
  for _ in 0..12 {
    (at, nearest) = crowded_point(dots, 10.0, edit rng)
    course = nearest.course else panic("waits are at mileposts")
    tab.hover(css("h1"))
    expect tips_at(tab, at)
      == [words.race(race_on(course, timetable[nearest.train], nearest.train))]

    click_at(tab, at)
    if plan.get(nearest.train) == course {
      _ = plan.swap_remove(nearest.train)
    } else {
      plan[nearest.train] = course
    }

    expect saved_game(tab).plan == plan
  }
}

// The real trains, drawn in any order, with some in the player's ink.
fn any_drawing(season: Season, number: Int, edit rng: random.Rng) -> Game {
  var guessed = copy Puzzle(season, number).timetable
  rng.shuffle(edit guessed)
  players_ink = List.filled_by(guessed.size, i => i).filter(_ => rng.below(3) == 0)
  Game { season, number, guessed, players_ink }
}

// Drags across from a point, and gives the trains as they then are. The drag is then undone.
fn dragged(tab: BrowserTab, at: Point, across: F64) -> List<Train> {
  drag(tab, at, (at.0 + across, at.1))
  after = saved_game(tab).guessed
  tab.press("ctrl+z")
  after
}

test "the nearest drawn train lights up, and a drag changes no other" {
  set_time_limit(120s)
  (season, number) = puzzles[each(0..puzzles.size)]
  var rng = random.new(number)
  game = any_drawing(season, number, edit rng)
  dots = dots_of(game.guessed, season)
  tab = open_saved(game)
  for _ in 0..12 {
    (at, nearest) = crowded_point(dots, 7.5, edit rng)
    point_at(tab, at)
    expect tab.texts(css(".trains:hover .pointed text"))
      == [words.clock(game.guessed[nearest.train].departure())]
    after = dragged(tab, at, if at.0 < 440.0 { 30.0 } else { -30.0 })
    expect List.filled_by(after.size, i => i).filter(i => after[i] != game.guessed[i])
      == [nearest.train].filter(i => not game.players_ink.has(i))
    expect selected(tab) == words.train(game.guessed[nearest.train])
    tab.press("escape")
  }
}

// How far a point is from a handle's triangle, given its place from the handle's siding. That's 0
// inside it, and otherwise the distance to the nearest of some dots round its edge.
fn from_the_triangle(out: F64, down: F64) -> F64 {
  if out >= 9.0 and down.abs() <= (20.0 - out) * 7.0 / 11.0 { return 0.0 }
  List
      .filled_by(21, i => F64(i) / 20.0)
      .flat_map(part => [(9.0, part * 7.0), (9.0 + part * 11.0, 7.0 - part * 7.0)])
      .map(dot => between(dot, (out, down.abs())))
      .min()
    else panic("there are dots")
}

test "a handle gets a drag on its triangle, and beside it unless another train is nearer" {
  set_time_limit(120s)
  (minutes, is_in_players_ink) = each((-12, true), (9, false), (-3, false), (4, true))
  side = if minutes < 0 { -1 } else { 1 }
  var rng = random.new(minutes)
  held = nonstop(Kind.all[rng.below(3)], Direction.all[rng.below(2)], 660)
  mile = 3 + 3 * rng.below(3)
  siding = place(:harvest, F64(held.reaches(mile)), F64(mile))

  // The neighbor runs through the pad, that many minutes from the held train.
  neighbor = passing(held.kind, held.direction, mile, held.reaches(mile) + minutes, :harvest)
  game = Game {
    season: :harvest,
    number: 1,
    guessed: [neighbor, held],
    players_ink: [0].filter(_ => is_in_players_ink),
  }

  dots = dots_of(game.guessed, :harvest)
  tab = open_saved(game)
  var presses = 0
  while presses < 16 {
    (out, down) = (1.0 + rng.float() * 26.0, rng.float() * 28.0 - 14.0)
    at = (siding.0 + F64(side) * out, siding.1 + down)
    [to_neighbor, to_held] = [0, 1].map(train => {
      dots.filter(dot => dot.train == train).map(dot => between(dot.at, at)).min()
        else panic("it has dots")
    }) else panic("there are two")

    to_triangle = from_the_triangle(out, down)
    is_close = (to_triangle - to_neighbor).abs() < 2.0 or (to_held - to_neighbor).abs() < 2.0
    if to_triangle > 0.0 and (to_triangle < 2.0 or is_close) { continue }
    presses += 1
    tab.click(css(".train text", text: "11:00"))
    after = dragged(tab, at, 30.0 * F64(side))
    if to_triangle <= to_neighbor {
      expect after[0] == neighbor and after[1].wait_at(mile) > 0
    } else if to_neighbor < to_held {
      expect after[1] == held and (after[0] == neighbor) == is_in_players_ink
    } else {
      expect after[0] == neighbor and after[1].wait_at(mile) == 0
    }
  }
}
