// Presses the chart where trains crowd together, beside a plain model of which one is nearest. The
// model measures to a row of dots along each line, and shares no geometry with the page.
import random
import test_tabs { BrowserTab, css }
import ./helpers { open_charted, open_saved, press_on, saved_game, tips_at }
import ./rules/game { Game }
import ./rules/outing { Course, Plan, race_on }
import ./rules/puzzle { Puzzle }
import ./rules/season { Season }
import ./rules/train { Train }
import ./words

with test_tabs

type Point = (F64, F64)

// A dot on one train's line. It has no course if the train is waiting there.
data Dot { train: Int, course: Course?, at: Point }

fn place(season: Season, minute: F64, mile: F64) -> Point {
  day = F64(season.closes() - season.opens())
  (20.0 + (minute - F64(season.opens())) * 840.0 / day, 40.0 + mile * 30.0)
}

fn dots_of(trains: [Train], season: Season) -> List<Dot> {
  var dots = List<Dot>()
  for i, train in trains {
    for course in 0..12 {
      race = race_on(course, train, i)
      for step in 0..=60 {
        part = F64(step) / 60.0
        minute = F64(race.starts) + part * F64(race.ends - race.starts)
        mile = F64(race.from) + part * F64(race.to - race.from)
        dots.push(Dot { train: i, course, at: place(season, minute, mile) })
      }

      for step in 1..train.wait_at(race.to) * 8 {
        minute = F64(race.ends) + F64(step) / 8.0
        dots.push(Dot { train: i, course: none, at: place(season, minute, F64(race.to)) })
      }
    }
  }

  dots
}

fn between(a: Point, b: Point) -> F64 { (a.0 - b.0).hypot(a.1 - b.1) }

// A point within reach of two trains, and the dot that's nearest to it. A mouse goes by whole
// pixels, so that dot is clearly nearer than any other train's, and clear of the mileposts.
fn crowded_point(dots: [Dot], reach: F64, edit rng: random.Rng) -> (Point, Dot) {
  loop {
    on = dots[rng.below(dots.size)].at
    at = (on.0 + rng.float() * 6.0 - 3.0, on.1 + rng.float() * 6.0 - 3.0)
    close = dots.filter(dot => between(dot.at, at) < reach).sorted_by(dot => between(dot.at, at))
    nearest = close[0]
    rival = close.first_where(dot => dot.train != nearest.train) else continue
    is_clear = between(rival.at, at) > between(nearest.at, at) + 2.0
    if is_clear and 3.0 < (nearest.at.1 - 40.0) % 30.0 < 27.0 { return (at, nearest) }
  }
}

const puzzles = [
  (Season.harvest, 1),
  (Season.harvest, 6),
  (Season.harvest, 77),
  (Season.summer, 148),
]

test "on a finished chart, the nearest mile is named, and a click changes just its train's race" {
  set_time_limit(120s)
  (season, number) = puzzles[each(0..puzzles.size)]
  timetable = Puzzle(season, number).timetable
  dots = dots_of(timetable, season)
  tab = open_charted(season, number)
  var rng = random.new(number), plan: Plan = Map()
  for _ in 0..12 {
    (at, nearest) = crowded_point(dots, 10.0, edit rng)
    course = nearest.course else panic("waits are at mileposts")
    tab.hover(css("h1"))
    expect tips_at(tab, at)
      == [words.race(race_on(course, timetable[nearest.train], nearest.train))]

    press_on(tab, at)
    if plan.get(nearest.train) == course {
      _ = plan.swap_remove(nearest.train)
    } else {
      plan[nearest.train] = course
    }

    expect saved_game(tab).plan == plan
  }
}

// The real trains, drawn in any order, with some in the player's ink.
fn any_drawing(season: Season, number: Int, edit rng: random.Rng) -> Game {
  var pencil = copy Puzzle(season, number).timetable
  rng.shuffle(edit pencil)
  own_ink = List.filled_by(pencil.size, i => i).filter(_ => rng.below(3) == 0)
  Game { season, number, pencil, own_ink }
}

// Drags from a point, and gives the positions of the trains that it changed. It's then undone.
fn dragged_from(tab: BrowserTab, at: Point) -> List<Int> {
  before = saved_game(tab).pencil
  tab.point_at(css("#chart"), at.0, at.1)
  tab.pointer_down()
  tab.point_at(css("#chart"), at.0 + (if at.0 < 440.0 { 30.0 } else { -30.0 }), at.1)
  tab.pointer_up()
  after = saved_game(tab).pencil
  tab.press("ctrl+z")
  expect after.size == before.size
  List.filled_by(before.size, i => i).filter(i => after[i] != before[i])
}

test "the nearest drawn train lights up, and a drag changes no other" {
  set_time_limit(120s)
  (season, number) = puzzles[each(0..puzzles.size)]
  var rng = random.new(number)
  game = any_drawing(season, number, edit rng)
  dots = dots_of(game.pencil, season)
  tab = open_saved(game)
  for _ in 0..12 {
    (at, nearest) = crowded_point(dots, 7.5, edit rng)
    tab.point_at(css("#chart"), at.0, at.1)
    expect tab.texts(css(".trains:hover .pointed text"))
      == [words.clock(game.pencil[nearest.train].departure())]
    expect dragged_from(tab, at) == [nearest.train].filter(i => not game.own_ink.has(i))
    expect tab.texts(css("#editor h2")) == [words.train(game.pencil[nearest.train])]
    tab.press("escape")
  }
}
