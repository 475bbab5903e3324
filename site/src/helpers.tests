// What the page tests share. A test plays Spring No. 6 unless it names another puzzle.
import json
import test_tabs { BrowserTab, css, open_blank_tab, open_tab, wait }
import ./rules/game { Day, Game }
import ./rules/puzzle { Number, Puzzle }
import ./rules/season { Season }
import ./rules/sighting { Watch }
import ./rules/train { Train, nonstop }
import ./words

// These are Spring No. 6's trains, with their times at each siding.
//
//                  town    Barkham       Fetcham   Houndsley     port
//   down local     10:10   10:25         10:40     10:55         11:10
//   up express     11:35   11:13–11:26   11:04     10:42–10:55   10:33
//   down goods     11:05   11:26         11:47     12:08         12:29
//   down express   12:21   12:30         12:39     12:48         12:57
pub const down_local = nonstop(:local, :down, 610)
pub const up_express = Train { kind: :express, direction: :up, starts: [633, 655, 664, 686] }
pub const down_goods = nonstop(:goods, :down, 665)
pub const down_express = nonstop(:express, :down, 741)

// This one doesn't run.
pub const phantom = nonstop(:local, :up, 600)

// A game in which every train has been found.
pub fn charted(season: Season, number: Number) -> Game {
  Game { season, number, stationmasters_ink: Puzzle(season, number).timetable }
}

// The signalman is on, and Fly has watched Home Farm from 10:00 to 13:00. The three trains that
// this makes certain are drawn, and so is the up express, which may set out at any time from 10:32
// to 10:46.
pub fn with_the_express_at(departure: Int) -> Game {
  Game {
    days: [10, 11, 12].map(hour => Day.watched(Watch { mile: 5, hour })),
    guessed: [
      down_local,
      down_goods,
      down_express,
      Train { ..up_express, starts: [departure, 655, 664, 686] },
    ],
    signalman: :on,
  }
}

// Opening the page

pub fn open_text(saved: Str) -> BrowserTab {
  tab = open_tab("/")
  tab.store(:local, "game", saved)
  tab.reload()
  tab
}

pub fn open_saved(game: Game) -> BrowserTab { open_text(json.encode(game)) }

pub fn open_on_a_phone(game: Game, size: (Int, Int) = (390, 800)) -> BrowserTab {
  tab = open_blank_tab()
  tab.add_touch_screen()
  tab.resize(size.0, size.1)
  save_from_elsewhere(tab, game)
  tab.visit("/")
  tab
}

// Another tab saves this game. A tab that's frozen, or is just being clicked, doesn't hear of it.
pub fn save_from_elsewhere(tab: BrowserTab, game: Game, is_heard: Bool = true) {
  tab.store(:local, "game", json.encode(game), is_heard: is_heard)
}

// Pointing at the chart

// A point of the chart, in the units of its viewBox.
pub type Point = (F64, F64)

// The tests have figures of their own for the chart, so that they check those in chart/paper.stet.
// These are its first hour and the width of a minute.
table scale(season: Season) -> (Int, F64) {
  :spring  => (10, 3.5)
  :summer  => (9, 7.0 / 3.0)
  :harvest => (8, 1.75)
}

// Where a time, such as "10:42" or "10:42:30", and a milepost are on the chart. The line opens at
// x = 20. The town is at y = 40, and a mile is 30.
pub fn at(time: Str, mile: F64, season: Season = :spring) -> Point {
  (first_hour, minute_width) = scale(season)
  parts = time.split(':').list().map(part => part.to_int() else panic("{time} isn't a time"))
  seconds = (parts[0] - first_hour) * 3600 + parts[1] * 60 + (parts.get(2) else 0)
  (20.0 + F64(seconds) / 60.0 * minute_width, 40.0 + mile * 30.0)
}

pub fn point_at(tab: BrowserTab, point: Point) { tab.point_at(css("#chart"), point.0, point.1) }

pub fn press_at(tab: BrowserTab, point: Point) {
  point_at(tab, point)
  tab.pointer_down()
}

pub fn click_at(tab: BrowserTab, point: Point) {
  press_at(tab, point)
  tab.pointer_up()
}

pub fn drag(tab: BrowserTab, from: Point, to: Point) {
  press_at(tab, from)
  point_at(tab, to)
  tab.pointer_up()
}

pub fn finger_at(tab: BrowserTab, point: Point, finger: Int = 1) {
  tab.finger_down(css("#chart"), point.0, point.1, finger: finger)
}

pub fn slide_to(tab: BrowserTab, point: Point, finger: Int = 1) {
  tab.finger_move(css("#chart"), point.0, point.1, finger: finger)
}

pub fn tap_at(tab: BrowserTab, point: Point) {
  finger_at(tab, point)
  tab.finger_up()
}

pub fn swipe(tab: BrowserTab, from: Point, to: Point) {
  finger_at(tab, from)
  slide_to(tab, to)
  tab.finger_up()
}

// Playing

pub fn start(tab: BrowserTab, season: Str, number: Str) {
  tab.click("New timetable")
  tab.click(css(".season-{season}"))
  tab.type(css("dialog input"), number)
  tab.click("Start")
}

pub fn watch(tab: BrowserTab, place: Str, hour: Int) {
  tab.type("Wait at", place)
  tab.type("during", "{hour}:00–{hour + 1}:00")
  tab.click("Watch the line")
  tab.click("Skip to the end")
}

pub fn draw_every_train(tab: BrowserTab) {
  watch(tab, "Houndsley Siding", 10)
  watch(tab, "Home Farm", 11)
  watch(tab, "Market Wagging", 12)
  for (time, mile) in [("10:42", 9.0), ("10:55", 9.0), ("11:40", 5.0), ("12:21", 0.0)] {
    click_at(tab, at(time, mile))
  }

  tab.click("Hold the up express until 11:26")
}

// This ends with the stationmaster's verdict open.
pub fn chart_every_train(tab: BrowserTab) {
  draw_every_train(tab)
  tab.click("Show the stationmaster")
}

// Reading the page back

pub fn saved_text(tab: BrowserTab) -> Text {
  tab.stored(:local, "game") else panic("nothing is saved")
}

pub fn saved_game(tab: BrowserTab) -> Game { json.decode<Game>(saved_text(tab)) }

pub fn advice(tab: BrowserTab) -> Text { tab.texts(css(".coach")).join("") }

// The place and the hour that are picked, as in "farm 11".
pub fn next_watch(tab: BrowserTab) -> Text { "{tab.value("Wait at")} {tab.value("during")}" }

// The name of the train whose panel is open.
pub fn selected(tab: BrowserTab) -> Text? { tab.texts(css("#editor h2")).first() }

// The selected train's times, as its panel gives them.
pub fn times(tab: BrowserTab) -> Text { tab.texts(css("#editor time")).join(" ") }

// The departure times that are written on the chart.
pub fn departures(tab: BrowserTab) -> List<Text> { tab.texts(css(".train text")) }

// The departures of the trains in pencil, in the player's ink and in the stationmaster's.
pub fn trains_by_medium(tab: BrowserTab) -> Text {
  ["pencil", "players_ink", "stationmasters_ink"]
    .flat_map(medium => tab.texts(css(".train.{medium} text")).map(time => "{medium} {time}"))
    .join(", ")
}

// The corners of the one drawn train of this kind.
pub fn corners(tab: BrowserTab, kind: Str) -> Text? {
  tab.attribute(css(".train.{kind} .line"), "points")
}

// Reads a Spring chart's shading of this class back from where it's drawn. Each span is given after
// the number of its stretch, as in "1 11:04–11:13".
pub fn shaded(tab: BrowserTab, class: Str) -> List<Text> {
  List.filled_by(tab.count(css("#chart .{class}")), i => {
    shade = css("#chart :nth-child({i + 1} of .{class})")
    [x, y, width, height] = ["x", "y", "width", "height"].map(name => {
      tab.attribute(shade, name)?.to_float() else panic("a shade has no {name}")
    }) else panic("there are four")

    expect height == 90.0
    [from, to] = [x, x + width].map(edge => {
      words.clock(600 + ((edge - 20.0) / 3.5).round().to_int_clamped(0, 240))
    }) else panic("there are two")

    "{(y - 40.0) / 90.0} {from}–{to}"
  })
}

// The tooltip at a point of the chart. The pointer comes to rest in two moves, since the page's
// clock would otherwise run on before the browser had looked again at what's under it.
pub fn tips_at(tab: BrowserTab, point: Point) -> List<Text> {
  for _ in 0..2 { point_at(tab, point) }
  wait(1s)
  tab.texts(css("[role=tooltip]"))
}

// The bones that this tab's game would earn if the right chart were shown now.
pub fn bones_to_be_had(tab: BrowserTab) -> Int {
  game = json.decode<Game>(tab.stored(:local, "game") else "\{}")
  other = open_tab("/", browser: "other")
  guessed = Puzzle(game.season, game.number).timetable
  save_from_elsewhere(other, Game { ..game, guessed })
  other.click("Show the stationmaster")
  bones = other.count(css(".earned"))
  expect other.has_text(css(".score"), "You asked the signalman") == (bones == 2)
  expect other.count(css("[role=switch]")) == 0
  other.close()
  bones
}
