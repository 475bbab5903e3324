// The page tests play the first puzzle. These are its trains, with their times at each siding.
//
//                  town    Barkham       Fetcham   Houndsley     port
//   down local     10:10   10:25         10:40     10:55         11:10
//   up express     11:35   11:13–11:26   11:04     10:42–10:55   10:33
//   down goods     11:05   11:26         11:47     12:08         12:29
//   down express   12:21   12:30         12:39     12:48         12:57
//
// On the chart, 10:00 is at x = 20 and a minute is 3.5 wide. The town is at y = 40, and a mile
// is 30.
import json
import test_tabs { BrowserTab, css, open_blank_tab, open_tab, wait }
import ./rules/game { Game }
import ./rules/puzzle { Number, Puzzle }
import ./rules/season { Season }
import ./words

pub fn watch(tab: BrowserTab, place: Str, hour: Int) {
  tab.type("Wait at", place)
  tab.type("during", "{hour}:00–{hour + 1}:00")
  tab.click("Watch the line")
  tab.click("Skip to the end")
}

// Moves the pointer to a milepost on the chart, at this many minutes after 10:00.
pub fn point_at(tab: BrowserTab, minutes: F64, mile: F64) {
  tab.point_at(css("#chart"), 20.0 + minutes * 3.5, 40.0 + mile * 30.0)
}

pub fn click_at(tab: BrowserTab, minutes: F64, mile: F64) {
  point_at(tab, minutes, mile)
  tab.pointer_down()
  tab.pointer_up()
}

// The corners of the one drawn train of this kind.
pub fn corners(tab: BrowserTab, kind: Str) -> Text? {
  tab.attribute(css(".train.{kind} .line"), "points")
}

// Reads a Spring chart's shading of this class back from where it's drawn. Each span is given after
// the number of its stretch, as in "1 11:04–11:13".
pub fn shaded(tab: BrowserTab, class: Str) -> List<Text> {
  List.filled_by(tab.count(css("#chart .{class}")), i => {
    shade = css("#chart :nth-child({i + 1} of .{class})")
    [x, y, width, height] = ["x", "y", "width", "height"].map(name => {
      tab.attribute(shade, name)?.to_float() else panic("a shade has no {name}")
    }) else panic("there are four")

    expect height == 90.0
    [from, to] = [x, x + width].map(edge => {
      words.clock(600 + ((edge - 20.0) / 3.5).round().to_int_clamped(0, 240))
    }) else panic("there are two")

    "{(y - 40.0) / 90.0} {from}–{to}"
  })
}

pub fn drag(tab: BrowserTab, from: (F64, F64), to: (F64, F64)) {
  point_at(tab, from.0, from.1)
  tab.pointer_down()
  point_at(tab, to.0, to.1)
  tab.pointer_up()
}

pub fn draw_every_train(tab: BrowserTab) {
  watch(tab, "Houndsley Siding", 10)
  watch(tab, "Home Farm", 11)
  watch(tab, "Market Wagging", 12)
  for (minutes, mile) in [(42.0, 9.0), (55.0, 9.0), (100.0, 5.0), (141.0, 0.0)] {
    click_at(tab, minutes, mile)
  }

  tab.click("Hold the up express until 11:26")
}

// This ends with the stationmaster's verdict open.
pub fn chart_every_train(tab: BrowserTab) {
  draw_every_train(tab)
  tab.click("Show the stationmaster")
}

pub fn open_saved(game: Game) -> BrowserTab {
  tab = open_tab("/")
  tab.store(:local, "game", json.encode(game))
  tab.reload()
  tab
}

// Opens a saved game in which every train has been found.
pub fn open_charted(season: Season, number: Number) -> BrowserTab {
  open_saved(Game { season, number, inked: Puzzle(season, number).timetable })
}

pub fn start(tab: BrowserTab, season: Str, number: Str) {
  tab.click("New timetable")
  tab.click(css(".season-{season}"))
  tab.type(css("dialog input"), number)
  tab.click("Start")
}

pub fn open_on_a_phone(game: Game) -> BrowserTab {
  tab = open_blank_tab()
  tab.add_touch_screen()
  tab.resize(390, 800)
  tab.store(:local, "game", json.encode(game))
  tab.visit("/")
  tab
}

// Where a time of day and a milepost are on a Harvest chart, on which a minute is 1.75 wide.
pub fn in_harvest(hour: Int, minutes: F64, mile: F64) -> (F64, F64) {
  (20.0 + (F64(hour - 8) * 60.0 + minutes) * 1.75, 40.0 + mile * 30.0)
}

// Clicks a point of the chart, or taps it.
pub fn press_on(tab: BrowserTab, at: (F64, F64), is_finger: Bool = false) {
  if is_finger {
    tab.finger_down(css("#chart"), at.0, at.1)
    tab.finger_up()
  } else {
    tab.point_at(css("#chart"), at.0, at.1)
    tab.pointer_down()
    tab.pointer_up()
  }
}

pub fn saved_game(tab: BrowserTab) -> Game {
  json.decode<Game>(tab.stored(:local, "game") else panic("nothing is saved"))
}

// The tooltip at a point of the chart. The pointer comes to rest in two moves, since the page's
// clock would otherwise run on before the browser had looked again at what's under it.
pub fn tips_at(tab: BrowserTab, at: (F64, F64)) -> List<Text> {
  for _ in 0..2 { tab.point_at(css("#chart"), at.0, at.1) }
  wait(1s)
  tab.texts(css("[role=tooltip]"))
}
