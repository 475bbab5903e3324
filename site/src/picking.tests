// Which train gets a press, where several are within reach of it.
import test_tabs { BrowserTab, css, wait }
import ./helpers {
  Point, at, charted, click_at, down_goods, down_local, drag, next_watch, open_on_a_phone,
  open_saved, saved_game, selected, swipe, tap_at, tips_at, watch,
}
import ./rules/game { Game }
import ./rules/puzzle { Puzzle }
import ./rules/train { Train, nonstop }

with test_tabs

// In Harvest No. 1, this is on the 12:03 up local, just before it passes the 12:42 down express.
const on_the_local = at("12:56:30", 3.5, season: :harvest)

fn races(tab: BrowserTab) -> List<Text> {
  List.filled_by(10, i => {
    list = "#race-card label:nth-of-type({i + 1}) select"
    tab.texts(css("{list} option[value='{tab.value(css(list))}']"))[0]
  })
}

test "a click or a tap on one train's mile changes that race, and no other" {
  set_time_limit(120s)
  is_finger = each(false, true)
  game = charted(:harvest, 1)
  tab = if is_finger { open_on_a_phone(game) } else { open_saved(game) }
  for _ in 0..10 { tab.click("Let Fly pick one") }

  // The phone scrolls the mile to where that button was, so a tap at once would be a double press.
  wait(1s)
  var expected = races(tab)
  expect expected[5] == "13:02 Badger Wood"
  for race in ["12:54 Badger Wood", "Not raced yet"] {
    if is_finger { tap_at(tab, on_the_local) } else { click_at(tab, on_the_local) }
    expected[4] = race
    expect races(tab) == expected
  }
}

test "each of two expresses that cross can be pointed at, and raced on the same mile" {
  set_time_limit(120s)
  tab = open_saved(charted(:harvest, 6))
  (down, up) = (at("09:02:30", 8.5, season: :harvest), at("09:05:30", 8.5, season: :harvest))
  for (point, name) in [(up, "09:04 Houndsley Siding"), (down, "09:01 Cider Orchard")] {
    expect tips_at(tab, point) == [name]
    expect tab.attribute(css(".courses:hover .pointed"), "data-tip") == name
  }

  click_at(tab, down)
  expect races(tab)[..2] == ["09:01 Cider Orchard", "Not raced yet"]
  click_at(tab, up)
  expect races(tab)[..2] == ["09:01 Cider Orchard", "09:04 Houndsley Siding"]
}

test "a click on a train's wait doesn't race another train that passes close by" {
  // The 12:42 down express stands at Barkham until 12:59, when the up local comes through.
  tab = open_saved(charted(:harvest, 1))
  click_at(tab, at("12:56", 3.0, season: :harvest))
  expect races(tab)[4..6] == ["Not raced yet", "12:59 Barkham Siding"]
}

fn drag_the_local_earlier(tab: BrowserTab) {
  drag(tab, on_the_local, at("12:36:30", 3.5, season: :harvest))
}

test "a drag moves the train that it starts on, whichever was drawn first" {
  set_time_limit(120s)
  real = Puzzle(:harvest, 1).timetable
  (guessed, local) = each((real, 4), (real.reversed(), 5))
  tab = open_saved(Game { season: :harvest, number: 1, guessed })
  drag_the_local_earlier(tab)
  var after = saved_game(tab).guessed
  expect (after[local].departure() - (real[4].departure() - 20)).abs() <= 2
  after[local] = real[4]
  expect after == guessed
}

test "a press on the player's ink stays with it, though a pencilled train is close by" {
  set_time_limit(120s)
  game = Game {
    season: :harvest,
    number: 1,
    guessed: Puzzle(:harvest, 1).timetable,
    players_ink: [4],
  }

  tab = open_saved(game)
  drag_the_local_earlier(tab)
  expect saved_game(tab) == game
  tab.press("escape")
  click_at(tab, on_the_local)
  expect selected(tab) == "12:03 up local" and tab.is_visible("Back to pencil")
}

test "a hollow dot gets a click before a line that runs through it" {
  early = nonstop(:goods, :down, 664)
  tab = open_saved(Game { guessed: [early] })
  watch(tab, "Home Farm", 11)
  click_at(tab, at("11:39", 5.0))
  expect selected(tab) == "11:05 down goods" and saved_game(tab).guessed == [early, down_goods]
  expect tab.texts(css(".roster .goods b")) == ["2 of 1"]
}

test "a click goes through the stationmaster's ink, to the paper" {
  game = Game { guessed: [down_goods], stationmasters_ink: [down_local] }
  tab = open_saved(game)
  click_at(tab, at("11:15:30", 1.5))
  expect selected(tab) == "11:05 down goods"
  click_at(tab, at("10:50", 8.0))
  expect selected(tab) is none and saved_game(tab) == game and next_watch(tab) == "orchard 10"
}

test "a departure time picks its own train, though it has been moved beside another's line" {
  set_time_limit(120s)
  guessed = [600, 603, 606, 609].map(departure => nonstop(:local, :down, departure))
  tab = open_saved(Game { season: :harvest, number: 1, guessed })
  for time in ["10:00", "10:03", "10:06", "10:09"] {
    tab.click(css(".train text", text: time))
    expect selected(tab) == "{time} down local"
  }
}

// This swipes half an hour to the left, with the 09:50 express selected beside the 09:32 local,
// which is in the player's ink.
fn swipe_by_the_handle(from: Point) -> (Bool, List<Train>) {
  tab = open_on_a_phone(Game { season: :harvest, number: 1, guessed: neighbors, players_ink: [0] })
  tap_at(tab, at("10:12:30", 7.5, season: :harvest))
  expect selected(tab) == "09:50 down express"
  before = tab.bounding_box(css("#chart")).x
  swipe(tab, from, (from.0 - 52.5, from.1))
  (tab.bounding_box(css("#chart")).x < before - 10.0, saved_game(tab).guessed)
}

const neighbors: List<Train> = [nonstop(:local, :down, 572), nonstop(:express, :down, 590)]

test "a swipe on the player's ink scrolls the chart, though it's beside another train's handle" {
  set_time_limit(120s)
  expect swipe_by_the_handle(at("09:45", 2.6, season: :harvest)) == (true, neighbors)
}

test "a swipe on a handle's triangle pulls it, though the player's ink is close by" {
  set_time_limit(120s)
  (x, y) = at("09:59", 3.0, season: :harvest)
  (has_scrolled, guessed) = swipe_by_the_handle((x - 14.5, y))
  expect not has_scrolled and guessed[0] == neighbors[0]
  expect (guessed[1].departure() - 560).abs() <= 2 and guessed[1].leaves(3) == 599
}

test "a press on one train's mile that slips toward another never changes that one's race" {
  set_time_limit(120s)
  tab = open_on_a_phone(charted(:harvest, 1))
  toward_the_express = at("13:00:30", 3.5, season: :harvest)
  drag(tab, on_the_local, toward_the_express)
  expect tab.is_visible("0 of 10 races planned")

  // A finger that rolls this little has still tapped.
  wait(1s)
  swipe(tab, on_the_local, toward_the_express)
  expect races(tab)[4..6] == ["12:54 Badger Wood", "Not raced yet"]
}
