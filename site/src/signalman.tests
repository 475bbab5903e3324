// The signalman's switch, his shading and marks, and "Where next?".
import test_tabs { BrowserTab, css, open_tab }
import ./helpers {
  advice, at, bones_to_be_had, click_at, next_watch, open_saved, point_at, press_at,
  save_from_elsewhere, saved_game, selected, shaded, start, watch, with_the_express_at,
}
import ./rules/game { Game, Switch }
import ./rules/puzzle { Puzzle }

with test_tabs

const switch = "Ask the signalman"

test "the signalman's cost is warned of once, and is saved with the game" {
  set_time_limit(120s)
  tab = open_tab("/")
  tab.click(switch)
  expect tab.has_text(css("dialog"), "two bones at most") and not tab.is_checked(switch)
  tab.click("Cancel")
  expect not tab.is_checked(switch) and bones_to_be_had(tab) == 3

  tab.click(switch)
  tab.click("Ask him")
  expect tab.is_checked(switch) and tab.count(css("dialog")) == 0
  tab.reload()
  expect tab.is_checked(switch) and tab.is_visible("Day 1") and bones_to_be_had(tab) == 2

  tab.click(switch)
  tab.reload()
  expect not tab.is_checked(switch) and bones_to_be_had(tab) == 2
  tab.click(switch)
  expect tab.is_checked(switch) and tab.count(css("dialog")) == 0

  start(tab, "spring", "7")
  expect not tab.is_checked(switch) and bones_to_be_had(tab) == 3
}

fn open_with_him_on() -> BrowserTab { open_saved(Game { signalman: :on }) }

fn track_rows(tab: BrowserTab) -> List<Text> {
  tab.click("Track")
  tab.texts(css("#track td")).chunks(3).map(row => row.join(" | "))
}

fn certainty(tab: BrowserTab) -> Text { tab.texts(css(".certainty")).join("") }

fn where_next(tab: BrowserTab) -> Text {
  tab.click("Where next?")
  next_watch(tab)
}

test "he shades the track and lists it, only while he's on" {
  set_time_limit(120s)
  tab = open_tab("/")
  watch(tab, "Home Farm", 11)
  expect not tab.is_visible("Track") and certainty(tab) == "" and shaded(tab, "open") == []
  expect not tab.is_visible("Where next?")
  tab.click(switch)
  tab.click("Ask him")
  expect where_next(tab) == "houndsley 12"
  expect certainty(tab) == "0 of 4 trains are certain." and tab.is_visible("Day 2")
  expect track_rows(tab) == [
    "Market Wagging to Barkham | 11:05–11:35 | 10:00–11:05, 11:35–13:59",
    "Barkham to Fetcham | 11:04–11:13, 11:26–11:47 | 10:09–11:04, 11:50–13:50",
    "Fetcham to Houndsley | none | 10:09–11:33, 11:36–13:50",
    "Houndsley to Port Biscuit | none | 10:00–13:59",
  ]
  expect shaded(tab, "taken") == ["0 11:05–11:35", "1 11:04–11:13", "1 11:26–11:47"]
  expect shaded(tab, "open") == [
    "0 10:00–11:05", "0 11:35–13:59", "1 10:09–11:04", "1 11:50–13:50",
    "2 10:09–11:33", "2 11:36–13:50", "3 10:00–13:59",
  ]
  expect tab.texts(css(".key li"))
    == ["Taken: a train is on it", "Open: one may be", "Empty: none is"]

  tab.click(switch)
  expect shaded(tab, "taken") == ["1 11:04–11:13", "1 11:26–11:47"] and shaded(tab, "open") == []
  expect not tab.is_visible("Track") and tab.is_visible("passed at 11:07")
}

test "he learns nothing from a new watch until it stops playing, and forgets nothing in a replay" {
  set_time_limit(120s)
  tab = open_with_him_on()
  for hour in [10, 11] { watch(tab, "Home Farm", hour) }
  before = (certainty(tab), track_rows(tab))
  tab.type("during", "12:00–13:00")
  tab.click("Watch the line")
  expect (certainty(tab), track_rows(tab)) == before
  tab.click("Skip to the end")
  expect certainty(tab) == "3 of 4 trains are certain." and shaded(tab, "open") == ["3 10:32–10:55"]
  tab.click("Replay for free")
  expect certainty(tab) == "3 of 4 trains are certain." and tab.is_visible("Skip to the end")
}

fn marks(tab: BrowserTab) -> Text { tab.texts(css("#chart .standing")).join(", ") }

test "a pencilled train is marked on the chart and in its panel, though it has no flag" {
  tab = open_saved(with_the_express_at(632))
  click_at(tab, at("10:59:30", 7.5))
  expect marks(tab) == "certain, certain, certain, possible"
  expect tab.texts(css("#editor .standing")) == ["possible"]
  tab.click("Reach Houndsley Siding earlier")
  expect selected(tab) == "10:31 up express" and tab.count(css(".flag")) == 0
  expect marks(tab) == "certain, certain, certain, ruled out"
  expect tab.texts(css("#editor .standing")) == ["ruled out"]
  tab.click(switch)
  expect tab.count(css(".standing")) == 0
}

test "a train's mark follows it as it's dragged, or ruled across the paper" {
  tab = open_saved(with_the_express_at(646))
  press_at(tab, at("10:17:30", 1.5))
  expect tab.texts(css("#editor .standing")) == ["certain"]
  point_at(tab, at("10:25", 1.5))
  expect marks(tab) == "ruled out, certain, certain, possible"
  expect tab.texts(css("#editor .standing")) == ["ruled out"]
  point_at(tab, at("10:17:30", 1.5))
  tab.pointer_up()
  press_at(tab, at("13:10", 1.0))
  point_at(tab, at("13:25", 4.0))
  expect marks(tab) == "certain, certain, certain, possible, ruled out"
}

test "the player may go to the stationmaster while he's unsure, and a refusal rules out just that train" {
  set_time_limit(120s)
  tab = open_saved(with_the_express_at(646))
  before = track_rows(tab)
  tab.click("Show the stationmaster")
  expect tab.texts(css("dialog h2")) == ["“3 of my 4 trains, so far.”"]
  tab.click("Back to the line")
  expect marks(tab) == "ruled out" and track_rows(tab) == before
}

test "four days of watching where he says make every train certain, and earn two bones" {
  set_time_limit(120s)
  tab = open_with_him_on()
  days = [("fetcham 11", 0), ("houndsley 12", 2), ("fetcham 13", 2), ("houndsley 10", 4)]
  for (picked, certain) in days {
    expect where_next(tab) == picked
    tab.click("Watch the line")
    tab.click("Skip to the end")
    expect certainty(tab) == "{certain} of 4 trains are certain."
  }

  expect shaded(tab, "open") == [] and tab.is_disabled("Where next?")
  game = saved_game(tab)
  (signalman, bones, reason) = each(
    (Switch.on, 2, " You asked the signalman, so this game earns two bones at most."),
    (Switch.unasked, 3, ""),
  )
  save_from_elsewhere(tab, Game { ..game, guessed: Puzzle(:spring, 6).timetable, signalman })
  expect advice(tab).ends_with("show the stationmaster.")
  tab.click("Show the stationmaster")
  expect tab.texts(css(".score")) == ["You charted 4 trains in 4 days. Par is 5.{reason}"]
  expect tab.count(css(".earned")) == bones and not tab.is_visible("Track")
}

test "asking where next ends the watch that's playing, and doesn't pick it again" {
  tab = open_with_him_on()
  expect where_next(tab) == "fetcham 11"
  tab.click("Watch the line")
  expect where_next(tab) == "houndsley 12" and tab.is_visible("Watch the line")
}

test "Enter works the switch, and doesn't send Fly out for the day" {
  tab = open_with_him_on()
  tab.press_in(switch, "enter")
  expect not tab.is_checked(switch) and tab.is_visible("Watch the line") and tab.is_visible("Day 1")
}
