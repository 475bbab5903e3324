import json
import test_tabs { BrowserTab, css, open_tab }
import ./helpers { open_saved, shaded, start, watch }
import ./rules/game { Game }
import ./rules/puzzle { Puzzle }

with test_tabs

const switch = "Ask the signalman"

// The bones that this tab's game would earn if the right chart were shown now.
fn bones_to_be_had(tab: BrowserTab) -> Int {
  game = json.decode<Game>(tab.stored(:local, "game") else "\{}")
  other = open_tab("/", browser: "other")
  pencil = Puzzle(game.season, game.number).timetable
  other.store(:local, "game", json.encode(Game { ..game, pencil }))
  other.click("Show the stationmaster")
  bones = other.count(css(".earned"))
  expect other.has_text(css(".score"), "You asked the signalman") == (bones == 2)
  expect other.count(css("[role=switch]")) == 0
  other.close()
  bones
}

test "the signalman's cost is warned of once, and is saved with the game" {
  set_time_limit(120s)
  tab = open_tab("/")
  tab.click(switch)
  expect tab.has_text(css("dialog"), "two bones at most") and not tab.is_checked(switch)
  tab.click("Cancel")
  expect not tab.is_checked(switch) and bones_to_be_had(tab) == 3

  tab.click(switch)
  tab.click("Ask him")
  expect tab.is_checked(switch) and tab.count(css("dialog")) == 0
  tab.reload()
  expect tab.is_checked(switch) and tab.is_visible("Day 1") and bones_to_be_had(tab) == 2

  tab.click(switch)
  tab.reload()
  expect not tab.is_checked(switch) and bones_to_be_had(tab) == 2
  tab.click(switch)
  expect tab.is_checked(switch) and tab.count(css("dialog")) == 0

  start(tab, "spring", "7")
  expect not tab.is_checked(switch) and bones_to_be_had(tab) == 3
}

test "a save from before the signalman has had no help" {
  tab = open_tab("/")
  tab.store(:local, "game", `{"season":"summer","number":3,"days":["asked"],"pencil":[]}`)
  tab.reload()
  expect tab.is_visible("Day 2") and not tab.is_checked(switch) and bones_to_be_had(tab) == 3
}

test "his help in one tab counts in all, and a warning doesn't outlive its game" {
  (tab, other) = (open_tab("/"), open_tab("/"))
  tab.click(switch)
  other.click(switch)
  other.click("Ask him")
  expect tab.is_checked(switch) and tab.count(css("dialog")) == 0
  tab.click(switch)
  expect not other.is_checked(switch) and bones_to_be_had(other) == 2
}

fn open_with_him_on() -> BrowserTab { open_saved(Game { signalman: :on }) }

fn track_rows(tab: BrowserTab) -> List<Text> {
  tab.click("Track")
  tab.texts(css("#track td")).chunks(3).map(row => row.join(" | "))
}

fn certainty(tab: BrowserTab) -> Text { tab.texts(css(".certainty")).join("") }

test "he shades the track and lists it, only while he's on" {
  set_time_limit(120s)
  tab = open_tab("/")
  watch(tab, "Home Farm", 11)
  expect not tab.is_visible("Track") and certainty(tab) == "" and shaded(tab, "open") == []
  tab.click(switch)
  tab.click("Ask him")
  expect certainty(tab) == "0 of 4 trains are certain." and tab.is_visible("Day 2")
  expect track_rows(tab) == [
    "Market Wagging to Barkham | 11:05–11:35 | 10:00–11:05, 11:35–13:59",
    "Barkham to Fetcham | 11:04–11:13, 11:26–11:47 | 10:09–11:04, 11:50–13:50",
    "Fetcham to Houndsley | none | 10:09–11:33, 11:36–13:50",
    "Houndsley to Port Biscuit | none | 10:00–13:59",
  ]
  expect shaded(tab, "taken") == ["0 11:05–11:35", "1 11:04–11:13", "1 11:26–11:47"]
  expect shaded(tab, "open") == [
    "0 10:00–11:05", "0 11:35–13:59", "1 10:09–11:04", "1 11:50–13:50",
    "2 10:09–11:33", "2 11:36–13:50", "3 10:00–13:59",
  ]
  expect tab.texts(css(".key li"))
    == ["Taken: a train is on it", "Open: one may be", "Empty: none is"]

  tab.click(switch)
  expect shaded(tab, "taken") == ["1 11:04–11:13", "1 11:26–11:47"] and shaded(tab, "open") == []
  expect not tab.is_visible("Track") and tab.is_visible("passed at 11:07")
}

test "he learns nothing from a new watch until it stops playing, and forgets nothing in a replay" {
  set_time_limit(120s)
  tab = open_with_him_on()
  for hour in [10, 11] { watch(tab, "Home Farm", hour) }
  before = (certainty(tab), track_rows(tab))
  tab.type("during", "12:00–13:00")
  tab.click("Watch the line")
  expect (certainty(tab), track_rows(tab)) == before
  tab.click("Skip to the end")
  expect certainty(tab) == "3 of 4 trains are certain." and shaded(tab, "open") == ["3 10:32–10:55"]
  tab.click("Replay for free")
  expect certainty(tab) == "3 of 4 trains are certain." and tab.is_visible("Skip to the end")
}
