import json
import test_tabs { BrowserTab, css, open_tab }
import ./helpers { start }
import ./rules/game { Game }
import ./rules/puzzle { Puzzle }

with test_tabs

const switch = "Ask the signalman"

// The bones that this tab's game would earn if the right chart were shown now.
fn bones_to_be_had(tab: BrowserTab) -> Int {
  game = json.decode<Game>(tab.stored(:local, "game") else "\{}")
  other = open_tab("/", browser: "other")
  pencil = Puzzle(game.season, game.number).timetable
  other.store(:local, "game", json.encode(Game { ..game, pencil }))
  other.click("Show the stationmaster")
  bones = other.count(css(".earned"))
  expect other.has_text(css(".score"), "You asked the signalman") == (bones == 2)
  expect other.count(css("[role=switch]")) == 0
  other.close()
  bones
}

test "the signalman's cost is warned of once, and is saved with the game" {
  set_time_limit(120s)
  tab = open_tab("/")
  tab.click(switch)
  expect tab.has_text(css("dialog"), "two bones at most") and not tab.is_checked(switch)
  tab.click("Cancel")
  expect not tab.is_checked(switch) and bones_to_be_had(tab) == 3

  tab.click(switch)
  tab.click("Ask him")
  expect tab.is_checked(switch) and tab.count(css("dialog")) == 0
  tab.reload()
  expect tab.is_checked(switch) and tab.is_visible("Day 1") and bones_to_be_had(tab) == 2

  tab.click(switch)
  tab.reload()
  expect not tab.is_checked(switch) and bones_to_be_had(tab) == 2
  tab.click(switch)
  expect tab.is_checked(switch) and tab.count(css("dialog")) == 0

  start(tab, "spring", "7")
  expect not tab.is_checked(switch) and bones_to_be_had(tab) == 3
}

test "a save from before the signalman has had no help" {
  tab = open_tab("/")
  tab.store(:local, "game", `{"season":"summer","number":3,"days":["asked"],"pencil":[]}`)
  tab.reload()
  expect tab.is_visible("Day 2") and not tab.is_checked(switch) and bones_to_be_had(tab) == 3
}

test "his help in one tab counts in all, and a warning doesn't outlive its game" {
  (tab, other) = (open_tab("/"), open_tab("/"))
  tab.click(switch)
  other.click(switch)
  other.click("Ask him")
  expect tab.is_checked(switch) and tab.count(css("dialog")) == 0
  tab.click(switch)
  expect not other.is_checked(switch) and bones_to_be_had(other) == 2
}
