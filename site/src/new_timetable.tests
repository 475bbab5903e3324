// Starting another timetable.
import test_tabs { css, open_tab }
import ./helpers { open_saved, start, watch }
import ./rules/game { Game }
import ./rules/puzzle { Puzzle }

with test_tabs

test "a new timetable leaves nothing of the old one, even in the middle of a watch" {
  tab = open_tab("/")
  start(tab, "harvest", "42")
  expect tab.is_visible("Harvest No. 42 · par 11 days") and tab.is_visible("10 trains to find")
  tab.type("during", "08:00–09:00")
  tab.click(css(".roster .goods"))
  tab.click("Watch the line")
  start(if each(true, false) { tab } else { open_tab("/") }, "spring", "1")
  expect tab.is_visible("Day 1") and tab.value("during") == "11" and tab.is_disabled("Undo")
  expect tab.count(css(".train, .watched, .clock, dialog")) == 0
}

test "a new timetable takes the old one's sightings off the chart and out of the notebook" {
  tab = open_tab("/")
  watch(tab, "Home Farm", 11)
  expect tab.count(css(".sighting")) == 2
  start(if each(true, false) { tab } else { open_tab("/") }, "spring", "1")
  expect tab.count(css(".sighting")) == 0 and tab.is_visible("Fly hasn't been out yet.")
}

test "a number that's out of range can't be started, and Cancel keeps the game" {
  tab = open_tab("/")
  watch(tab, "Home Farm", 11)
  tab.click("New timetable")
  for number in ["1000", "0", "", "six"] {
    tab.type(css("dialog input"), number)
    expect tab.is_disabled("Start")
  }

  tab.click("Cancel")
  expect tab.is_visible("Day 2")
}

test "a new timetable warns of losing trains that were drawn before any watch" {
  tab = open_tab("/")
  tab.click(css(".roster .goods"))
  tab.click("New timetable")
  expect tab.has_text(css("dialog"), "This replaces the chart that you have now.")
}

test "a new timetable warns exactly when the game holds any of the player's work" {
  set_time_limit(120s)
  timetable = Puzzle(:summer, 42).timetable
  fresh = Game { season: :summer, number: 42 }
  game = each(
    fresh,
    Game { ..fresh, days: [:asked] },
    Game { ..fresh, guessed: [timetable[0]] },
    Game { ..fresh, stationmasters_ink: timetable },
    Game { ..fresh, signalman: :off },
    Game { ..fresh, plan: Puzzle(:summer, 42).perfect_day },
  )

  tab = open_saved(game)
  tab.click("New timetable")
  expect tab.has_text(css("dialog"), "This replaces the chart") == (game != fresh)
}
