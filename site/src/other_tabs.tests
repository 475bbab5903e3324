// Every tab plays the same game, even one that has missed a save.
import test_tabs { BrowserTab, css, open_tab }
import ./helpers {
  at, bones_to_be_had, charted, down_goods, open_saved, phantom, point_at, press_at,
  save_from_elsewhere, saved_game, trains_by_medium, watch,
}
import ./rules/game { Game }
import ./rules/puzzle { Puzzle }
import ./rules/train { nonstop }

with test_tabs

test "the stationmaster's ink is checked in another tab's save too" {
  tab = open_saved(charted(:spring, 6))
  expect tab.is_visible("Run the day")
  save_from_elsewhere(tab, Game { ..saved_game(tab), number: 7 })
  expect tab.is_visible("Spring No. 7 · par 5 days") and not tab.is_visible("Run the day")
}

test "a sighting goes when another tab's game has a quieter watch on that day" {
  tab = open_tab("/")
  watch(tab, "Home Farm", 11)
  tab.store(:local, "game", `{"days":[{"watched":{"mile":7,"hour":13}}]}`)
  expect tab.count(css(".sighting")) == 0 and tab.is_visible("nothing came")
}

test "a change in another tab can't be undone from this one" {
  tab = open_tab("/")
  tab.click(css(".roster .local"))
  open_tab("/").click(css(".roster .local"))
  expect tab.count(css(".train")) == 2 and tab.is_disabled("Undo")
}

test "the player's ink from another tab ends a drag of that train, and its history" {
  tab = open_tab("/")
  tab.click(css(".roster .local"))
  press_at(tab, at("11:12:30", 1.5))
  point_at(tab, at("11:32:30", 1.5))
  newest = Game { guessed: [nonstop(:local, :down, 665)], players_ink: [0] }
  save_from_elsewhere(tab, newest, is_heard: each(true, false))
  tab.pointer_up()
  expect trains_by_medium(tab) == "players_ink 11:05" and tab.is_disabled("Undo")
}

test "the signalman's help in one tab counts in all, and a warning doesn't outlive its game" {
  set_time_limit(120s)
  switch = "Ask the signalman"
  (tab, other) = (open_tab("/"), open_tab("/"))
  tab.click(switch)
  other.click(switch)
  other.click("Ask him")
  expect tab.is_checked(switch) and tab.count(css("dialog")) == 0
  tab.click(switch)
  expect not other.is_checked(switch) and bones_to_be_had(other) == 2
}

test "a tab that's out of date doesn't have another tab's game marked against its own timetable" {
  tab = open_saved(Game { guessed: [down_goods] })
  trains = Puzzle(:spring, 7).timetable
  newest = Game { number: 7, stationmasters_ink: [trains[0], trains[1]], guessed: [trains[2]] }
  save_from_elsewhere(tab, newest, is_heard: false)
  tab.click("Show the stationmaster")
  expect saved_game(tab) == newest
}

test "a tab that's out of date doesn't rub out a train that another tab drew" {
  tab = open_saved(Game { guessed: [down_goods] })
  save_from_elsewhere(tab, Game { guessed: [down_goods, phantom] }, is_heard: false)
  tab.click(css(".roster .express"))
  expect saved_game(tab).guessed.has(phantom)

  // It has now caught up, so the next try works.
  tab.click(css(".roster .express"))
  expect saved_game(tab).guessed == [down_goods, phantom, nonstop(:express, :down, 675)]
}

test "a tab that's out of date doesn't draw a Harvest train before Spring's line opens" {
  tab = open_saved(Game { season: :harvest })
  save_from_elsewhere(tab, Game {}, is_heard: false)
  tab.click(css(".roster .express"))
  expect saved_game(tab) == Game {}
}

// These are all the ways in which the page saves.
type Control =
  | watch
  | draw
  | move
  | rub_out
  | ink
  | undo
  | ask
  | signalman
  | race
  | hint
  | start_over

// This takes the steps that lead up to a control, and stops short of the one that saves.
fn reach_for(tab: BrowserTab, control: Control) {
  match control {
    :move | :rub_out | :ink | :undo | :ask => tab.click(css(".roster .express"))
    :signalman => tab.click("Ask the signalman")
    :start_over => tab.click("New timetable")
    else => {}
  }
}

fn work(tab: BrowserTab, control: Control) {
  match control {
    :watch => tab.click("Watch the line")
    :draw => tab.click(css(".roster .express"))
    :move => tab.press("right")
    :rub_out => tab.click("Rub out")
    :ink => tab.click("Ink it")
    :undo => tab.click("Undo")
    :ask => tab.click("Show the stationmaster")
    :signalman => tab.click("Ask him")
    :race => tab.type("10:10 down local", "10:40 Fetcham Siding")
    :hint => tab.click("Let Fly pick one")
    :start_over => tab.click("Start")
  }
}

test "no control changes a game that its tab hasn't shown, and the tab then catches up" {
  set_time_limit(5m)
  control = Control.all[each(0..Control.all.size)]
  stationmasters_ink = if control is :race | :hint { Puzzle(:spring, 6).timetable } else { [] }
  tab = open_saved(Game { stationmasters_ink })
  reach_for(tab, control)
  seen = saved_game(tab)
  newest = each(Game { ..seen, days: [:asked] }, Game { number: 7 })
  save_from_elsewhere(tab, newest, is_heard: false)
  work(tab, control)
  expect saved_game(tab) == newest
  expect tab.is_visible("Spring No. {newest.number} · par 5 days")
  expect tab.has_text(css(".toast"), "another tab")

  // Nothing goes on as if the change had been made.
  expect tab.count(css("dialog, .clock, #editor, [aria-label=Undo]:enabled")) == 0
}
