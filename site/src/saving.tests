import test_tabs { BrowserTab, css, open_tab, wait }
import ./helpers {
  charted, down_goods, down_local, open_saved, open_text, save_from_elsewhere, saved_game,
}
import ./rules/game { Game }
import ./rules/puzzle { Puzzle }
import ./rules/sighting { Watch }
import ./rules/train { nonstop }

with test_tabs

// This train doesn't run.
const phantom = nonstop(:local, :up, 600)

test "a save isn't charted by inking a train that doesn't run, or a real one four times" {
  (train, shown) = each((phantom, 0), (down_local, 1))
  tab = open_saved(Game { inked: List.filled(4, train) })
  expect tab.is_visible("4 trains to find") and not tab.is_visible("Run the day")
  expect tab.count(css(".train.inked")) == shown
}

test "a save keeps its days and its true ink, and a right train that it refused can be inked" {
  tab = open_saved(Game {
    days: [:watched(Watch { mile: 5, hour: 11 })],
    pencil: [down_goods],
    inked: [phantom, down_local],
    refused: [down_goods],
  })

  expect tab.is_visible("Day 2") and tab.texts(css(".train.inked text")) == ["10:10"]
  expect tab.count(css(".refusal")) == 0
  tab.click("Show the stationmaster")
  expect tab.texts(css("dialog h2")) == ["“2 of my 4 trains, so far.”"]
}

test "another tab's ink is checked too" {
  tab = open_saved(charted(:spring, 6))
  expect tab.is_visible("Run the day")
  save_from_elsewhere(tab, Game { ..saved_game(tab), number: 7 })
  expect tab.is_visible("Spring No. 7 · par 5 days") and not tab.is_visible("Run the day")
}

test "a saved time that's far too large doesn't stop the page" {
  field = each("pencil", "inked", "refused")
  starts = each("600,615,630,9223372036854775807", "600,615,9223372036854775807,645")
  tab = open_text(
    `{"FIELD":[{"kind":"local","direction":"up","starts":[STARTS]}]}`
      .replace("FIELD", field)
      .replace("STARTS", starts)
  )
  expect tab.is_visible("Spring No. 6 · par 5 days") and tab.count(css(".train")) == 0
  tab.click(css(".roster .goods"))
  expect tab.count(css(".train")) == 1
}

// This goods goes far too fast.
const damaged = `{"season":"harvest","number":7,"pencil":[{"kind":"goods","direction":"down","starts":[600,601,602,603]}]}`

fn has_notice(tab: BrowserTab) -> Bool {
  tab.is_visible("Your saved game couldn't be read, so a new one has begun.")
}

test "a save that can't be read gets a notice, which a watch ends for good" {
  tab = open_text(each(damaged, "not a game"))
  expect tab.is_visible("Spring No. 6 · par 5 days") and has_notice(tab)
  tab.click("Watch the line")
  expect not has_notice(tab)
  tab.reload()
  expect tab.is_visible("Day 2") and not has_notice(tab)
}

test "the notice stays while the player only looks around, until it's dismissed" {
  tab = open_text(damaged)
  wait(10m)
  tab.type("Wait at", "Duck Pond")
  tab.click("How to play")
  tab.click("Off we go")
  expect has_notice(tab)
  tab.click(each("Carry on", "Dismiss"))
  expect not has_notice(tab)
}

test "the notice goes with a move that can't be saved" {
  tab = open_text(damaged)
  tab.set_storage_full(true)
  tab.click(css(".roster .goods"))
  expect tab.count(css(".train")) == 1 and not has_notice(tab)
}

test "the notice goes when the same timetable is started again, which changes nothing" {
  tab = open_text(damaged)
  tab.click("New timetable")
  tab.type(css("dialog input"), "6")
  tab.click("Start")
  expect tab.is_visible("Spring No. 6 · par 5 days") and not has_notice(tab)
}

test "there's no notice on a first visit, or while the player still has their game" {
  tab = open_tab("/")
  expect tab.count(css(".toast")) == 0
  save_from_elsewhere(tab, Game { pencil: [down_goods], inked: [phantom] })
  tab.reload()
  expect tab.count(css(".toast")) == 0
  tab.store(:local, "game", damaged)
  expect tab.count(css(".train")) == 1 and tab.count(css(".toast")) == 0
}

test "a tab that's out of date doesn't have another tab's game marked against its own timetable" {
  tab = open_saved(Game { pencil: [down_goods] })
  trains = Puzzle(:spring, 7).timetable
  newest = Game { number: 7, inked: [trains[0], trains[1]], pencil: [trains[2]] }
  save_from_elsewhere(tab, newest, is_heard: false)
  tab.click("Show the stationmaster")
  expect saved_game(tab) == newest
}

test "a tab that's out of date doesn't rub out a train that another tab drew" {
  tab = open_saved(Game { pencil: [down_goods] })
  save_from_elsewhere(tab, Game { pencil: [down_goods, phantom] }, is_heard: false)
  tab.click(css(".roster .express"))
  expect saved_game(tab).pencil.has(phantom)

  // It has now caught up, so the next try works.
  tab.click(css(".roster .express"))
  expect saved_game(tab).pencil == [down_goods, phantom, nonstop(:express, :down, 675)]
}

test "a tab that's out of date doesn't draw a Harvest train before Spring's line opens" {
  tab = open_saved(Game { season: :harvest })
  save_from_elsewhere(tab, Game {}, is_heard: false)
  tab.click(css(".roster .express"))
  expect saved_game(tab) == Game {}
}

// These are all the ways in which the page saves.
type Control =
  | watch
  | draw
  | move
  | rub_out
  | ink
  | undo
  | ask
  | signalman
  | race
  | hint
  | start_over

// This takes the steps that lead up to a control, and stops short of the one that saves.
fn reach_for(tab: BrowserTab, control: Control) {
  match control {
    :move | :rub_out | :ink | :undo | :ask => tab.click(css(".roster .express"))
    :signalman => tab.click("Ask the signalman")
    :start_over => tab.click("New timetable")
    else => {}
  }
}

fn work(tab: BrowserTab, control: Control) {
  match control {
    :watch => tab.click("Watch the line")
    :draw => tab.click(css(".roster .express"))
    :move => tab.press("right")
    :rub_out => tab.click("Rub out")
    :ink => tab.click("Ink it")
    :undo => tab.click("Undo")
    :ask => tab.click("Show the stationmaster")
    :signalman => tab.click("Ask him")
    :race => tab.type("10:10 down local", "10:40 Fetcham Siding")
    :hint => tab.click("Let Fly pick one")
    :start_over => tab.click("Start")
  }
}

test "no control changes a game that its tab hasn't shown, and the tab then catches up" {
  set_time_limit(5m)
  control = Control.all[each(0..Control.all.size)]
  inked = if control is :race | :hint { Puzzle(:spring, 6).timetable } else { [] }
  tab = open_saved(Game { inked })
  reach_for(tab, control)
  seen = saved_game(tab)
  newest = each(Game { ..seen, days: [:asked] }, Game { number: 7 })
  save_from_elsewhere(tab, newest, is_heard: false)
  work(tab, control)
  expect saved_game(tab) == newest
  expect tab.is_visible("Spring No. {newest.number} · par 5 days")
  expect tab.has_text(css(".toast"), "another tab")

  // Nothing goes on as if the change had been made.
  expect tab.count(css("dialog, .clock, #editor, [aria-label=Undo]:enabled")) == 0
}
