// Opening a save, which may be old, damaged or written by hand.
import test_tabs { BrowserTab, css, open_tab, wait }
import ./helpers {
  bones_to_be_had, down_goods, down_local, open_saved, open_text, phantom, save_from_elsewhere,
  saved_text, trains_by_medium,
}
import ./rules/game { Game }
import ./rules/sighting { Watch }

with test_tabs

const every_field = `{"season":"spring","number":6,"days":[{"watched":{"mile":5,"hour":10}},"asked"],"pencil":[{"kind":"express","direction":"down","starts":[740,749,758,767]},{"kind":"goods","direction":"down","starts":[665,686,707,728]}],"own_ink":[1],"inked":[{"kind":"local","direction":"down","starts":[610,625,640,655]}],"refused":[{"kind":"express","direction":"down","starts":[740,749,758,767]}],"plan":[],"signalman":"off"}`

// Players have saves like this one, so its text must never have to change.
test "a save with every field opens, and is written back in the same layout" {
  tab = open_text(every_field)
  expect tab.is_visible("Day 3")
  expect trains_by_medium(tab) == "pencil 12:20, players_ink 11:05, stationmasters_ink 10:10"
  expect tab.texts(css(".finding p"))
    == ["The stationmaster has no 12:20 down express that runs just like yours."]
  tab.click("Ask the signalman")
  expect tab.count(css("dialog")) == 0
  expect saved_text(tab) == every_field.replace(`"off"`, `"on"`)
}

test "an old save has none of the player's ink" {
  tab = open_text(`{"pencil":[{"kind":"local","direction":"down","starts":[610,625,640,655]}]}`)
  expect trains_by_medium(tab) == "pencil 10:10"
}

test "a save from before the signalman has had no help" {
  set_time_limit(120s)
  tab = open_text(`{"season":"summer","number":3,"days":["asked"],"pencil":[]}`)
  expect tab.is_visible("Day 2")
    and not tab.is_checked("Ask the signalman")
    and bones_to_be_had(tab) == 3
}

test "a saved game that's damaged gives way to a new one" {
  tab = open_text(`{"number":3,"pencil":[{"kind":"local","direction":"up","starts":[0,15,30,45]}]}`)
  expect tab.is_visible("Spring No. 6 · par 5 days")
}

test "a save isn't charted by the stationmaster's ink on a train that doesn't run, or on a real one four times" {
  (train, shown) = each((phantom, 0), (down_local, 1))
  tab = open_saved(Game { stationmasters_ink: List.filled(4, train) })
  expect tab.is_visible("4 trains to find") and not tab.is_visible("Run the day")
  expect tab.count(css(".train.stationmasters_ink")) == shown
}

test "a save keeps its days and the stationmaster's true ink, and he can ink a right train that it has as refused" {
  tab = open_saved(Game {
    days: [:watched(Watch { mile: 5, hour: 11 })],
    guessed: [down_goods],
    stationmasters_ink: [phantom, down_local],
    refused: [down_goods],
  })

  expect tab.is_visible("Day 2") and tab.texts(css(".train.stationmasters_ink text")) == ["10:10"]
  expect tab.count(css(".refusal")) == 0
  tab.click("Show the stationmaster")
  expect tab.texts(css("dialog h2")) == ["“2 of my 4 trains, so far.”"]
}

test "a saved time that's far too large doesn't stop the page" {
  field = each("pencil", "inked", "refused")
  starts = each("600,615,630,9223372036854775807", "600,615,9223372036854775807,645")
  tab = open_text(
    `{"FIELD":[{"kind":"local","direction":"up","starts":[STARTS]}]}`
      .replace("FIELD", field)
      .replace("STARTS", starts)
  )
  expect tab.is_visible("Spring No. 6 · par 5 days") and tab.count(css(".train")) == 0
  tab.click(css(".roster .goods"))
  expect tab.count(css(".train")) == 1
}

// This goods goes far too fast.
const damaged = `{"season":"harvest","number":7,"pencil":[{"kind":"goods","direction":"down","starts":[600,601,602,603]}]}`

fn has_notice(tab: BrowserTab) -> Bool {
  tab.is_visible("Your saved game couldn't be read, so a new one has begun.")
}

test "a save that can't be read gets a notice, which a watch ends for good" {
  tab = open_text(each(damaged, "not a game"))
  expect tab.is_visible("Spring No. 6 · par 5 days") and has_notice(tab)
  tab.click("Watch the line")
  expect not has_notice(tab)
  tab.reload()
  expect tab.is_visible("Day 2") and not has_notice(tab)
}

test "the notice stays while the player only looks around, until it's dismissed" {
  tab = open_text(damaged)
  wait(10m)
  tab.type("Wait at", "Duck Pond")
  tab.click("How to play")
  tab.click("Off we go")
  expect has_notice(tab)
  tab.click(each("Carry on", "Dismiss"))
  expect not has_notice(tab)
}

test "the notice goes with a move that can't be saved" {
  tab = open_text(damaged)
  tab.set_storage_full(true)
  tab.click(css(".roster .goods"))
  expect tab.count(css(".train")) == 1 and not has_notice(tab)
}

test "the notice goes when the same timetable is started again, which changes nothing" {
  tab = open_text(damaged)
  tab.click("New timetable")
  tab.type(css("dialog input"), "6")
  tab.click("Start")
  expect tab.is_visible("Spring No. 6 · par 5 days") and not has_notice(tab)
}

test "there's no notice on a first visit, or while the player still has their game" {
  tab = open_tab("/")
  expect tab.count(css(".toast")) == 0
  save_from_elsewhere(tab, Game { guessed: [down_goods], stationmasters_ink: [phantom] })
  tab.reload()
  expect tab.count(css(".toast")) == 0
  tab.store(:local, "game", damaged)
  expect tab.count(css(".train")) == 1 and tab.count(css(".toast")) == 0
}
