import test_tabs { css, open_tab }
import ./helpers { at, charted, click_at, open_saved, start, watch }
import ./rules/game { Game }
import ./rules/puzzle { Puzzle }

with test_tabs

test "a watch takes a day, and notes what passed in the notebook and on the chart" {
  tab = open_tab("/")
  expect tab.is_visible("Fly hasn't been out yet.") and tab.is_visible("Day 1")
  watch(tab, "Houndsley Siding", 10)
  expect tab.is_visible("Day 2")
  expect tab.texts(css("#notebook td")).chunks(6).map(row => row.join("|")) == [
    "Houndsley Siding|10:00–11:00|up express|waited from 10:42 to 10:55|Draw it|1",
    "Houndsley Siding|10:00–11:00|down local|passed at 10:55|Draw it|1",
  ]
  expect tab.attribute(css(".sighting.express"), "transform") == "translate(167.0,310)"
  expect tab.attribute(css(".sighting.express .stood"), "d") == "M 0 0 h 45.5"

  // The arrow climbs a mile, which is 30, in three minutes, which are 10.5.
  arrow = tab.attribute(css(".sighting.express .stood + path"), "transform") else ""
  expect arrow.starts_with("translate(45.5 0) rotate(-70.7")
}

test "an empty hour is noted too, and is still there after a reload" {
  tab = open_tab("/")
  watch(tab, "Duck Pond", 13)
  tab.reload()
  expect tab.is_visible("nothing came") and tab.is_visible("Day 2")
  expect tab.attribute(css(".watched"), "transform") == "translate(650.0,250)"
}

test "watching the same hour again costs no day" {
  tab = open_tab("/")
  watch(tab, "Home Farm", 11)
  tab.click("Replay for free")
  tab.click("Skip to the end")
  expect tab.is_visible("Day 2") and tab.count(css(".sighting")) == 2
}

test "a click on the chart picks a place and an hour, without spending the day" {
  tab = open_tab("/")
  click_at(tab, at("12:55", 7.8))
  expect (tab.value("Wait at"), tab.value("during")) == ("orchard", "12")
  expect tab.is_visible("Day 1")
}

test "a new timetable leaves nothing of the old one, even in the middle of a watch" {
  tab = open_tab("/")
  start(tab, "harvest", "42")
  expect tab.is_visible("Harvest No. 42 · par 11 days") and tab.is_visible("10 trains to find")
  tab.type("during", "08:00–09:00")
  tab.click(css(".roster .goods"))
  tab.click("Watch the line")
  start(if each(true, false) { tab } else { open_tab("/") }, "spring", "1")
  expect tab.is_visible("Day 1") and tab.value("during") == "11" and tab.is_disabled("Undo")
  expect tab.count(css(".train, .watched, .clock, dialog")) == 0
}

test "a number that's out of range can't be started, and Cancel keeps the game" {
  tab = open_tab("/")
  watch(tab, "Home Farm", 11)
  tab.click("New timetable")
  for number in ["1000", "0", "", "six"] {
    tab.type(css("dialog input"), number)
    expect tab.is_disabled("Start")
  }

  tab.click("Cancel")
  expect tab.is_visible("Day 2")
}

test "the help gives the trains' speeds, and says what every wait is like" {
  tab = open_tab("/")
  tab.click("How to play")
  expect tab.has_text(css("dialog"), "an express 3 minutes, a local 5 and a goods 7")
  expect tab.has_text(css("dialog"), "before the wait began, and clears it as the wait ends")
  tab.click("Off we go")
  expect tab.count(css("dialog")) == 0
}

test "the page fits a phone, where the chart scrolls to the hour that's picked" {
  tab = open_tab("/")
  tab.resize(390, 800)
  tab.click(css(".roster .goods"))
  tab.type("during", "13:00–14:00")
  expect not tab.overflows_horizontally(css("html"))
  chosen = tab.bounding_box(css(".chosen"))
  expect 120.0 < chosen.x and chosen.x + chosen.width < 390.0
}

test "someone who wants less motion gets a watch's sightings at once" {
  tab = open_tab("/")
  tab.set_reduced_motion(true)
  tab.click("Watch the line")
  expect tab.count(css(".sighting")) == 2
}

test "random clicks and keys break nothing, while charting or while planning" {
  set_time_limit(5m)
  tab = if each(true, false) { open_tab("/") } else { open_saved(charted(:harvest, 42)) }
  tab.set_frame_rate(4)
  tab.run_random_steps(60)
}

test "a new timetable warns of losing trains that were drawn before any watch" {
  tab = open_tab("/")
  tab.click(css(".roster .goods"))
  tab.click("New timetable")
  expect tab.has_text(css("dialog"), "This replaces the chart that you have now.")
}

test "a new timetable warns exactly when the game holds any of the player's work" {
  set_time_limit(120s)
  timetable = Puzzle(:summer, 42).timetable
  fresh = Game { season: :summer, number: 42 }
  game = each(
    fresh,
    Game { ..fresh, days: [:asked] },
    Game { ..fresh, pencil: [timetable[0]] },
    Game { ..fresh, inked: timetable },
    Game { ..fresh, signalman: :off },
    Game { ..fresh, plan: Puzzle(:summer, 42).perfect_day },
  )

  tab = open_saved(game)
  tab.click("New timetable")
  expect tab.has_text(css("dialog"), "This replaces the chart") == (game != fresh)
}

test "a new timetable takes the old one's sightings off the chart and out of the notebook" {
  tab = open_tab("/")
  watch(tab, "Home Farm", 11)
  expect tab.count(css(".sighting")) == 2
  start(if each(true, false) { tab } else { open_tab("/") }, "spring", "1")
  expect tab.count(css(".sighting")) == 0 and tab.is_visible("Fly hasn't been out yet.")
}
