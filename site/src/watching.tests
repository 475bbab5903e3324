// Picking a place and an hour, and what a watch costs and notes.
import test_tabs { css, open_tab }
import ./helpers { at, click_at, next_watch, watch }

with test_tabs

test "a watch takes a day, and notes what passed in the notebook and on the chart" {
  tab = open_tab("/")
  expect tab.is_visible("Fly hasn't been out yet.") and tab.is_visible("Day 1")
  watch(tab, "Houndsley Siding", 10)
  expect tab.is_visible("Day 2")
  expect tab.texts(css("#notebook td")).chunks(6).map(row => row.join("|")) == [
    "Houndsley Siding|10:00–11:00|up express|waited from 10:42 to 10:55|Draw it|1",
    "Houndsley Siding|10:00–11:00|down local|passed at 10:55|Draw it|1",
  ]
  expect tab.attribute(css(".sighting.express"), "transform") == "translate(167.0,310)"
  expect tab.attribute(css(".sighting.express .stood"), "d") == "M 0 0 h 45.5"

  // The arrow climbs a mile, which is 30, in three minutes, which are 10.5.
  arrow = tab.attribute(css(".sighting.express .stood + path"), "transform") else ""
  expect arrow.starts_with("translate(45.5 0) rotate(-70.7")
}

test "an empty hour is noted too, and is still there after a reload" {
  tab = open_tab("/")
  watch(tab, "Duck Pond", 13)
  tab.reload()
  expect tab.is_visible("nothing came") and tab.is_visible("Day 2")
  expect tab.attribute(css(".watched"), "transform") == "translate(650.0,250)"
}

test "watching the same hour again costs no day" {
  tab = open_tab("/")
  watch(tab, "Home Farm", 11)
  tab.click("Replay for free")
  tab.click("Skip to the end")
  expect tab.is_visible("Day 2") and tab.count(css(".sighting")) == 2
}

test "a click on the chart picks a place and an hour, without spending the day" {
  tab = open_tab("/")
  click_at(tab, at("12:55", 7.8))
  expect next_watch(tab) == "orchard 12"
  expect tab.is_visible("Day 1")
}

test "someone who wants less motion gets a watch's sightings at once" {
  tab = open_tab("/")
  tab.set_reduced_motion(true)
  tab.click("Watch the line")
  expect tab.count(css(".sighting")) == 2
}
