// Showing the chart to the stationmaster, and the bones that it earns.
import test_tabs { css, open_tab }
import ./helpers { at, chart_every_train, click_at, departures, drag, watch }

with test_tabs

test "Spring No. 6 can be charted in three days" {
  set_time_limit(120s)
  tab = open_tab("/")
  expect tab.is_disabled("Show the stationmaster")
  chart_every_train(tab)
  expect tab.texts(css("dialog .score")) == ["You charted 4 trains in 3 days. Par is 5."]
  expect tab.count(css(".earned")) == 3 and tab.count(css(".train.stationmasters_ink")) == 4
}

test "a chart that's partly right costs a day, and its right trains can't be moved again" {
  tab = open_tab("/")
  watch(tab, "Home Farm", 11)
  click_at(tab, at("11:07", 5.0))
  click_at(tab, at("11:40", 5.0))
  tab.click("Show the stationmaster")
  expect tab.texts(css("dialog h2")) == ["“1 of my 4 trains, so far.”"]
  tab.click("Back to the line")
  expect tab.is_visible("Day 3") and tab.is_disabled("Undo")
  expect tab.texts(css(".train.stationmasters_ink text")) == ["11:05"]
  expect tab.texts(css(".roster b")) == ["1 of 2", "0 of 1", "1 of 1"]
  expect tab.has_text(css(".refusal"), "10:46 up express")
  drag(tab, at("12:15", 10.0), at("12:30", 10.0))
  expect departures(tab) == ["11:05", "10:46"]

  // He won't look at the same chart twice, and a clash with a train in his ink can still be mended.
  expect tab.is_disabled("Show the stationmaster")
  tab.click("Hold the up express until 11:26")
  expect not tab.is_disabled("Show the stationmaster") and tab.count(css(".refusal")) == 0
}

test "the notebook counts the day at the station, and the limit on trains counts those in his ink" {
  tab = open_tab("/")
  watch(tab, "Home Farm", 11)
  click_at(tab, at("11:40", 5.0))
  tab.click("Show the stationmaster")
  tab.click("Back to the line")
  watch(tab, "Home Farm", 13)
  for _ in 0..4 { tab.click(css(".roster .express")) }
  expect tab.texts(css(".contradiction b"))
    == List.filled(3, "On day 3, nothing came during 13:00–14:00.")
}

test "a day over par loses a bone" {
  set_time_limit(120s)
  tab = open_tab("/")
  for place in ["Duck Pond", "Home Farm", "Badger Wood"] { watch(tab, place, 13) }
  chart_every_train(tab)
  expect tab.texts(css("dialog .score")) == ["You charted 4 trains in 6 days. Par is 5."]
  expect tab.count(css(".earned")) == 2
}
