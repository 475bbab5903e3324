// The page as a whole. Each of its subjects has a file of its own beside this one.
import test_tabs { css, in_row, open_tab }
import ./helpers { charted, departures, open_saved, watch }

with test_tabs

test "the example in README.md plays as it's shown" {
  set_time_limit(120s)
  tab = open_tab("/")
  expect tab.is_visible("Spring No. 6 · par 5 days")
  expect tab.texts(css(".roster b")) == ["0 of 2", "0 of 1", "0 of 1"]

  watch(tab, "Houndsley Siding", 10)
  tab.click(in_row("waited from 10:42 to 10:55", "Draw it"))
  expect tab.texts(css(".finding h3")) == ["What is it waiting for?"]
  tab.click(in_row("passed at 10:55", "Draw it"))
  expect departures(tab) == ["10:33", "10:10"] and tab.count(css(".finding")) == 0

  watch(tab, "Home Farm", 11)
  expect tab.texts(css("#notebook tr"))[1]
    == "Home Farm 11:00–12:00 up express passed at 11:07 Drawn 2"
  tab.click(in_row("passed at 11:40", "Draw it"))
  expect tab.texts(css(".finding h3")) == ["Two trains on one track"]
  tab.click("Hold the up express until 11:26")

  watch(tab, "Market Wagging", 12)
  tab.click(in_row("set out at 12:21", "Draw it"))

  tab.click("Show the stationmaster")
  expect tab.texts(css(".score")) == ["You charted 4 trains in 3 days. Par is 5."]
  expect tab.count(css(".earned")) == 3
  tab.click("Plan her perfect day")

  tab.type("10:10 down local", "10:40 Fetcham Siding")
  tab.type("10:33 up express", "11:04 Fetcham Siding")
  tab.type("11:05 down goods", "11:33 Badger Wood")
  tab.type("12:21 down express", "12:45 Cider Orchard")
  tab.click("Run the day")
  tab.click("Skip to the end")
  expect tab.texts(css(".story"))
    == ["Fly raced all 4 trains, covered 14 miles, and was home at 13:25."]
  expect tab.count(css(".earned")) == 3
}

test "the help gives the trains' speeds, and says what every wait is like" {
  tab = open_tab("/")
  tab.click("How to play")
  expect tab.has_text(css("dialog"), "an express 3 minutes, a local 5 and a goods 7")
  expect tab.has_text(css("dialog"), "before the wait began, and clears it as the wait ends")
  tab.click("Off we go")
  expect tab.count(css("dialog")) == 0
}

test "random clicks and keys break nothing, while charting or while planning" {
  set_time_limit(5m)
  tab = if each(true, false) { open_tab("/") } else { open_saved(charted(:harvest, 42)) }
  tab.set_frame_rate(4)
  tab.run_random_steps(60)
}
