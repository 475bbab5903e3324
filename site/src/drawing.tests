// Drawing a train from a sighting or with a button. Ruling one across the paper is in
// dragging.tests.
import test_tabs { becomes_true, css, in_row, open_tab }
import ./helpers {
  at, click_at, corners, departures, next_watch, open_saved, selected, start, times, watch,
}
import ./rules/game { Game }

with test_tabs

test "a click on a sighting draws a train through it" {
  tab = open_tab("/")
  watch(tab, "Houndsley Siding", 10)
  click_at(tab, at("10:42", 9.0))
  expect corners(tab, "express") == "135.5,400 167.0,310 212.5,310 244.0,220 275.5,130 307.0,40"
  expect tab.count(css(".sighting.explained")) == 1
  expect tab.texts(css(".roster b")) == ["1 of 2", "0 of 1", "0 of 1"]
  tab.click("Timetable")
  expect tab.texts(css("#timetable td"))
    == ["10:33 up express", "11:22", "11:13", "11:04", "10:42–10:55", "10:33"]
}

test "a second click on a sighting doesn't draw its train twice" {
  tab = open_tab("/")
  watch(tab, "Home Farm", 11)
  for _ in 0..2 { click_at(tab, at("11:40", 5.0)) }
  expect tab.count(css(".train")) == 1
}

test "a train can be drawn from the notebook, and rubbed out from the timetable" {
  tab = open_tab("/")
  watch(tab, "Home Farm", 11)
  tab.click(in_row("down goods", "Draw it"))
  tab.click(in_row("up express", "Draw it"))
  tab.reload()
  tab.click("Timetable")
  tab.click("11:05 down goods")
  tab.click("Rub out")
  expect departures(tab) == ["10:46"]
}

test "a train that was seen for only part of its wait is drawn waiting to the edge of the hour" {
  set_time_limit(120s)
  tab = open_saved(Game { number: 2 })
  watch(tab, "Fetcham Siding", 11)
  tab.click(in_row("stopped at 11:50 and stayed", "Draw it"))
  expect selected(tab) == "11:32 down express"
  expect times(tab) == "11:32 11:41 11:41 11:50 12:00 12:09 12:09 12:18"

  start(tab, "spring", "2")
  watch(tab, "Fetcham Siding", 12)
  tab.click(in_row("was waiting, and left at 12:07", "Draw it"))
  expect selected(tab) == "11:41 down express"
  expect times(tab) == "11:41 11:50 11:50 11:59 12:07 12:16 12:16 12:25"
}

test "a kind's button draws a train that arrives before the line closes, and can go no later" {
  tab = open_tab("/")
  click_at(tab, at("13:30", 0.0))
  expect next_watch(tab) == "town 13"
  tab.click(css(".roster .goods"))
  latest = "12:35 12:56 12:56 13:17 13:17 13:38 13:38 13:59"
  expect selected(tab) == "12:35 down goods" and times(tab) == latest
  tab.press("right")
  expect times(tab) == latest
  tab.click("Undo")
  expect departures(tab) == []
}

test "no more trains can be drawn than run" {
  tab = open_tab("/")
  for _ in 0..5 { tab.click(css(".roster .local")) }
  expect tab.count(css(".train")) == 4 and tab.has_text(css(".toast"), "Only 4 trains run")
}

test "a train that's drawn while Fly watches it wait isn't offered to be drawn again" {
  set_time_limit(120s)
  tab = open_tab("/")
  tab.set_frame_rate(10)
  tab.type("Wait at", "Houndsley Siding")
  tab.type("during", "10:00–11:00")
  tab.click("Watch the line")
  expect becomes_true(10s, () => tab.is_visible("stopped at 10:42 and stayed"))
  tab.click("Draw it")
  expect tab.is_visible("stopped at 10:42 and stayed")
  expect tab.is_visible("Drawn") and tab.count(css(".sighting.explained")) == 1
}
