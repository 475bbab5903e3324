import test_tabs { BrowserTab, css, open_tab }
import ./helpers { draw_every_train, watch }

with test_tabs

const local_times = "10:10 10:25 10:25 10:40 10:40 10:55 10:55 11:10"

// This draws the 10:10 down local from its sighting, and inks it.
fn open_with_an_inked_local() -> BrowserTab {
  tab = open_tab("/")
  watch(tab, "Home Farm", 10)
  tab.click("Draw it")
  tab.click("Ink it")
  tab
}

fn times(tab: BrowserTab) -> Text { tab.texts(css("#editor time")).join(" ") }

test "inking a train costs no day, and no key or button then changes it" {
  tab = open_with_an_inked_local()
  expect tab.is_visible("Day 2") and tab.is_visible("Drawn")
  expect tab.texts(css(".roster .local b")) == ["1 of 1"]
  expect tab.texts(css("#editor button")) == ["Back to pencil"] and tab.is_focused("Back to pencil")
  for key in ["left", "right", "delete", "backspace"] {
    tab.press(key)
    expect tab.texts(css("#editor h2")) == ["10:10 down local"] and times(tab) == local_times
  }

  // None of those keys was a step to undo.
  tab.click("Undo")
  expect tab.is_visible("Ink it") and times(tab) == local_times
}

test "a train's name in the timetable opens its panel, from which it goes back to pencil" {
  tab = open_with_an_inked_local()
  tab.reload()
  tab.click("Timetable")
  tab.click("10:10 down local")
  expect times(tab) == local_times
  tab.click("Back to pencil")
  tab.click("Undo")
  expect tab.is_visible("Back to pencil")
  tab.click("Redo")
  tab.click("Leave Market Wagging later")
  expect tab.texts(css("#editor h2")) == ["10:11 down local"]
}

test "only the stationmaster completes the chart, and the player's ink costs no bone" {
  set_time_limit(120s)
  tab = open_tab("/")
  draw_every_train(tab)
  tab.click("Timetable")
  for name in ["10:10 down local", "10:33 up express", "11:05 down goods", "12:21 down express"] {
    tab.click(name)
    tab.click("Ink it")
  }

  expect tab.is_visible("Day 4") and not tab.is_visible("Run the day")
  expect tab.has_text(css(".coach"), "show the stationmaster")
  tab.click("Show the stationmaster")
  expect tab.texts(css("dialog .score")) == ["You charted 4 trains in 3 days. Par is 5."]
  expect tab.count(css(".earned")) == 3
  tab.click("Plan her perfect day")
  expect tab.is_visible("Run the day")
}
