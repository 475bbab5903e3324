// Changing the selected train with its panel or the keys, and Undo and Redo.
import test_tabs { BrowserTab, css, open_tab }
import ./helpers { at, click_at, departures, selected, times, watch }

with test_tabs

// This draws the 11:05 down local, which passes the farm at 11:30.
fn open_with_a_local() -> BrowserTab {
  tab = open_tab("/")
  tab.click(css(".roster .local"))
  tab
}

test "the card's buttons hold a train at a siding, from either side" {
  tab = open_with_a_local()
  expect times(tab) == "11:05 11:20 11:20 11:35 11:35 11:50 11:50 12:05"
  tab.click("Leave Houndsley Siding later")
  tab.click("Reach Barkham Siding earlier")
  tab.click("Leave Fetcham Siding earlier")
  expect times(tab) == "11:04 11:19 11:20 11:35 11:35 11:50 11:51 12:06"
  tab.click("Turn round")
  expect selected(tab) == "11:04 up local"
  expect tab.texts(css("#editor .place"))
    == ["Port Biscuit", "Houndsley", "Fetcham", "Barkham", "Market Wagging"]
}

test "a train that's turned round keeps its times, so its wait moves to another siding" {
  tab = open_tab("/")
  watch(tab, "Houndsley Siding", 10)
  click_at(tab, at("10:42", 9.0))
  tab.click("Turn round")
  expect selected(tab) == "10:33 down express" and tab.count(css(".flag")) == 0
  expect times(tab) == "10:33 10:42 10:55 11:04 11:04 11:13 11:13 11:22"
  expect tab.texts(css("#editor .place.kind")) == ["Barkham"]
  expect tab.texts(css("#editor .place")).last() == "Port Biscuit"
  tab.click("Undo")
  expect selected(tab) == "10:33 up express"
  expect times(tab) == "10:33 10:42 10:55 11:04 11:04 11:13 11:13 11:22"
  expect tab.texts(css("#editor .place.kind")) == ["Houndsley"]
}

test "the keys move a train and rub it out, and each change can be undone" {
  tab = open_with_a_local()
  tab.press("right")
  tab.press(each("delete", "backspace"))
  expect tab.count(css(".train")) == 0
  tab.click("Undo")
  expect departures(tab) == ["11:06"]
  tab.press("ctrl+z")
  expect departures(tab) == ["11:05"]
  tab.click("Redo")
  expect departures(tab) == ["11:06"]
}

test "the left key moves a train earlier, and a key redoes that" {
  tab = open_with_a_local()
  tab.press("left")
  tab.press("ctrl+z")
  expect departures(tab) == ["11:05"]
  tab.press("ctrl+shift+z")
  expect departures(tab) == ["11:04"]
}

test "the arrow keys don't move a train while they're working the tabs" {
  tab = open_with_a_local()
  tab.press_in("Fly's notebook", "right")
  expect tab.count(css("#timetable")) == 1 and departures(tab) == ["11:05"]
}

test "an undo that brings back a train doesn't pass the selection to it" {
  tab = open_with_a_local()
  tab.click(css(".roster .goods"))
  tab.click("Timetable")
  tab.click("11:05 down local")
  tab.click("Rub out")
  tab.click("10:55 down goods")
  expect tab.count(css("#editor")) == 1
  tab.click("Undo")
  expect tab.count(css("#editor")) == 0 and tab.count(css(".train")) == 2
}
