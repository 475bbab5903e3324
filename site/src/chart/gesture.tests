import test_tabs { BrowserTab, css, open_blank_tab, open_tab }
import ../helpers { click_at, corners, drag, open_saved, point_at, watch }
import ../rules/game { Game }
import ../rules/train { nonstop }

with test_tabs

fn departures(tab: BrowserTab) -> List<Text> { tab.texts(css(".train text")) }

// This draws the 11:05 down local, and leaves it held twenty minutes later.
fn open_in_a_drag() -> BrowserTab {
  tab = open_tab("/")
  tab.click(css(".roster .local"))
  point_at(tab, 90.0, 5.0)
  tab.pointer_down()
  point_at(tab, 100.0, 5.0)
  point_at(tab, 110.0, 7.0)
  expect departures(tab) == ["11:25"]
  tab
}

test "a stroke on blank paper rules a train, whose kind and direction follow its slope" {
  tab = open_tab("/")
  drag(tab, (60.0, 10.0), (86.0, 6.0))
  expect tab.texts(css("#editor h2")) == ["10:46 up goods"]
  drag(tab, (200.0, 8.0), (186.0, 4.0))
  expect tab.texts(css("#editor h2")) == ["12:56 down express"]
}

test "a whole drag is one step to undo" {
  tab = open_in_a_drag()
  tab.pointer_up()
  expect departures(tab) == ["11:25"]
  tab.click("Undo")
  expect departures(tab) == ["11:05"]
}

test "Escape puts a dragged train back" {
  tab = open_in_a_drag()
  tab.press("escape")
  tab.pointer_up()
  expect departures(tab) == ["11:05"]
}

test "a train that goes in the middle of a drag stays gone" {
  tab = open_in_a_drag()
  tab.press(each("delete", "ctrl+z"))
  point_at(tab, 120.0, 7.0)
  tab.pointer_up()
  expect departures(tab).is_empty()
}

test "a train that's dropped near a sighting snaps to it, and loses its flag" {
  tab = open_tab("/")
  watch(tab, "Home Farm", 11)
  tab.click(css(".roster .goods"))
  expect tab.count(css(".flag")) == 1
  drag(tab, (65.5, 1.5), (77.5, 1.5))
  expect departures(tab) == ["11:05"] and tab.count(css(".flag")) == 0
}

test "the handles at a siding pull a wait out on either side" {
  tab = open_tab("/")
  tab.click(css(".roster .local"))
  drag(tab, (99.0, 6.0), (109.0, 6.0))
  drag(tab, (76.0, 3.0), (70.0, 3.0))
  expect corners(tab, "local")
    == "226.5,40 279.0,130 300.0,130 352.5,220 387.5,220 440.0,310 492.5,400"
}

// This leaves a finger holding the 11:05 down local twenty minutes later.
fn open_in_a_finger_drag() -> BrowserTab {
  tab = open_blank_tab()
  tab.add_touch_screen()
  tab.resize(700, 1000)
  tab.visit("/")
  tab.click(css(".roster .local"))
  tab.finger_down(css("#chart"), 335.0, 190.0)
  for x in [350.0, 380.0, 405.0] { tab.finger_move(css("#chart"), x, 190.0) }
  tab
}

test "a finger drags a train, where it would otherwise scroll the chart" {
  tab = open_in_a_finger_drag()
  tab.finger_up()
  expect departures(tab) == ["11:25"]
}

test "a second finger that brushes the paper doesn't undo a drag" {
  tab = open_in_a_finger_drag()
  tab.finger_down(css("#chart"), 200.0, 350.0, finger: 2)
  tab.finger_up(finger: 2)
  tab.finger_up()
  expect departures(tab) == ["11:25"]
}

test "a drag belongs to its finger, wherever another lands and whichever lifts first" {
  set_time_limit(120s)
  tab = open_in_a_finger_drag()

  // These are on blank paper, on the train and on one of its handles.
  (x, y) = each((200.0, 350.0), (440.0, 250.0), (490.0, 310.0))
  tab.finger_down(css("#chart"), x, y, finger: 2)
  tab.finger_move(css("#chart"), 440.0, 190.0)
  for finger in each([1, 2], [2, 1]) { tab.finger_up(finger: finger) }
  expect tab.texts(css("#editor time")).join(" ")
    == "11:35 11:50 11:50 12:05 12:05 12:20 12:20 12:35"
  expect (tab.value("Wait at"), tab.value("during")) == ("farm", "11")
}

test "a wait snaps to the minute that an inked train clears the stretch" {
  // The goods gets to Barkham at 11:26, and the express is let go there at 11:25.
  tab = open_saved(Game {
    pencil: [nonstop(:express, :up, 646)],
    inked: [nonstop(:goods, :down, 665)],
  })

  click_at(tab, 50.5, 10.5)
  drag(tab, (77.0, 3.0), (89.0, 3.0))
  expect corners(tab, "express") == "181.0,400 212.5,310 244.0,220 275.5,130 321.0,130 352.5,40"
}

test "every gesture snaps to another train, whether that's in pencil or in ink" {
  set_time_limit(120s)
  goods = nonstop(:goods, :down, 665)
  express = nonstop(:express, :up, 640)
  tab = open_saved(
    each(Game { pencil: [express, goods] }, Game { pencil: [express], inked: [goods] })
  )

  // The goods is between the town and Barkham from 11:05 to 11:26. Each gesture ends a minute out.
  drag(tab, (44.5, 10.5), (32.5, 10.5))
  expect tab.texts(css("#editor h2")) == ["10:29 up express"]
  drag(tab, (60.0, 3.0), (89.0, 3.0))
  expect tab.texts(css("#editor time"))[6] == "11:26"
  drag(tab, (87.0, 0.0), (107.0, 4.0))
  expect tab.texts(css("#editor h2")) == ["11:26 down local"]
}
