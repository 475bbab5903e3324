// Dragging a train or its handles, and ruling a new one across the paper.
import test_tabs { BrowserTab, css, open_tab }
import ./helpers {
  at, click_at, corners, departures, down_goods, drag, finger_at, next_watch, open_on_a_phone,
  open_saved, point_at, press_at, saved_game, selected, slide_to, times, watch,
}
import ./rules/game { Game }
import ./rules/train { nonstop }

with test_tabs

// This draws the 11:05 down local, and leaves it held twenty minutes later.
fn open_in_a_drag() -> BrowserTab {
  tab = open_tab("/")
  tab.click(css(".roster .local"))
  press_at(tab, at("11:30", 5.0))
  point_at(tab, at("11:40", 5.0))
  point_at(tab, at("11:50", 7.0))
  expect departures(tab) == ["11:25"]
  tab
}

test "a stroke on blank paper rules a train, whose kind and direction follow its slope" {
  tab = open_tab("/")
  drag(tab, at("11:00", 10.0), at("11:26", 6.0))
  expect selected(tab) == "10:46 up goods"
  drag(tab, at("13:20", 8.0), at("13:06", 4.0))
  expect selected(tab) == "12:56 down express"
}

test "a stroke of under a mile rules no train, and picks the watch where it began" {
  tab = open_tab("/")
  at_the_orchard = at("12:10", 8.0)
  drag(tab, at_the_orchard, at("13:10", 8.5))
  expect departures(tab) == [] and tab.is_disabled("Undo") and next_watch(tab) == "orchard 12"
  drag(tab, at_the_orchard, at("12:20", 10.0))
  expect selected(tab) == "11:30 down local"
  expect saved_game(tab).guessed == [nonstop(:local, :down, 690)]
}

test "a whole drag is one step to undo" {
  tab = open_in_a_drag()
  tab.pointer_up()
  expect departures(tab) == ["11:25"]
  tab.click("Undo")
  expect departures(tab) == ["11:05"]
}

test "Escape puts a dragged train back" {
  tab = open_in_a_drag()
  tab.press("escape")
  tab.pointer_up()
  expect departures(tab) == ["11:05"]
}

test "a train that goes in the middle of a drag stays gone" {
  tab = open_in_a_drag()
  tab.press(each("delete", "ctrl+z"))
  point_at(tab, at("12:00", 7.0))
  tab.pointer_up()
  expect departures(tab).is_empty()
}

test "a train that's dropped near a sighting snaps to it, and loses its flag" {
  tab = open_tab("/")
  watch(tab, "Home Farm", 11)
  tab.click(css(".roster .goods"))
  expect tab.count(css(".flag")) == 1
  drag(tab, at("11:05:30", 1.5), at("11:17:30", 1.5))
  expect departures(tab) == ["11:05"] and tab.count(css(".flag")) == 0
}

test "the handles at a siding pull a wait out on either side" {
  tab = open_tab("/")
  tab.click(css(".roster .local"))
  drag(tab, at("11:39", 6.0), at("11:49", 6.0))
  drag(tab, at("11:16", 3.0), at("11:10", 3.0))
  expect corners(tab, "local")
    == "226.5,40 279.0,130 300.0,130 352.5,220 387.5,220 440.0,310 492.5,400"
}

// This leaves a finger holding the 11:05 down local twenty minutes later.
fn open_in_a_finger_drag() -> BrowserTab {
  tab = open_on_a_phone(Game {}, size: (700, 1000))
  tab.click(css(".roster .local"))
  finger_at(tab, at("11:30", 5.0))
  for time in ["11:34", "11:43", "11:50"] { slide_to(tab, at(time, 5.0)) }
  tab
}

test "a finger drags a train, where it would otherwise scroll the chart" {
  tab = open_in_a_finger_drag()
  tab.finger_up()
  expect departures(tab) == ["11:25"]
}

test "a second finger that brushes the paper doesn't undo a drag" {
  tab = open_in_a_finger_drag()
  finger_at(tab, at("10:51:30", 10.3), finger: 2)
  tab.finger_up(finger: 2)
  tab.finger_up()
  expect departures(tab) == ["11:25"]
}

test "a drag belongs to its finger, wherever another lands and whichever lifts first" {
  set_time_limit(120s)
  tab = open_in_a_finger_drag()

  // These are on blank paper, on the train and on one of its handles.
  finger_at(tab, each(at("10:51:30", 10.3), at("12:00", 7.0), at("12:14:20", 9.0)), finger: 2)
  slide_to(tab, at("12:00", 5.0))
  for finger in each([1, 2], [2, 1]) { tab.finger_up(finger: finger) }
  expect times(tab) == "11:35 11:50 11:50 12:05 12:05 12:20 12:20 12:35"
  expect next_watch(tab) == "farm 11"
}

test "a wait snaps to the minute that a train in the stationmaster's ink clears the stretch" {
  // The goods gets to Barkham at 11:26, and the express is let go there at 11:25.
  tab = open_saved(Game {
    guessed: [nonstop(:express, :up, 646)],
    stationmasters_ink: [down_goods],
  })

  click_at(tab, at("10:50:30", 10.5))
  drag(tab, at("11:17", 3.0), at("11:29", 3.0))
  expect corners(tab, "express") == "181.0,400 212.5,310 244.0,220 275.5,130 321.0,130 352.5,40"
}

test "every gesture snaps to another train, whether that's in pencil or in the stationmaster's ink" {
  set_time_limit(120s)
  express = nonstop(:express, :up, 640)
  tab = open_saved(
    each(
      Game { guessed: [express, down_goods] },
      Game { guessed: [express], stationmasters_ink: [down_goods] },
    )
  )

  // The goods is between the town and Barkham from 11:05 to 11:26. Each gesture ends a minute out.
  drag(tab, at("10:44:30", 10.5), at("10:32:30", 10.5))
  expect selected(tab) == "10:29 up express"
  drag(tab, at("11:00", 3.0), at("11:29", 3.0))
  expect tab.texts(css("#editor time"))[6] == "11:26"
  drag(tab, at("11:27", 0.0), at("11:47", 4.0))
  expect selected(tab) == "11:26 down local"
}
