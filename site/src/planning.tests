// Planning the perfect day, its hints, and running it.
import test_tabs { BrowserTab, becomes_true, css, wait }
import ./helpers { at, charted, click_at, open_saved }

with test_tabs

test "a click on a train's mile plans a race there, and another takes it back" {
  tab = open_saved(charted(:spring, 6))
  click_at(tab, at("10:37:30", 5.5))
  expect tab.attribute(css(".race"), "d") == "M 142.5,190 L 160.0,220"
  expect tab.value("10:10 down local") == "5" and tab.is_visible("1 of 4 races planned")
  click_at(tab, at("10:37:30", 5.5))
  expect tab.count(css(".race")) == 0
}

test "each snag in a plan is explained" {
  tab = open_saved(charted(:spring, 6))
  tab.type("10:10 down local", "11:05 Castle Mound")
  tab.type("10:33 up express", "11:04 Fetcham Siding")
  tab.type("12:21 down express", "12:54 Castle Mound")

  // The express comes first, and leaves her at the farm at 11:07. She pants, and trots six miles.
  expect tab.texts(css(".snag")) == [
    "She gets to Castle Mound at 12:00, 55 minutes late.",
    "She has already raced on that mile.",
  ]
  expect tab.attribute(css(".trot.wrong"), "d") == "M 272.0,190 L 440.0,370 L 247.5,370"
  expect tab.attribute(css(".used.wrong"), "y") == "370"
  tab.type("10:10 down local", "Not raced yet")
  expect tab.count(css(".snag")) == 0
}

test "hints turn a bad plan into a perfect one" {
  tab = open_saved(charted(:spring, 6))
  tab.type("10:10 down local", "10:10 Market Wagging")
  for _ in 0..4 { tab.click("Let Fly pick one") }
  expect tab.is_visible("4 of 4 races planned") and tab.count(css(".snag")) == 0
  expect tab.is_disabled("Let Fly pick one")
}

fn open_with_a_perfect_day() -> BrowserTab {
  tab = open_saved(charted(:spring, 6))
  tab.type("10:10 down local", "10:40 Fetcham Siding")
  tab.type("10:33 up express", "11:04 Fetcham Siding")
  tab.type("11:05 down goods", "11:33 Badger Wood")
  expect tab.is_disabled("Run the day")
  tab.type("12:21 down express", "12:45 Cider Orchard")
  tab
}

test "a day that has a race with every train can't be run if it has a snag" {
  tab = open_with_a_perfect_day()
  expect not tab.is_disabled("Run the day")

  // The first is a mile that she has raced on, and the second is too far from the race before.
  (train, race) = each(
    ("12:21 down express", "12:39 Fetcham Siding"),
    ("11:05 down goods", "11:05 Market Wagging"),
  )
  tab.type(train, race)
  expect tab.is_visible("4 of 4 races planned") and tab.is_disabled("Run the day")
  expect tab.has_text(css(".coach"), "can't manage")
}

test "a perfect day is played out, with the dog beside each train" {
  set_time_limit(120s)
  tab = open_with_a_perfect_day()
  tab.set_frame_rate(10)
  tab.click("Run the day")
  expect becomes_true(10s, () => tab.texts(css(".clock")) == ["10:42"])
  expect tab.count(css(".dog.racing")) == 1 and tab.is_visible("0 of 4 trains raced")
  expect becomes_true(10s, () => tab.is_visible("1 of 4 trains raced"))
  expect becomes_true(60s, () => tab.count(css(".story")) == 1)

  // She trots 1, 1, 1 and 3 miles to her races, and 4 home from the last, which ends at 12:48.
  expect tab.texts(css(".story"))
    == ["Fly raced all 4 trains, covered 14 miles, and was home at 13:25."]
}

test "changing the plan stops the day, and skipping ends it" {
  tab = open_with_a_perfect_day()
  tab.click("Run the day")
  tab.type("12:21 down express", "12:42 Duck Pond")
  expect tab.count(css(".clock, .story")) == 0
  tab.click("Run the day")
  tab.click("Skip to the end")
  expect tab.count(css(".story")) == 1
}

test "a plan that gets the dog home late says so" {
  // This express reaches the port at 13:47, which is seven miles from the farm.
  tab = open_saved(charted(:spring, 7))
  tab.type("12:36 down express", "13:44 Castle Mound")
  expect tab.texts(css(".snag")) == ["She gets to Home Farm at 14:48, 48 minutes late."]
  expect tab.has_text(css(".coach"), "can't manage")
}

test "a hint for the last train leaves the player's other races alone" {
  tab = open_with_a_perfect_day()
  tab.type("12:21 down express", "Not raced yet")
  tab.click("Let Fly pick one")
  expect ["10:10 down local", "10:33 up express", "11:05 down goods"].map(train => tab.value(train))
    == ["6", "5", "4"]
  expect not tab.is_disabled("Run the day") and tab.count(css(".toast")) == 0
}

test "a hint moves only the race that's in the way, and says so" {
  tab = open_with_a_perfect_day()
  tab.type("11:05 down goods", "11:05 Market Wagging")
  tab.click("Let Fly pick one")
  expect tab.has_text(css(".toast"), "moved the one with the 11:05 down goods.")
  expect not tab.is_disabled("Run the day")
}

test "the end of the day doesn't close a new timetable that's being chosen" {
  set_time_limit(120s)
  tab = open_with_a_perfect_day()
  tab.set_frame_rate(10)
  tab.click("Run the day")
  tab.click("New timetable")
  tab.type(css("dialog input"), "12")
  wait(60s)
  expect tab.texts(css("dialog h2")) == ["A new timetable"]
  expect tab.value(css("dialog input")) == "12"
}
