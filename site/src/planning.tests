import test_tabs { css }
import ./helpers { click_at, open_charted }

with test_tabs

test "a click on a train's mile plans a race there, and another takes it back" {
  tab = open_charted(:spring, 6)
  click_at(tab, 37.5, 5.5)
  expect tab.attribute(css(".race"), "d") == "M 142.5,190 L 160.0,220"
  expect tab.value("10:10 down local") == "5" and tab.is_visible("1 of 4 races planned")
  click_at(tab, 37.5, 5.5)
  expect tab.count(css(".race")) == 0
}

test "each snag in a plan is explained" {
  tab = open_charted(:spring, 6)
  tab.type("10:10 down local", "11:05 Castle Mound")
  tab.type("10:33 up express", "11:04 Fetcham Siding")
  tab.type("12:21 down express", "12:54 Castle Mound")

  // The express comes first, and leaves her at the farm at 11:07. She pants, and trots six miles.
  expect tab.texts(css(".snag")) == [
    "She gets to Castle Mound at 12:00, 55 minutes late.",
    "She has already raced on that mile.",
  ]
  expect tab.attribute(css(".trot.wrong"), "d") == "M 272.0,190 L 440.0,370 L 247.5,370"
  expect tab.attribute(css(".used.wrong"), "y") == "370"
  tab.type("10:10 down local", "Not raced yet")
  expect tab.count(css(".snag")) == 0
}

test "hints turn a bad plan into a perfect one" {
  tab = open_charted(:spring, 6)
  tab.type("10:10 down local", "10:10 Market Wagging")
  for _ in 0..4 { tab.click("Let Fly pick one") }
  expect tab.is_visible("4 of 4 races planned") and tab.count(css(".snag")) == 0
  expect tab.is_disabled("Let Fly pick one")
}
