import test_tabs { BrowserTab, css }
import ./helpers { open_saved }
import ./rules/game { Game }
import ./rules/sighting { Watch }
import ./rules/train { Train, nonstop }

with test_tabs

// At 11:00 she sees the up express pass at 11:07, and the day's only goods at 11:40.
const farm_at_11 = Watch { mile: 5, hour: 11 }

// At 12:00 she sees the down express pass at 12:36.
const farm_at_12 = Watch { mile: 5, hour: 12 }

const up_express = Train { kind: :express, direction: :up, starts: [633, 655, 664, 686] }

fn open_after(watch: Watch, pencil: List<Train>, inked: List<Train> = []) -> BrowserTab {
  open_saved(Game { days: [:watched(watch)], pencil, inked })
}

fn cards(tab: BrowserTab) -> List<Text> { tab.texts(css(".contradiction p")) }

test "the only goods is flagged with the one that Fly saw, though it stays out of her hour" {
  (train, name) = each(
    (nonstop(:goods, :down, 685), "11:25 down goods"),
    (nonstop(:goods, :down, 705), "11:45 down goods"),
    (nonstop(:goods, :up, 720), "12:00 up goods"),
  )

  tab = open_after(farm_at_11, [train])
  expect cards(tab) == [
    "On day 1, at Home Farm, the down goods passed at 11:40. That's the only goods that isn't in ink, so your {name} would have to do just that, and it doesn't.",
  ]
  expect tab.count(css(".flag")) == 1
}

test "a goods that comes by in the last minute of her hour has just the flag for that" {
  expect cards(open_after(farm_at_11, [nonstop(:goods, :down, 684)])) == [
    "At Home Farm, your 11:24 down goods passed at 11:59. On day 1, the down goods passed at 11:40.",
  ]
}

test "a train that misses its sighting is tied to it on the chart, and can be moved to fit" {
  tab = open_after(farm_at_11, [nonstop(:goods, :down, 705)])

  // It passes the farm at 12:20, which is 40 minutes late.
  expect tab.attribute(css(".flag"), "transform") == "translate(510.0,190)"
  expect tab.attribute(css(".flag circle"), "cx") == "-140"
  tab.click("Move it to fit")
  expect tab.texts(css("#editor h2")) == ["11:05 down goods"]
  expect tab.count(css(".flag, .contradiction")) == 0
}

test "an express isn't flagged for missing a sighting until the other one is in ink" {
  tab = open_after(farm_at_12, [nonstop(:express, :down, 780), up_express])
  expect tab.count(css(".flag, .contradiction")) == 0
  tab.click("Show the stationmaster")
  tab.click("Back to the line")
  expect cards(tab) == [
    "On day 1, at Home Farm, the down express passed at 12:36. That's the only express that isn't in ink, so your 13:00 down express would have to do just that, and it doesn't.",
  ]
}

test "a pencil copy of an inked train isn't flagged" {
  tab = open_after(farm_at_12, [up_express], inked: [up_express])
  expect tab.count(css(".train")) == 2 and tab.count(css(".flag, .contradiction")) == 0
}
