// The flags on a train that the notebook rules out, and their "Move it to fit".
import test_tabs { BrowserTab, css, open_tab }
import ./helpers { at, click_at, departures, down_goods, open_saved, selected, up_express, watch }
import ./rules/game { Game }
import ./rules/sighting { Watch }
import ./rules/train { Train, nonstop }

with test_tabs

// At 11:00 she sees the up express pass at 11:07, and the day's only goods at 11:40.
const farm_at_11 = Watch { mile: 5, hour: 11 }

// At 12:00 she sees the down express pass at 12:36.
const farm_at_12 = Watch { mile: 5, hour: 12 }

fn open_after(
  watch: Watch,
  guessed: List<Train>,
  stationmasters_ink: List<Train> = [],
) -> BrowserTab {
  open_saved(Game { days: [:watched(watch)], guessed, stationmasters_ink })
}

fn cards(tab: BrowserTab) -> List<Text> { tab.texts(css(".contradiction p")) }

test "a drawn train that contradicts a sighting is flagged with that sighting" {
  tab = open_tab("/")
  tab.click(css(".roster .goods"))
  tab.click("Watch the line")
  expect tab.count(css(".flag")) == 0
  tab.click("Skip to the end")
  expect cards(tab) == [
    "At Home Farm, your 10:55 down goods passed at 11:30. On day 1, the down goods passed at 11:40.",
  ]
  expect tab.attribute(css(".flag"), "transform") == "translate(335.0,190)"
  expect tab.attribute(css(".flag circle"), "cx") == "35"
}

test "every train is flagged by every day that it contradicts, even while another watch plays" {
  set_time_limit(120s)
  tab = open_saved(Game {
    days: [
      :watched(Watch { mile: 5, hour: 11 }),
      :asked,
      :watched(Watch { mile: 12, hour: 12 }),
      :watched(Watch { mile: 0, hour: 13 }),
    ],
    guessed: [nonstop(:goods, :down, 655), nonstop(:express, :down, 742)],
  })

  flags: List<Text> = [
    "At Home Farm, your 10:55 down goods passed at 11:30. On day 1, the down goods passed at 11:40.",
    "At Port Biscuit, your 10:55 down goods arrived at 12:19. On day 3, the down goods arrived at 12:29.",
    "At Port Biscuit, your 12:22 down express arrived at 12:58. On day 3, the down express arrived at 12:57.",
  ]
  expect cards(tab) == flags and tab.count(css(".flag")) == 3
  tab.type("Wait at", "Duck Pond")
  tab.click("Watch the line")
  expect cards(tab) == flags and tab.count(css(".flag")) == 3
  tab.click("Skip to the end")
  expect tab.texts(css(".contradiction b"))[2] == "On day 5, the down goods passed at 11:54."
  expect tab.count(css(".flag")) == 4
}

test "a train that's drawn through an empty hour is flagged with that hour" {
  tab = open_tab("/")
  watch(tab, "Home Farm", 13)
  tab.click(css(".roster .express"))
  expect tab.texts(css(".contradiction b")) == ["On day 1, nothing came during 13:00–14:00."]
}

test "the only goods is flagged with the one that Fly saw, though it stays out of her hour" {
  (train, name) = each(
    (nonstop(:goods, :down, 685), "11:25 down goods"),
    (nonstop(:goods, :down, 705), "11:45 down goods"),
    (nonstop(:goods, :up, 720), "12:00 up goods"),
  )

  tab = open_after(farm_at_11, [train])
  expect cards(tab) == [
    "On day 1, at Home Farm, the down goods passed at 11:40. That's the only goods that the stationmaster hasn't inked, so your {name} would have to do just that, and it doesn't.",
  ]
  expect tab.count(css(".flag")) == 1
}

test "a goods that comes by in the last minute of her hour has just the flag for that" {
  expect cards(open_after(farm_at_11, [nonstop(:goods, :down, 684)])) == [
    "At Home Farm, your 11:24 down goods passed at 11:59. On day 1, the down goods passed at 11:40.",
  ]
}

test "a train that misses its sighting is tied to it on the chart, and can be moved to fit" {
  tab = open_after(farm_at_11, [nonstop(:goods, :down, 705)])

  // It passes the farm at 12:20, which is 40 minutes late.
  expect tab.attribute(css(".flag"), "transform") == "translate(510.0,190)"
  expect tab.attribute(css(".flag circle"), "cx") == "-140"
  tab.click("Move it to fit")
  expect selected(tab) == "11:05 down goods"
  expect tab.count(css(".flag, .contradiction")) == 0
}

test "an express isn't flagged for missing a sighting until the other one is in the stationmaster's ink" {
  tab = open_after(farm_at_12, [nonstop(:express, :down, 780), up_express])
  expect tab.count(css(".flag, .contradiction")) == 0
  tab.click("Show the stationmaster")
  tab.click("Back to the line")
  expect cards(tab) == [
    "On day 1, at Home Farm, the down express passed at 12:36. That's the only express that the stationmaster hasn't inked, so your 13:00 down express would have to do just that, and it doesn't.",
  ]
}

test "a pencil copy of a train in the stationmaster's ink isn't flagged" {
  tab = open_after(farm_at_12, [up_express], stationmasters_ink: [up_express])
  expect tab.count(css(".train")) == 2 and tab.count(css(".flag, .contradiction")) == 0
}

test "a train on the stretch that Fly's express had is flagged with it, drawn or not" {
  (departure, times) = each((620, "10:50 to 11:05"), (624, "10:54 to 11:09"))
  local = nonstop(:local, :up, departure)
  tab = open_after(farm_at_11, each([local], [local, nonstop(:express, :up, 646)]))
  expect cards(tab) == [
    "On day 1, at Home Farm, the up express passed at 11:07. So the track between Barkham Siding and Fetcham Siding was taken from 11:04 to 11:13. Your 10:{departure - 600} up local is on it from {times}, and two trains can't share it.",
  ]
  expect tab.count(css(".flag")) == 1 and not tab.is_visible("Move it to fit")
  expect tab.has_text(css(".coach"), "A red flag")
}

test "a train that clears the stretch as Fly's express enters isn't flagged, nor is the express" {
  tab = open_after(farm_at_11, [nonstop(:local, :up, 619), nonstop(:express, :up, 646)])
  expect tab.count(css(".train")) == 2 and tab.count(css(".flag, .contradiction")) == 0
}

test "an arrival at a siding shows that the stretch behind was taken" {
  tab = open_after(Watch { mile: 3, hour: 11 }, [nonstop(:local, :down, 635)])
  expect cards(tab) == [
    "On day 1, at Barkham Siding, the up express waited from 11:13 to 11:26. So the track between Barkham Siding and Fetcham Siding was taken from 11:04 to 11:13. Your 10:35 down local is on it from 10:50 to 11:05, and two trains can't share it.",
  ]

  // It passes Barkham at 10:50, which is 23 minutes before the express gets there.
  expect tab.attribute(css(".flag"), "transform") == "translate(195.0,130)"
  expect tab.attribute(css(".flag circle"), "cx") == "80.5"
  tab.click("Timetable")
  tab.click("10:35 down local")
  tab.click("Leave Market Wagging earlier")
  expect tab.count(css(".flag, .contradiction")) == 0
}

test "a train that's in the way of the one that it's meant for can be moved to fit" {
  tab = open_after(farm_at_11, [nonstop(:express, :up, 638)])
  expect tab.has_text(css(".contradiction"), "was taken from 11:04 to 11:13")
  tab.click("Move it to fit")
  expect selected(tab) == "10:46 up express" and tab.count(css(".flag")) == 0
}

test "no flag shows while its watch plays, whatever its reason" {
  tab = open_saved(Game { guessed: [nonstop(:goods, :down, 705), nonstop(:local, :up, 624)] })
  for control in ["Watch the line", "Replay for free"] {
    tab.click(control)
    expect tab.count(css(".flag, .contradiction")) == 0
    tab.click("Skip to the end")
    expect tab.count(css(".flag")) == 2 and cards(tab).size == 2
  }
}

test "a train isn't offered a move onto a sighting until the train that has it is rubbed out" {
  tab = open_after(farm_at_11, [down_goods, nonstop(:goods, :down, 675)])
  flagged: List<Text> = [
    "At Home Farm, your 11:15 down goods passed at 11:50. On day 1, the down goods passed at 11:40.",
  ]
  expect cards(tab) == flagged and not tab.is_visible("Move it to fit")
  tab.click("Timetable")
  tab.click("11:05 down goods")
  tab.click("Rub out")
  expect cards(tab) == flagged and tab.is_visible("Move it to fit")
}

test "a train isn't offered a move onto the sighting of one in the stationmaster's ink" {
  tab = open_after(farm_at_11, [nonstop(:goods, :down, 675)], stationmasters_ink: [down_goods])
  expect cards(tab).size == 1 and not tab.is_visible("Move it to fit")
}

test "a real train that only lacks a wait isn't offered a move onto another's sightings" {
  set_time_limit(120s)
  tab = open_saved(Game { season: :harvest, number: 1 })
  watch(tab, "Fetcham Siding", 14)
  click_at(tab, at("14:36", 6.0, season: :harvest))
  watch(tab, "Long Pasture", 14)
  expect cards(tab) == [
    "At Long Pasture, your 14:06 down local passed at 14:56. On day 2, the down local passed at 14:22.",
  ]
  expect tab.count(css(".contradiction button")) == 0
}

test "a train that fits no sighting yet is still offered a move" {
  tab = open_saved(Game { guessed: [nonstop(:goods, :down, 660)] })
  watch(tab, "Home Farm", 11)
  tab.click("Move it to fit")
  expect departures(tab) == ["11:05"]
}

test "a wrong train keeps its flag in the player's ink, but isn't offered a move" {
  tab = open_tab("/")
  watch(tab, "Home Farm", 11)
  tab.click(css(".roster .goods"))
  expect tab.is_visible("Move it to fit")
  tab.click("Ink it")
  expect tab.count(css(".flag")) == 1 and tab.count(css(".contradiction")) == 1
  expect not tab.is_visible("Move it to fit")
}
