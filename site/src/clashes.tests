// Two drawn trains on one stretch, and their card's "Hold".
import test_tabs { css, open_tab }
import ./helpers {
  at, click_at, corners, down_local, open_saved, trains_by_medium, up_express, watch,
}
import ./rules/game { Game }
import ./rules/sighting { Watch }
import ./rules/train { Train, nonstop }

with test_tabs

test "two trains on one stretch are pointed out, and one can be held at the siding" {
  tab = open_tab("/")
  watch(tab, "Home Farm", 11)
  click_at(tab, at("11:07", 5.0))
  click_at(tab, at("11:40", 5.0))
  expect tab.texts(css(".clash p")) == [
    "The 11:05 down goods and the 10:46 up express are both between Market Wagging and Barkham Siding at 11:13.",
  ]
  expect tab.attribute(css(".clash-zone"), "transform") == "translate(275.5,40)"
  expect tab.attribute(css(".clash-zone"), "width") == "31.5"
  tab.click("Hold the up express until 11:26")
  expect corners(tab, "express") == "181.0,400 212.5,310 244.0,220 275.5,130 321.0,130 352.5,40"
  expect tab.count(css(".finding")) == 0
}

test "every pair of trains on one stretch is pointed out, whether in pencil or in the stationmaster's ink" {
  tab = open_saved(Game {
    guessed: [nonstop(:goods, :down, 600), nonstop(:express, :up, 610), nonstop(:local, :up, 640)],
    stationmasters_ink: [down_local],
  })

  expect tab.texts(css(".clash p")) == [
    "The 10:00 down goods and the 10:10 up express are both between Barkham Siding and Fetcham Siding at 10:28.",
    "The 10:00 down goods and the 10:40 up local are both between Fetcham Siding and Houndsley Siding at 10:55.",
    "The 10:00 down goods and the 10:10 down local are both between Market Wagging and Barkham Siding at 10:10.",
    "The 10:10 down local and the 10:10 up express are both between Barkham Siding and Fetcham Siding at 10:28.",
  ]
  expect tab.count(css(".clash-zone")) == 4

  // The third has no button, since the train that would have to wait is in the stationmaster's ink.
  expect tab.texts(css(".clash button")) == [
    "Hold the up express until 10:42",
    "Hold the up local until 11:03",
    "Hold the up express until 10:40",
  ]
}

test "a replay offers no hold that would take a train off its sighting" {
  // The express passes the farm at 11:07, as Fly saw, while this goods is on its stretch.
  tab = open_saved(Game {
    days: [:watched(Watch { mile: 5, hour: 11 })],
    guessed: [nonstop(:express, :up, 646), nonstop(:goods, :down, 640)],
  })

  expect tab.count(css(".clash")) == 1 and tab.count(css(".clash button")) == 0
  tab.click("Replay for free")
  expect tab.count(css(".clash")) == 1 and tab.count(css(".clash button")) == 0
}

test "no hold is offered that would swap a train's sighting for another from the same watch" {
  set_time_limit(120s)
  local = Train { kind: :local, direction: :down, starts: [695, 717, 732, 747] }
  tab = open_saved(Game { season: :summer, number: 148, guessed: [local] })
  watch(tab, "Market Wagging", 12)
  click_at(tab, at("12:20", 0.0, season: :summer))
  expect tab.texts(css(".clash p")) == [
    "The 11:35 down local and the 11:44 up express are both between Barkham Siding and Fetcham Siding at 12:02.",
  ]
  expect tab.count(css(".clash button")) == 0
}

test "a clash's card stays, but offers to hold only a train that's in pencil" {
  tab = open_saved(Game { guessed: [up_express, nonstop(:goods, :down, 670)] })
  hold: List<Text> = ["Hold the up express until 11:31"]
  expect tab.texts(css(".clash button")) == hold
  click_at(tab, at("10:37:30", 10.5))
  tab.click("Ink it")
  expect tab.count(css(".clash")) == 1 and tab.count(css(".clash button")) == 0
  tab.click("Back to pencil")
  expect tab.texts(css(".clash button")) == hold

  // The player's ink on the other train doesn't stop this one from waiting for it.
  click_at(tab, at("12:23:30", 10.5))
  tab.click("Ink it")
  tab.click(hold[0])
  expect trains_by_medium(tab) == "pencil 10:33, players_ink 11:10"
    and tab.count(css(".clash")) == 0
}
