// The line of advice above the chart, while there are trains to find.
import test_tabs { BrowserTab, css, open_tab }
import ./helpers {
  advice, at, click_at, corners, down_goods, down_local, open_saved, saved_game, up_express, watch,
  with_the_express_at,
}
import ./rules/game { Day, Game }
import ./rules/sighting { Watch }
import ./rules/train { Train, nonstop }

with test_tabs

test "the advice follows the chart, and a flagged train can be moved to fit" {
  set_time_limit(120s)
  tab = open_tab("/")
  expect tab.has_text(css(".coach"), "Send her to watch")
  watch(tab, "Home Farm", 11)
  expect tab.has_text(css(".coach"), "Click a hollow dot")
  click_at(tab, at("11:07", 5.0))
  click_at(tab, at("11:40", 5.0))
  expect tab.has_text(css(".coach"), "can't share a stretch")
  tab.click("Hold the up express until 11:26")
  expect tab.has_text(css(".coach"), "more to find")
  watch(tab, "Houndsley Siding", 10)
  expect tab.has_text(css(".coach"), "A red flag")
  tab.click("Move it to fit")
  expect corners(tab, "express")
    == "135.5,400 167.0,310 212.5,310 244.0,220 275.5,130 321.0,130 352.5,40"
}

test "the advice asks about a wait that has no reason" {
  tab = open_tab("/")
  watch(tab, "Market Wagging", 12)
  click_at(tab, at("12:21", 0.0))
  tab.click("Leave Fetcham Siding later")
  expect tab.has_text(css(".coach"), "No train waits for nothing")
}

// All that Fly has seen is the down local setting out at 10:10, so that's drawn beside these.
fn advice_on(guessed: List<Train>, stationmasters_ink: List<Train> = []) -> Text {
  tab = open_saved(Game {
    days: [:watched(Watch { mile: 0, hour: 10 })],
    guessed: guessed + [down_local],
    stationmasters_ink,
  })

  advice(tab)
}

const last_express = nonstop(:express, :down, 800)

test "the advice questions a train that stops at a siding when the track ahead is empty" {
  // It gets to Houndsley at 10:29, and the local doesn't take the stretch ahead until 10:40.
  early = Train { kind: :express, direction: :up, starts: [620, 655, 664, 686] }
  expect advice_on([early, down_goods, last_express]).starts_with("No train waits for nothing")
}

test "the advice questions a wait in the stationmaster's ink, if no drawn train is the reason" {
  // The up express waits at Barkham for the goods, which is drawn an hour late.
  expect advice_on([nonstop(:goods, :down, 725), last_express], stationmasters_ink: [up_express])
    .starts_with("No train waits for nothing")
}

test "the advice questions two goods, when only one runs" {
  expect advice_on([nonstop(:goods, :down, 670), nonstop(:goods, :down, 700), last_express])
    .starts_with("You've drawn more of one kind")
}

test "the advice points to the flag on a second local, when Fly has seen the only one" {
  expect advice_on([nonstop(:local, :down, 670), nonstop(:goods, :down, 700), last_express])
    .starts_with("A red flag marks a train that Fly's notebook rules out.")
}

test "each wrong train is refused, and the advice doesn't then say that everything fits" {
  tab = open_saved(Game {
    guessed: [
      down_local,
      nonstop(:express, :up, 670),
      nonstop(:goods, :down, 706),
      nonstop(:express, :down, 790),
    ],
    days: [:watched(Watch { mile: 0, hour: 10 })],
  })

  expect tab.has_text(css(".coach"), "Everything fits")
  tab.click("Show the stationmaster")
  expect tab.has_text(css("dialog"), "shakes his head at 3 trains")
  tab.click("Back to the line")
  expect tab.count(css(".refusal")) == 3 and tab.has_text(css(".coach"), "may have waited")
}

test "the advice is to watch again while the signalman isn't certain of every train" {
  tab = open_saved(with_the_express_at(646))
  expect advice(tab).ends_with("Watch again to find out.")
  for ending in ["show the stationmaster.", "Watch again to find out."] {
    tab.click("Ask the signalman")
    expect advice(tab).ends_with(ending)
  }
}

test "the advice is to move a train that he rules out, where it would be to show the stationmaster" {
  tab = open_saved(with_the_express_at(631))
  expect advice(tab).starts_with("Move a train that the signalman has ruled out")
  tab.click("Ask the signalman")
  expect advice(tab).ends_with("show the stationmaster.")
}

fn asks_for_pencil(tab: BrowserTab, fault: Str) -> Bool {
  said = advice(tab)
  said.contains(fault) and said.contains("“Back to pencil” first") and not said.contains("handles")
}

test "a flagged train in the player's ink has to go back to pencil first" {
  tab = open_saved(Game { guessed: [nonstop(:goods, :down, 660)] })
  watch(tab, "Home Farm", 11)
  click_at(tab, at("11:10:30", 1.5))
  tab.click("Ink it")
  expect asks_for_pencil(tab, "A red flag")
  tab.click("Back to pencil")
  expect advice(tab)
    == "A red flag marks a train that Fly's notebook rules out. Move it, or pull its ◁ ▷ handles to make it wait at a siding."
}

test "a flagged train in pencil is advised on before one in the player's ink" {
  goods = nonstop(:goods, :down, 660)
  tab = open_saved(Game { guessed: [goods, nonstop(:express, :up, 650)], players_ink: [0] })
  watch(tab, "Home Farm", 11)
  expect tab.count(css(".flag")) == 2 and tab.count(css(".contradiction button")) == 1
  expect tab.has_text(css(".contradiction:has(button)"), "your 10:50 up express")
  expect advice(tab).contains("Move it, or pull its ◁ ▷ handles")

  tab.click("Move it to fit")
  expect saved_game(tab).guessed == [goods, nonstop(:express, :up, 646)]
  expect tab.count(css(".flag")) == 1
    and tab.has_text(css(".contradiction"), "your 11:00 down goods")
  expect asks_for_pencil(tab, "A red flag")
}

// Nothing leaves the town in this hour, or arrives there.
const quiet_day = Day.watched(Watch { mile: 0, hour: 13 })

test "so does a train too many, unless another of its kind is in pencil" {
  guessed = [down_local, nonstop(:local, :down, 680)]
  tab = open_saved(Game { days: [quiet_day], guessed, players_ink: [0, 1] })
  expect asks_for_pencil(tab, "too many of one kind")
  click_at(tab, at(each("10:17:30", "11:27:30"), 1.5))
  tab.click("Back to pencil")
  expect advice(tab) == "You've drawn more of one kind of train than run each day. Rub one out."
}

test "so does one of a clash, unless the other is in pencil" {
  guessed = [nonstop(:express, :up, 646), down_goods]
  tab = open_saved(Game { days: [quiet_day], guessed, players_ink: [0, 1] })
  expect asks_for_pencil(tab, "can't share a stretch")
  click_at(tab, at(each("10:50:30", "12:18:30"), 10.5))
  tab.click("Back to pencil")
  expect advice(tab)
    == "Two trains can't share a stretch, so one of them must wait at a siding. Click it, and pull its ◁ ▷ handles."
}

test "so does a train that the signalman has ruled out, though the others are in pencil" {
  tab = open_saved(Game { ..with_the_express_at(631), players_ink: [3] })
  expect asks_for_pencil(tab, "ruled out")
  click_at(tab, at("10:59:30", 7.5))
  tab.click("Back to pencil")
  expect advice(tab)
    == "Move a train that the signalman has ruled out, or pull its ◁ ▷ handles to change a wait."
}

test "the longest advice fits above the chart on a narrow phone" {
  guessed = [nonstop(:express, :up, 646), down_goods]
  tab = open_saved(Game { days: [quiet_day], guessed, players_ink: [0, 1] })
  tab.resize(320, 700)
  expect tab.bounding_box(css(".coach span")).height <= tab.bounding_box(css(".coach")).height
}
