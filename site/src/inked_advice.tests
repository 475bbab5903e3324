// What the advice says when the train that's at fault is in the player's ink.
import test_tabs { BrowserTab, css }
import ./helpers { advice, at, click_at, down_express, down_goods, down_local, open_saved, watch }
import ./rules/game { Day, Game }
import ./rules/sighting { Watch }
import ./rules/train { Train, nonstop }

with test_tabs

fn asks_for_pencil(tab: BrowserTab, fault: Str) -> Bool {
  said = advice(tab)
  said.contains(fault) and said.contains("“Back to pencil” first") and not said.contains("handles")
}

test "a flagged train in the player's ink has to go back to pencil first" {
  tab = open_saved(Game { pencil: [nonstop(:goods, :down, 660)] })
  watch(tab, "Home Farm", 11)
  click_at(tab, at("11:10:30", 1.5))
  tab.click("Ink it")
  expect asks_for_pencil(tab, "A red flag")
  tab.click("Back to pencil")
  expect advice(tab)
    == "A red flag marks a train that Fly's notebook rules out. Move it, or pull its ◁ ▷ handles to make it wait at a siding."
}

// Nothing leaves the town in this hour, or arrives there.
const quiet_day = Day.watched(Watch { mile: 0, hour: 13 })

test "so does a train too many, unless another of its kind is in pencil" {
  pencil = [down_local, nonstop(:local, :down, 680)]
  tab = open_saved(Game { days: [quiet_day], pencil, own_ink: [0, 1] })
  expect asks_for_pencil(tab, "too many of one kind")
  click_at(tab, at(each("10:17:30", "11:27:30"), 1.5))
  tab.click("Back to pencil")
  expect advice(tab) == "You've drawn more of one kind of train than run each day. Rub one out."
}

test "so does one of a clash, unless the other is in pencil" {
  pencil = [nonstop(:express, :up, 646), down_goods]
  tab = open_saved(Game { days: [quiet_day], pencil, own_ink: [0, 1] })
  expect asks_for_pencil(tab, "can't share a stretch")
  click_at(tab, at(each("10:50:30", "12:18:30"), 10.5))
  tab.click("Back to pencil")
  expect advice(tab)
    == "Two trains can't share a stretch, so one of them must wait at a siding. Click it, and pull its ◁ ▷ handles."
}

test "so does a train that the signalman has ruled out, though the others are in pencil" {
  tab = open_saved(Game {
    days: [10, 11, 12].map(hour => Day.watched(Watch { mile: 5, hour })),
    pencil: [
      down_local,
      down_goods,
      down_express,
      Train { kind: :express, direction: :up, starts: [631, 655, 664, 686] },
    ],
    own_ink: [3],
    signalman: :on,
  })

  expect asks_for_pencil(tab, "ruled out")
  click_at(tab, at("10:59:30", 7.5))
  tab.click("Back to pencil")
  expect advice(tab)
    == "Move a train that the signalman has ruled out, or pull its ◁ ▷ handles to change a wait."
}

test "the longest advice fits above the chart on a narrow phone" {
  pencil = [nonstop(:express, :up, 646), down_goods]
  tab = open_saved(Game { days: [quiet_day], pencil, own_ink: [0, 1] })
  tab.resize(320, 700)
  expect tab.bounding_box(css(".coach span")).height <= tab.bounding_box(css(".coach")).height
}
