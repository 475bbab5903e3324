// The cards and question marks for a wait that no drawn train explains.
import test_tabs { css, open_tab }
import ./helpers { at, click_at, down_local, open_saved, up_express, watch }
import ./rules/game { Game }
import ./rules/train { Train }

with test_tabs

test "a wait points to an unseen train, until that train is drawn" {
  tab = open_tab("/")
  watch(tab, "Houndsley Siding", 10)
  click_at(tab, at("10:42", 9.0))
  expect tab.texts(css(".wait p")) == [
    "If the 10:33 up express is held until 10:55, another train clears the track between Fetcham Siding and Houndsley Siding in that very minute.",
  ]
  expect tab.attribute(css(".question-mark + .question-mark"), "transform")
    == "translate(212.5,220)"
  click_at(tab, at("10:55", 9.0))
  expect tab.count(css(".wait, .question-mark")) == 0
}

test "every wait that has no reason gets a card, and a train in the stationmaster's ink is a reason" {
  tab = open_saved(Game {
    guessed: [up_express, Train { kind: :express, direction: :down, starts: [741, 755, 764, 780] }],
    stationmasters_ink: [down_local],
  })

  expect tab.texts(css(".wait p")).map(card => card.cut(',').0.replace("If the ", "")) == [
    "10:33 up express is held until 11:26",
    "12:21 down express is held until 12:35",
    "12:21 down express is held until 13:00",
  ]
  expect tab.count(css(".question-mark")) == 6
}

test "a wait's card stays once its train is in the stationmaster's ink" {
  tab = open_saved(Game { guessed: [down_local], stationmasters_ink: [up_express] })

  expect tab.has_text(css(".wait"), "10:33 up express is held until 11:26")
  expect tab.count(css(".wait")) == 1 and tab.count(css(".question-mark")) == 2
}

test "a train that waits for one that comes later is pointed out" {
  tab = open_saved(Game {
    guessed: [Train { kind: :express, direction: :up, starts: [630, 655, 664, 673] }],
    stationmasters_ink: [down_local],
  })

  expect tab.texts(css(".wait p")) == [
    "The 10:30 up express stands at Houndsley Siding at 10:39, when no drawn train is between Fetcham Siding and Houndsley Siding. It wouldn't wait for one that comes later.",
  ]
  tab.click("Timetable")
  tab.click("10:30 up express")
  tab.click("Reach Houndsley Siding later")
  expect tab.count(css(".wait")) == 0
}
