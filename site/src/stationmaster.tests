import test_tabs { css, open_tab }
import ./helpers {
  advice, at, chart_every_train, click_at, departures, down_goods, down_local, drag, open_saved,
  up_express, watch,
}
import ./rules/game { Game }
import ./rules/sighting { Watch }
import ./rules/train { Train, nonstop }

with test_tabs

test "Spring No. 6 can be charted in three days" {
  set_time_limit(120s)
  tab = open_tab("/")
  expect tab.is_disabled("Show the stationmaster")
  chart_every_train(tab)
  expect tab.texts(css("dialog .score")) == ["You charted 4 trains in 3 days. Par is 5."]
  expect tab.count(css(".earned")) == 3 and tab.count(css(".train.inked")) == 4
}

test "a chart that's partly right costs a day, and its right trains can't be moved again" {
  tab = open_tab("/")
  watch(tab, "Home Farm", 11)
  click_at(tab, at("11:07", 5.0))
  click_at(tab, at("11:40", 5.0))
  tab.click("Show the stationmaster")
  expect tab.texts(css("dialog h2")) == ["“1 of my 4 trains, so far.”"]
  tab.click("Back to the line")
  expect tab.is_visible("Day 3") and tab.is_disabled("Undo")
  expect tab.texts(css(".train.inked text")) == ["11:05"]
  expect tab.texts(css(".roster b")) == ["1 of 2", "0 of 1", "1 of 1"]
  expect tab.has_text(css(".refusal"), "10:46 up express")
  drag(tab, at("12:15", 10.0), at("12:30", 10.0))
  expect departures(tab) == ["11:05", "10:46"]

  // He won't look at the same chart twice, and a clash with an inked train can still be mended.
  expect tab.is_disabled("Show the stationmaster")
  tab.click("Hold the up express until 11:26")
  expect not tab.is_disabled("Show the stationmaster") and tab.count(css(".refusal")) == 0
}

test "the notebook counts the day at the station, and the limit on trains counts those in ink" {
  tab = open_tab("/")
  watch(tab, "Home Farm", 11)
  click_at(tab, at("11:40", 5.0))
  tab.click("Show the stationmaster")
  tab.click("Back to the line")
  watch(tab, "Home Farm", 13)
  for _ in 0..4 { tab.click(css(".roster .express")) }
  expect tab.texts(css(".contradiction b"))
    == List.filled(3, "On day 3, nothing came during 13:00–14:00.")
}

test "a day over par loses a bone" {
  set_time_limit(120s)
  tab = open_tab("/")
  for place in ["Duck Pond", "Home Farm", "Badger Wood"] { watch(tab, place, 13) }
  chart_every_train(tab)
  expect tab.texts(css("dialog .score")) == ["You charted 4 trains in 6 days. Par is 5."]
  expect tab.count(css(".earned")) == 2
}

test "each wrong train is refused, and the advice doesn't then say that everything fits" {
  tab = open_saved(Game {
    pencil: [
      down_local,
      nonstop(:express, :up, 670),
      nonstop(:goods, :down, 706),
      nonstop(:express, :down, 790),
    ],
    days: [:watched(Watch { mile: 0, hour: 10 })],
  })

  expect tab.has_text(css(".coach"), "Everything fits")
  tab.click("Show the stationmaster")
  expect tab.has_text(css("dialog"), "shakes his head at 3 trains")
  tab.click("Back to the line")
  expect tab.count(css(".refusal")) == 3 and tab.has_text(css(".coach"), "may have waited")
}

// All that Fly has seen is the down local setting out at 10:10, so that's drawn beside these.
fn advice_on(pencil: List<Train>, inked: List<Train> = []) -> Text {
  tab = open_saved(Game {
    days: [:watched(Watch { mile: 0, hour: 10 })],
    pencil: pencil + [down_local],
    inked,
  })

  advice(tab)
}

const last_express = nonstop(:express, :down, 800)

test "the advice questions a train that stops at a siding when the track ahead is empty" {
  // It gets to Houndsley at 10:29, and the local doesn't take the stretch ahead until 10:40.
  early = Train { kind: :express, direction: :up, starts: [620, 655, 664, 686] }
  expect advice_on([early, down_goods, last_express]).starts_with("No train waits for nothing")
}

test "the advice questions an inked train's wait, if no drawn train is the reason" {
  // The up express waits at Barkham for the goods, which is drawn an hour late.
  expect advice_on([nonstop(:goods, :down, 725), last_express], inked: [up_express])
    .starts_with("No train waits for nothing")
}

test "the advice questions two goods, when only one runs" {
  expect advice_on([nonstop(:goods, :down, 670), nonstop(:goods, :down, 700), last_express])
    .starts_with("You've drawn more of one kind")
}

test "the advice points to the flag on a second local, when Fly has seen the only one" {
  expect advice_on([nonstop(:local, :down, 670), nonstop(:goods, :down, 700), last_express])
    .starts_with("A red flag marks a train that Fly's notebook rules out.")
}
