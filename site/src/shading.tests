// The track that the sightings show to be taken, with the signalman off.
import test_tabs { becomes_true, css, open_tab, wait }
import ./helpers { draw_every_train, shaded, watch }

with test_tabs

const seen_at_the_farm: List<Text> = ["1 11:04–11:13", "1 11:26–11:47"]

test "a watch's track is shaded once it stops playing, and stays so in a replay" {
  tab = open_tab("/")
  tab.set_frame_rate(4)
  tab.click("Watch the line")
  expect becomes_true(1m, () => tab.count(css(".sighting")) == 2)
  expect tab.is_visible("Skip to the end") and shaded(tab, "taken") == []
  wait(1m)
  expect shaded(tab, "taken") == seen_at_the_farm
  tab.click("Replay for free")
  expect tab.is_visible("Skip to the end") and shaded(tab, "taken") == seen_at_the_farm
}

test "a siding shows the stretches on both sides, and older watches stay while a new one plays" {
  tab = open_tab("/")
  watch(tab, "Home Farm", 11)
  tab.type("Wait at", "Houndsley Siding")
  tab.type("during", "10:00–11:00")
  tab.click("Watch the line")
  expect shaded(tab, "taken") == seen_at_the_farm
  tab.click("Skip to the end")
  expect shaded(tab, "taken")
    == seen_at_the_farm + ["2 10:40–11:04", "3 10:33–10:42", "3 10:55–11:10"]
}

test "the finished chart has no shading and no key" {
  set_time_limit(120s)
  tab = open_tab("/")
  draw_every_train(tab)
  expect shaded(tab, "taken").size == 6 and tab.count(css(".key")) == 1
  tab.click("Show the stationmaster")
  tab.click("Plan her perfect day")
  expect tab.count(css(".train.stationmasters_ink")) == 4
  expect shaded(tab, "taken") == [] and tab.count(css(".key")) == 0
}
