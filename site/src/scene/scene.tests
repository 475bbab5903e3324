import test_tabs { becomes_true, css, open_tab, wait }
import ../helpers { open_saved }
import ../rules/game { Game }
import ../rules/puzzle { Puzzle }

with test_tabs

test "the scene shows the place that's picked" {
  tab = open_tab("/")
  tab.type("Wait at", "Duck Pond")
  wait(2s)
  expect tab.attribute(css(".ground"), "transform") == "translate(-7700 0)"
}

test "a watch plays out, and each train is noted only as it passes" {
  set_time_limit(120s)
  tab = open_tab("/")
  tab.set_frame_rate(10)
  tab.click("Watch the line")
  expect tab.is_visible("Day 1") and tab.count(css(".sighting")) == 0
  expect not tab.is_visible("nothing came") and tab.is_visible("nothing yet")
  expect becomes_true(10s, () => tab.count(css(".sighting")) == 1)
  expect tab.texts(css(".clock")) == ["11:07"]
  expect tab.is_visible("Woof!") and tab.count(css(".steam-train.express")) == 1
  expect becomes_true(10s, () => tab.is_visible("Day 2"))
  expect tab.count(css(".sighting")) == 2 and tab.count(css(".steam-train")) == 0
}

test "a watch that's cut short by a reload or another pick still notes its whole hour" {
  tab = open_tab("/")
  tab.click("Watch the line")
  tab.reload()
  expect tab.count(css(".sighting")) == 2
  tab.type("during", "10:00–11:00")
  tab.click("Watch the line")
  tab.type("Wait at", "Duck Pond")
  expect tab.count(css(".sighting")) == 3 and tab.is_visible("Day 3")
}

test "whatever is playing waits for any dialog, and goes on once it's closed" {
  set_time_limit(120s)
  puzzle = Puzzle(:spring, 6)
  (game, button) = each(
    (Game {}, "Watch the line"),
    (Game { stationmasters_ink: puzzle.timetable, plan: puzzle.perfect_day }, "Run the day"),
  )

  tab = open_saved(game)
  tab.set_frame_rate(10)
  tab.click(button)
  wait(500ms)
  tab.click(each("How to play", "New timetable"))
  clock = tab.texts(css(".clock"))
  wait(2s)
  expect clock.size == 1 and tab.texts(css(".clock")) == clock
  tab.press("escape")
  wait(500ms)
  expect tab.texts(css(".clock")) > clock
}
