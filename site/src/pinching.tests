// A second finger that lands before the first has begun to drag makes a pinch.
import test_tabs { BrowserTab, css }
import ./helpers { in_harvest, open_on_a_phone, saved_game }
import ./rules/game { Game }

with test_tabs

test "a pinch that starts on a pencilled train leaves it alone, and is no step to undo" {
  set_time_limit(120s)
  tab = open_on_a_phone(Game { season: :harvest, number: 1 })
  chart = css("#chart")
  (from, to) = (in_harvest(9, 50.0, 0.0), in_harvest(10, 8.0, 6.0))
  tab.point_at(chart, from.0, from.1)
  tab.pointer_down()
  tab.point_at(chart, to.0, to.1)
  tab.pointer_up()
  expect tab.texts(css(".train text")) == ["09:50"]

  (first, second) = (in_harvest(9, 54.5, 1.5), in_harvest(10, 30.0, 1.5))
  tab.finger_down(chart, first.0, first.1)
  tab.finger_down(chart, second.0, second.1, finger: 2)
  tab.finger_move(chart, first.0 - 52.5, first.1)
  tab.finger_move(chart, second.0 + 52.5, second.1, finger: 2)
  tab.finger_up()
  tab.finger_up(finger: 2)
  expect tab.texts(css(".train text")) == ["09:50"]
  tab.click("Undo")
  expect tab.count(css(".train")) == 0
}
