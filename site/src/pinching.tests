// A second finger that lands before the first has begun to drag makes a pinch.
import test_tabs { BrowserTab, css }
import ./helpers { in_harvest, open_on_a_phone, saved_game }
import ./rules/game { Game }
import ./rules/sighting { Watch }
import ./rules/train { nonstop }

with test_tabs

test "a pinch that starts on a pencilled train leaves it alone, and is no step to undo" {
  set_time_limit(120s)
  tab = open_on_a_phone(Game { season: :harvest, number: 1 })
  chart = css("#chart")
  (from, to) = (in_harvest(9, 50.0, 0.0), in_harvest(10, 8.0, 6.0))
  tab.point_at(chart, from.0, from.1)
  tab.pointer_down()
  tab.point_at(chart, to.0, to.1)
  tab.pointer_up()
  expect tab.texts(css(".train text")) == ["09:50"]

  (first, second) = (in_harvest(9, 54.5, 1.5), in_harvest(10, 30.0, 1.5))
  tab.finger_down(chart, first.0, first.1)
  tab.finger_down(chart, second.0, second.1, finger: 2)
  tab.finger_move(chart, first.0 - 52.5, first.1)
  tab.finger_move(chart, second.0 + 52.5, second.1, finger: 2)
  tab.finger_up()
  tab.finger_up(finger: 2)
  expect tab.texts(css(".train text")) == ["09:50"]
  tab.click("Undo")
  expect tab.count(css(".train")) == 0
}

// Each kind of thing that a finger can land on, while the 09:50 express is selected.
const landings: List<(Text, (F64, F64))> = [
  ("#chart", in_harvest(9, 54.5, 1.5)),    // its line
  ("#chart", in_harvest(10, 16.0, 6.0)),   // its ▷ at Fetcham
  ("#chart", in_harvest(9, 27.5, 1.5)),    // the player's ink
  ("#chart", in_harvest(10, 37.0, 3.0)),   // a hollow dot
  ("#chart", in_harvest(10, 40.0, 10.0)),  // blank paper
  (".coach", (200.0, 30.0)),               // the page outside the chart
]

test "no pinch changes the game, wherever each finger lands and whether or not they spread" {
  set_time_limit(120s)
  game = Game {
    season: :harvest,
    number: 1,
    days: [:watched(Watch { mile: 3, hour: 10 })],
    pencil: [nonstop(:express, :down, 590), nonstop(:local, :down, 560)],
    own_ink: [1],
  }

  tab = open_on_a_phone(game)
  (first, (x, y)) = landings[each(0..landings.size)]
  for (second, at) in landings {
    if at == (x, y) { continue }
    for spread in [0.0, 40.0] {
      tab.tap(css(".train.express text"))
      tab.finger_down(css(first), x, y)
      tab.finger_down(css(second), at.0, at.1, finger: 2)
      if spread > 0.0 {
        away = if x < at.0 { spread } else { -spread }
        tab.finger_move(css(first), x - away, y)
        tab.finger_move(css(second), at.0 + away, at.1, finger: 2)
      }

      tab.finger_up(finger: 2)
      tab.finger_up()
      expect saved_game(tab) == game and tab.is_disabled("Undo")
    }
  }
}
