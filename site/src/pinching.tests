// A second finger that lands before the first has begun to drag makes a pinch.
import test_tabs { css }
import ./helpers { Point, at, departures, drag, finger_at, open_on_a_phone, saved_game, slide_to }
import ./rules/game { Game }
import ./rules/sighting { Watch }
import ./rules/train { nonstop }

with test_tabs

test "a pinch that starts on a pencilled train leaves it alone, and is no step to undo" {
  set_time_limit(120s)
  tab = open_on_a_phone(Game { season: :harvest, number: 1 })
  drag(tab, at("09:50", 0.0, season: :harvest), at("10:08", 6.0, season: :harvest))
  expect departures(tab) == ["09:50"]

  finger_at(tab, at("09:54:30", 1.5, season: :harvest))
  finger_at(tab, at("10:30", 1.5, season: :harvest), finger: 2)
  slide_to(tab, at("09:24:30", 1.5, season: :harvest))
  slide_to(tab, at("11:00", 1.5, season: :harvest), finger: 2)
  tab.finger_up()
  tab.finger_up(finger: 2)
  expect departures(tab) == ["09:50"]
  tab.click("Undo")
  expect tab.count(css(".train")) == 0
}

// Each kind of thing that a finger can land on, while the 09:50 express is selected.
const landings: List<(Text, Point)> = [
  ("#chart", at("09:54:30", 1.5, season: :harvest)),  // its line
  ("#chart", at("10:16", 6.0, season: :harvest)),     // its ▷ at Fetcham
  ("#chart", at("09:27:30", 1.5, season: :harvest)),  // the player's ink
  ("#chart", at("10:37", 3.0, season: :harvest)),     // a hollow dot
  ("#chart", at("10:40", 10.0, season: :harvest)),    // blank paper
  (".coach", (200.0, 30.0)),                          // the page outside the chart
]

test "no pinch changes the game, wherever each finger lands and whether or not they spread" {
  set_time_limit(120s)
  game = Game {
    season: :harvest,
    number: 1,
    days: [:watched(Watch { mile: 3, hour: 10 })],
    guessed: [nonstop(:express, :down, 590), nonstop(:local, :down, 560)],
    players_ink: [1],
  }

  tab = open_on_a_phone(game)
  (first, (x, y)) = landings[each(0..landings.size)]
  for (second, other) in landings {
    if other == (x, y) { continue }
    for spread in [0.0, 40.0] {
      tab.tap(css(".train.express text"))
      tab.finger_down(css(first), x, y)
      tab.finger_down(css(second), other.0, other.1, finger: 2)
      if spread > 0.0 {
        away = if x < other.0 { spread } else { -spread }
        tab.finger_move(css(first), x - away, y)
        tab.finger_move(css(second), other.0 + away, other.1, finger: 2)
      }

      tab.finger_up(finger: 2)
      tab.finger_up()
      expect saved_game(tab) == game and tab.is_disabled("Undo")
    }
  }
}
