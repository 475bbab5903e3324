// "Ink it" and "Back to pencil", and what can't be done to a train in the player's ink.
import test_tabs { BrowserTab, css, open_tab }
import ./helpers {
  at, click_at, drag, draw_every_train, open_on_a_phone, open_saved, point_at, press_at, selected,
  start, swipe, tap_at, times, trains_by_medium, watch,
}
import ./rules/game { Game }
import ./rules/train { nonstop }

with test_tabs

const local_times = "10:10 10:25 10:25 10:40 10:40 10:55 10:55 11:10"

// This draws the 10:10 down local from its sighting, and inks it.
fn open_with_a_local_in_players_ink() -> BrowserTab {
  tab = open_tab("/")
  watch(tab, "Home Farm", 10)
  tab.click("Draw it")
  tab.click("Ink it")
  tab
}

test "inking a train costs no day, and no key or button then changes it" {
  tab = open_with_a_local_in_players_ink()
  expect tab.is_visible("Day 2") and tab.is_visible("Drawn")
  expect tab.texts(css(".roster .local b")) == ["1 of 1"]
  expect tab.texts(css("#editor button")) == ["Back to pencil"] and tab.is_focused("Back to pencil")
  for key in ["left", "right", "delete", "backspace"] {
    tab.press(key)
    expect selected(tab) == "10:10 down local" and times(tab) == local_times
  }

  // None of those keys was a step to undo.
  tab.click("Undo")
  expect tab.is_visible("Ink it") and times(tab) == local_times
}

test "a train's name in the timetable opens its panel, from which it goes back to pencil" {
  tab = open_with_a_local_in_players_ink()
  tab.reload()
  tab.click("Timetable")
  tab.click("10:10 down local")
  expect times(tab) == local_times
  tab.click("Back to pencil")
  tab.click("Undo")
  expect tab.is_visible("Back to pencil")
  tab.click("Redo")
  tab.click("Leave Market Wagging later")
  expect selected(tab) == "10:11 down local"
}

test "only the stationmaster completes the chart, and the player's ink costs no bone" {
  set_time_limit(120s)
  tab = open_tab("/")
  draw_every_train(tab)
  tab.click("Timetable")
  for name in ["10:10 down local", "10:33 up express", "11:05 down goods", "12:21 down express"] {
    tab.click(name)
    tab.click("Ink it")
  }

  expect tab.is_visible("Day 4") and not tab.is_visible("Run the day")
  expect tab.has_text(css(".coach"), "show the stationmaster")
  tab.click("Show the stationmaster")
  expect tab.texts(css("dialog .score")) == ["You charted 4 trains in 3 days. Par is 5."]
  expect tab.count(css(".earned")) == 3
  tab.click("Plan her perfect day")
  expect tab.is_visible("Run the day")
}

test "a train in the player's ink has ticks and no handles, and a drag neither moves it nor rules another" {
  tab = open_with_a_local_in_players_ink()
  expect trains_by_medium(tab) == "players_ink 10:10"
  expect tab.count(css(".ticks")) == 1 and tab.count(css(".handle")) == 0
  press_at(tab, at("10:17:30", 1.5))
  point_at(tab, at("10:47:30", 4.5))
  expect trains_by_medium(tab) == "players_ink 10:10"
  tab.pointer_up()
  for key in ["left", "right", "delete"] { tab.press(key) }
  expect trains_by_medium(tab) == "players_ink 10:10" and times(tab) == local_times
}

test "the ink lasts through a reload, and a click on the train leads back to pencil" {
  tab = open_with_a_local_in_players_ink()
  tab.reload()
  expect trains_by_medium(tab) == "players_ink 10:10" and tab.count(css("#editor")) == 0
  click_at(tab, at("10:17:30", 1.5))
  tab.click("Back to pencil")
  expect trains_by_medium(tab) == "pencil 10:10"
  expect tab.count(css(".ticks")) == 0 and tab.count(css(".handle")) == 6
  tab.press("right")
  expect trains_by_medium(tab) == "pencil 10:11"
}

test "inking is one step to undo and redo, and a new game has no ink" {
  tab = open_with_a_local_in_players_ink()
  for (button, shown) in [
    ("Undo", "pencil 10:10"), ("Undo", ""), ("Redo", "pencil 10:10"),
    ("Redo", "players_ink 10:10"),
  ] {
    tab.click(button)
    expect trains_by_medium(tab) == shown
  }

  start(tab, "spring", "7")
  expect trains_by_medium(tab) == "" and tab.is_disabled("Undo")
  tab.click(css(".roster .local"))
  expect trains_by_medium(tab) == "pencil 11:05"
}

test "a train that the stationmaster passes is in his ink for good" {
  tab = open_with_a_local_in_players_ink()
  tab.click("Show the stationmaster")
  expect tab.texts(css("dialog h2")) == ["“1 of my 4 trains, so far.”"]
  tab.click("Back to the line")
  expect tab.is_visible("Day 3") and tab.is_disabled("Undo")
  click_at(tab, at("10:17:30", 1.5))
  tab.press("ctrl+z")
  expect trains_by_medium(tab) == "stationmasters_ink 10:10"
    and tab.count(css("#editor, .ticks")) == 0
}

test "a train that he refuses goes back to pencil, and inking it again doesn't make it new to him" {
  tab = open_tab("/")
  tab.click(css(".roster .local"))
  tab.click("Ink it")
  tab.click("Show the stationmaster")
  tab.click("Back to the line")
  expect trains_by_medium(tab) == "pencil 11:05" and tab.is_disabled("Undo")
  click_at(tab, at("11:12:30", 1.5))
  tab.click("Ink it")
  expect trains_by_medium(tab) == "players_ink 11:05" and tab.count(css(".refusal")) == 1
  expect tab.is_disabled("Show the stationmaster")
}

test "a pencilled copy lies on top of the player's ink, and can be dragged off it and rubbed out" {
  tab = open_tab("/")
  for _ in 0..2 { tab.click(css(".roster .local")) }
  tab.click("Ink it")
  drag(tab, at("11:12:30", 1.5), at("11:32:30", 1.5))
  expect trains_by_medium(tab) == "pencil 11:25, players_ink 11:05"
  tab.click("Rub out")
  expect trains_by_medium(tab) == "players_ink 11:05"
}

test "on a phone, a swipe that starts on the player's ink scrolls the chart, and a tap opens its panel" {
  set_time_limit(120s)
  tab = open_on_a_phone(Game {
    season: :harvest,
    number: 1,
    guessed: [nonstop(:express, :down, 590)],
  })

  at_badger_wood = at("10:02", 4.0, season: :harvest)
  tap_at(tab, at_badger_wood)
  tab.tap("Ink it")
  tab.reload()
  before = tab.bounding_box(css("#chart")).x
  swipe(tab, at_badger_wood, at("09:19", 4.0, season: :harvest))
  expect tab.bounding_box(css("#chart")).x < before - 20.0
  expect trains_by_medium(tab) == "players_ink 09:50" and tab.count(css("#editor")) == 0
  tap_at(tab, at("10:20", 10.0, season: :harvest))
  expect selected(tab) == "09:50 down express" and tab.is_visible("Back to pencil")
}

test "the player's ink makes no train certain, right or wrong, and keeps the signalman's mark" {
  tab = open_saved(Game { guessed: [nonstop(:local, :down, each(610, 611))], signalman: :on })
  click_at(tab, at("10:17:30", 1.5))
  tab.click("Ink it")
  expect tab.texts(css(".certainty")) == ["0 of 4 trains are certain."]
  expect tab.texts(css(".standing")) == ["possible", "possible"]
  expect tab.count(css("#chart .taken")) == 0
}

test "How to play mentions the player's ink" {
  tab = open_tab("/")
  tab.click("How to play")
  expect tab.has_text(css("dialog"), "“Ink it”") and tab.has_text(css("dialog"), "“Back to pencil”")
}
