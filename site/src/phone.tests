// The layout on a narrow screen.
import test_tabs { BrowserTab, css, open_tab, wait }
import ./helpers { open_saved, start }
import ./rules/game { Day, Game }
import ./rules/sighting { Watch }

with test_tabs

fn is_hour_in_view(tab: BrowserTab) -> Bool {
  [hour, names, frame] = [".chosen", ".places", "#scroller"].map(
    part => tab.bounding_box(css(part))
  ) else panic("there are three")
  names.x + names.width <= hour.x and hour.x + hour.width <= frame.x + frame.width
}

fn scroll_away(tab: BrowserTab) {
  tab.scroll_by(css("#scroller"), 500.0, 0.0)
  wait(1s)
  expect not is_hour_in_view(tab)
}

test "the page fits a phone, where the chart scrolls to the hour that's picked" {
  tab = open_tab("/")
  tab.resize(390, 800)
  tab.click(css(".roster .goods"))
  tab.type("during", "13:00–14:00")
  expect not tab.overflows_horizontally(css("html"))
  chosen = tab.bounding_box(css(".chosen"))
  expect 120.0 < chosen.x and chosen.x + chosen.width < 390.0
}

test "the picked hour comes into view when the window narrows, but not when only its height changes" {
  tab = open_tab("/")
  tab.type("during", "12:00–13:00")
  tab.resize(320, 700)
  expect is_hour_in_view(tab)
  tab.type("during", "10:00–11:00")
  scroll_away(tab)
  tab.resize(320, 640)
  expect not is_hour_in_view(tab)
}

test "the picked hour comes back into view when it's picked again or watched, and in a new game" {
  set_time_limit(120s)
  tab = open_saved(Game { signalman: :on })
  tab.resize(390, 800)
  tab.click("Where next?")
  for control in ["Where next?", "Watch the line"] {
    scroll_away(tab)
    tab.click(control)
    expect is_hour_in_view(tab) and tab.value("during") == "11"
  }

  scroll_away(tab)
  start(tab, "spring", "7")
  expect is_hour_in_view(tab) and not tab.overflows_horizontally(css("html"))
}

test "each row of the notebook takes two lines, however long its words" {
  set_time_limit(120s)
  days = List.filled_by(104, i => Day.watched(Watch { mile: (i / 8 + 10) % 13, hour: 8 + i % 8 }))
  tab = open_saved(Game { season: :harvest, number: 1, days })
  tab.resize(each(320, 390), 800)
  expect tab.has_text(css("#notebook"), "Houndsley Siding")
    and tab.has_text(css("#notebook"), "waited from")
  for cells in tab.bounding_boxes(css("#notebook td[data-label]")).chunks(6) {
    [place, hour, train, seen, button, day] = cells else panic("a row has six cells")
    expect [hour, button, day].all(cell => (cell.y - place.y).abs() < 16.0) and seen.y == train.y
    expect place.y + place.height <= train.y and train.y + train.height < place.y + 48.0
    expect seen.height == train.height and place.height < 24.0
  }

  expect not tab.overflows_horizontally(css("#notebook"))
    and not tab.overflows_horizontally(css("html"))
}
