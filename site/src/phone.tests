import test_tabs { BrowserTab, css, open_tab, wait }
import ./helpers { open_saved, start }
import ./rules/game { Game }

with test_tabs

fn is_hour_in_view(tab: BrowserTab) -> Bool {
  [hour, names, frame] = [".chosen", ".places", "#scroller"].map(
    part => tab.bounding_box(css(part))
  ) else panic("there are three")
  names.x + names.width <= hour.x and hour.x + hour.width <= frame.x + frame.width
}

fn scroll_away(tab: BrowserTab) {
  tab.scroll_by(css("#scroller"), 500.0, 0.0)
  wait(1s)
  expect not is_hour_in_view(tab)
}

test "the picked hour comes into view when the window narrows, but not when only its height changes" {
  tab = open_tab("/")
  tab.type("during", "12:00–13:00")
  tab.resize(320, 700)
  expect is_hour_in_view(tab)
  tab.type("during", "10:00–11:00")
  scroll_away(tab)
  tab.resize(320, 640)
  expect not is_hour_in_view(tab)
}

test "the picked hour comes back into view when it's picked again or watched, and in a new game" {
  set_time_limit(120s)
  tab = open_saved(Game { signalman: :on })
  tab.resize(390, 800)
  tab.click("Where next?")
  for control in ["Where next?", "Watch the line"] {
    scroll_away(tab)
    tab.click(control)
    expect is_hour_in_view(tab) and tab.value("during") == "11"
  }

  scroll_away(tab)
  start(tab, "spring", "7")
  expect is_hour_in_view(tab) and not tab.overflows_horizontally(css("html"))
}
