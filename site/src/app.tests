// The page as a whole. Each of its subjects has a file of its own beside this one.
import test_tabs { css, open_tab }
import ./helpers { charted, open_saved }

with test_tabs

test "the help gives the trains' speeds, and says what every wait is like" {
  tab = open_tab("/")
  tab.click("How to play")
  expect tab.has_text(css("dialog"), "an express 3 minutes, a local 5 and a goods 7")
  expect tab.has_text(css("dialog"), "before the wait began, and clears it as the wait ends")
  tab.click("Off we go")
  expect tab.count(css("dialog")) == 0
}

test "random clicks and keys break nothing, while charting or while planning" {
  set_time_limit(5m)
  tab = if each(true, false) { open_tab("/") } else { open_saved(charted(:harvest, 42)) }
  tab.set_frame_rate(4)
  tab.run_random_steps(60)
}
