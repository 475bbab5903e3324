import test_tabs { css }
import ../helpers { at, click_at, departures, drag, next_watch, open_saved }
import ../rules/game { Game }

test "each season's day runs from one edge of the chart to the other" {
  for season in Season.all {
    expect x(season, F64(season.first_hour * 60)) == left
    expect (x(season, F64(season.end_hour * 60)) - right).abs() < 0.001
  }
}

// The chart runs from x = 20 to 860. An hour is 140 wide in Summer, and 105 in Harvest.
test "a longer day's last hour can be picked, watched and drawn in" with test_tabs {
  set_time_limit(120s)
  (season, hour, begins, hour_width, let_go_at, dragged_to) = each(
    (Season.summer, 14, 720, 140, "13:33", "13:30"),
    (Season.harvest, 15, 755, 105, "14:23", "14:20"),
  )
  tab = open_saved(Game { season, number: 42 })
  expect tab.attribute(css(".hour", text: "{hour + 1}:00"), "x") == "860"

  click_at(tab, at("{hour}:55", 10.0, season: season))
  expect next_watch(tab) == "pasture {hour}"
  tab.click("Watch the line")
  tab.click("Skip to the end")
  expect tab.attribute(css(".watched"), "transform") == "translate({begins}.0,340)"
  expect tab.attribute(css(".watched rect"), "width") == "{hour_width}"

  // This express leaves the town on the hour.
  tab.click(css(".roster .express"))
  expect tab.attribute(css(".train text"), "x") == "{begins}"
  drag(tab, at("{hour}:03", 1.0, season: season), at(let_go_at, 1.0, season: season))
  expect departures(tab) == [dragged_to]
}
