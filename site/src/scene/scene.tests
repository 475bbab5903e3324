import test_tabs { css, open_tab }

with test_tabs

test "the scene shows the place that's picked" {
  tab = open_tab("/")
  tab.type("Wait at", "Duck Pond")
  expect tab.attribute(css(".ground"), "transform") == "translate(-7700 0)"
}
