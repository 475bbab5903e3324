import test_tabs { BrowserTab, css }
import ../helpers { at, charted, down_local, open_saved, point_at, press_at }
import ../rules/game { Game }
import ../rules/train { nonstop }

fn placed(departures: [Int]) -> List<Int> {
  place(departures.map(minute => nonstop(:express, :down, minute)), :harvest)
}

// In Harvest, a time needs 21 minutes, and the paper runs from minute 480 to 960.
test "times move only when they're crowded, and then evenly and not off the paper" {
  expect placed([]) == [] and placed([600, 621, 700]) == [600, 621, 700]
  expect placed([846, 812, 828, 762]) == [849, 807, 828, 762]
  expect placed([600, 600, 600, 642]) == [579, 600, 621, 642]
  expect placed([480, 481]) == [480, 501]
  expect placed(List.filled(6, 923)) == [855, 876, 897, 918, 939, 960]
}

test "an up train's time doesn't push a down train's" {
  expect place([nonstop(:local, :up, 600), nonstop(:local, :down, 601)], :spring) == [600, 601]
}

// A chart has at most its season's trains, and one more that's being ruled.
test "times in a row keep apart, in order and on the paper" (
  season: Season,
  drawn: List<(Direction, u16)>,
) {
  trains = drawn[..min(drawn.size, season.trains + 1)].map(((direction, minutes)) => {
    nonstop(
      :express,
      direction,
      season.opens() + Int(minutes) % (season.closes() - season.opens() - 36),
    )
  })

  xs = place(trains, season).map(minute => paper.x(season, F64(minute)))
  for i, train in trains {
    expect paper.left <= xs[i] <= paper.right + 0.001
    for j, other in trains {
      if other.direction == train.direction and (other.departure(), j) < (train.departure(), i) {
        expect xs[i] - xs[j] >= 36.0
      }
    }
  }
}

fn expect_none_to_touch(tab: BrowserTab) {
  boxes = tab.bounding_boxes(css(".train text, .hour"))
  for i, box in boxes { expect not boxes[..i].any(other => other.overlaps(box)) }
}

test "Harvest No. 1's close times can each be read, and a stroke leads to its own train"
    with test_tabs {
  set_time_limit(120s)
  tab = open_saved(charted(:harvest, 1))
  tab.resize(each(1280, 390), 800)
  expect_none_to_touch(tab)

  // These set out at x = 601, 629 and 660.5.
  for (time, x, stroke) in [
    ("13:32", "592.25", "M 601 40 L 592.25 33"),
    ("13:48", "629", "M 629 40 L 629 33"),
    ("14:06", "665.75", "M 660.5 40 L 665.75 33"),
  ] {
    expect tab.attribute(css(".train text", text: time), "x") == x
    expect tab.count(css(".train:has(text[x='{x}']) .leader[d='{stroke}']")) == 1
  }
}

test "times keep apart in pencil, in either ink, and while a train is being ruled" with test_tabs {
  tab = open_saved(Game {
    guessed: [nonstop(:goods, :down, 612), nonstop(:express, :down, 608)],
    players_ink: [0],
    stationmasters_ink: [down_local],
  })

  expect ["10:08", "10:10", "10:12"].map(time => tab.attribute(css(".train text", text: time), "x"))
    == ["20", "58.5", "97"]
  press_at(tab, at("10:55", 5.0))
  point_at(tab, at("11:10", 8.0))
  expect tab.count(css(".train text")) == 4
  expect_none_to_touch(tab)
}
