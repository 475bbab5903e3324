// These use Spring No. 2, in which a down express stands at Fetcham from 11:50 to 12:07.
import test_tabs { BrowserTab, css }
import ../helpers { open_saved }
import ../rules/game { Game }
import ../rules/sighting { Watch }
import ../rules/train { Train, nonstop }

with test_tabs

const express = Train { kind: :express, direction: :down, starts: [683, 701, 727, 736] }

fn rows(tab: BrowserTab, id: Str) -> List<Text> {
  tab.texts(css("#{id} td")).chunks(6).map(row => row.join("|"))
}

test "the notebook and the chart keep every day's sightings, and say which are drawn" {
  tab = open_saved(Game {
    number: 2,
    days: [
      :watched(Watch { mile: 6, hour: 11 }),
      :asked,
      :watched(Watch { mile: 6, hour: 12 }),
      :watched(Watch { mile: 0, hour: 10 }),
    ],
    stationmasters_ink: [express],
  })

  expect rows(tab, "notebook") == [
    "Market Wagging|10:00–11:00|—|nothing came||4",
    "Fetcham Siding|12:00–13:00|down express|was waiting, and left at 12:07|Drawn|3",
    "Fetcham Siding|12:00–13:00|up goods|passed at 12:07|Draw it|3",
    "Fetcham Siding|11:00–12:00|up local|passed at 11:26|Draw it|1",
    "Fetcham Siding|11:00–12:00|down express|stopped at 11:50 and stayed|Drawn|1",
  ]
  expect tab.count(css(".watched")) == 3
  expect tab.count(css(".sighting")) == 4 and tab.count(css(".sighting.explained")) == 2

  // Each hour's bar covers its own part of the wait, at 3.5 a minute.
  expect tab.attribute(css(`.sighting[data-tip$="stayed"] .stood`), "d") == "M 0 0 h 35"
  expect tab.attribute(css(`.sighting[data-tip*="waiting"] .stood`), "d") == "M 0 0 h 24.5"
}

test "the timetable lists the trains in the stationmaster's ink and in pencil, by their departures" {
  tab = open_saved(Game {
    number: 2,
    guessed: [nonstop(:goods, :up, 685), nonstop(:local, :up, 656)],
    stationmasters_ink: [express],
  })

  tab.click("Timetable")
  expect rows(tab, "timetable") == [
    "10:56 up local|11:56|11:41|11:26|11:11|10:56",
    "11:23 down express|11:23|11:32–11:41|11:50–12:07|12:16|12:25",
    "11:25 up goods|12:49|12:28|12:07|11:46|11:25",
  ]
  expect tab.texts(css("#timetable td button")) == ["10:56 up local", "11:25 up goods"]
}
