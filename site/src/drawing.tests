import test_tabs { becomes_true, css, in_row, open_tab }
import ./helpers { at, click_at, corners, departures, down_local, open_saved, up_express, watch }
import ./rules/game { Game }
import ./rules/sighting { Watch }
import ./rules/train { Train, nonstop }

with test_tabs

test "a click on a sighting draws a train through it" {
  tab = open_tab("/")
  watch(tab, "Houndsley Siding", 10)
  click_at(tab, at("10:42", 9.0))
  expect corners(tab, "express") == "135.5,400 167.0,310 212.5,310 244.0,220 275.5,130 307.0,40"
  expect tab.count(css(".sighting.explained")) == 1
  expect tab.texts(css(".roster b")) == ["1 of 2", "0 of 1", "0 of 1"]
  tab.click("Timetable")
  expect tab.texts(css("#timetable td"))
    == ["10:33 up express", "11:22", "11:13", "11:04", "10:42–10:55", "10:33"]
}

test "a second click on a sighting doesn't draw its train twice" {
  tab = open_tab("/")
  watch(tab, "Home Farm", 11)
  for _ in 0..2 { click_at(tab, at("11:40", 5.0)) }
  expect tab.count(css(".train")) == 1
}

test "a train can be drawn from the notebook, and rubbed out from the timetable" {
  tab = open_tab("/")
  watch(tab, "Home Farm", 11)
  tab.click(in_row("down goods", "Draw it"))
  tab.click(in_row("up express", "Draw it"))
  tab.reload()
  tab.click("Timetable")
  tab.click("11:05 down goods")
  tab.click("Rub out")
  expect departures(tab) == ["10:46"]
}

test "a drawn train that contradicts a sighting is flagged with that sighting" {
  tab = open_tab("/")
  tab.click(css(".roster .goods"))
  tab.click("Watch the line")
  expect tab.count(css(".flag")) == 0
  tab.click("Skip to the end")
  expect tab.texts(css(".contradiction p")) == [
    "At Home Farm, your 10:55 down goods passed at 11:30. On day 1, the down goods passed at 11:40.",
  ]
  expect tab.attribute(css(".flag"), "transform") == "translate(335.0,190)"
  expect tab.attribute(css(".flag circle"), "cx") == "35"
}

test "every train is flagged by every day that it contradicts, even while another watch plays" {
  set_time_limit(120s)
  tab = open_saved(Game {
    days: [
      :watched(Watch { mile: 5, hour: 11 }),
      :asked,
      :watched(Watch { mile: 12, hour: 12 }),
      :watched(Watch { mile: 0, hour: 13 }),
    ],
    pencil: [nonstop(:goods, :down, 655), nonstop(:express, :down, 742)],
  })

  flags: List<Text> = [
    "At Home Farm, your 10:55 down goods passed at 11:30. On day 1, the down goods passed at 11:40.",
    "At Port Biscuit, your 10:55 down goods arrived at 12:19. On day 3, the down goods arrived at 12:29.",
    "At Port Biscuit, your 12:22 down express arrived at 12:58. On day 3, the down express arrived at 12:57.",
  ]
  expect tab.texts(css(".contradiction p")) == flags and tab.count(css(".flag")) == 3
  tab.type("Wait at", "Duck Pond")
  tab.click("Watch the line")
  expect tab.texts(css(".contradiction p")) == flags and tab.count(css(".flag")) == 3
  tab.click("Skip to the end")
  expect tab.texts(css(".contradiction b"))[2] == "On day 5, the down goods passed at 11:54."
  expect tab.count(css(".flag")) == 4
}

test "a train that's drawn through an empty hour is flagged with that hour" {
  tab = open_tab("/")
  watch(tab, "Home Farm", 13)
  tab.click(css(".roster .express"))
  expect tab.texts(css(".contradiction b")) == ["On day 1, nothing came during 13:00–14:00."]
}

test "no more trains can be drawn than run" {
  tab = open_tab("/")
  for _ in 0..5 { tab.click(css(".roster .local")) }
  expect tab.count(css(".train")) == 4 and tab.has_text(css(".toast"), "Only 4 trains run")
}

test "two trains on one stretch are pointed out, and one can be held at the siding" {
  tab = open_tab("/")
  watch(tab, "Home Farm", 11)
  click_at(tab, at("11:07", 5.0))
  click_at(tab, at("11:40", 5.0))
  expect tab.texts(css(".clash p")) == [
    "The 11:05 down goods and the 10:46 up express are both between Market Wagging and Barkham Siding at 11:13.",
  ]
  expect tab.attribute(css(".clash-zone"), "transform") == "translate(275.5,40)"
  expect tab.attribute(css(".clash-zone"), "width") == "31.5"
  tab.click("Hold the up express until 11:26")
  expect corners(tab, "express") == "181.0,400 212.5,310 244.0,220 275.5,130 321.0,130 352.5,40"
  expect tab.count(css(".finding")) == 0
}

test "every pair of trains on one stretch is pointed out, whether in pencil or in ink" {
  tab = open_saved(Game {
    pencil: [nonstop(:goods, :down, 600), nonstop(:express, :up, 610), nonstop(:local, :up, 640)],
    inked: [down_local],
  })

  expect tab.texts(css(".clash p")) == [
    "The 10:00 down goods and the 10:10 up express are both between Barkham Siding and Fetcham Siding at 10:28.",
    "The 10:00 down goods and the 10:40 up local are both between Fetcham Siding and Houndsley Siding at 10:55.",
    "The 10:00 down goods and the 10:10 down local are both between Market Wagging and Barkham Siding at 10:10.",
    "The 10:10 down local and the 10:10 up express are both between Barkham Siding and Fetcham Siding at 10:28.",
  ]
  expect tab.count(css(".clash-zone")) == 4

  // The third has no button, since the train that would have to wait is in ink.
  expect tab.texts(css(".clash button")) == [
    "Hold the up express until 10:42",
    "Hold the up local until 11:03",
    "Hold the up express until 10:40",
  ]
}

test "a wait points to an unseen train, until that train is drawn" {
  tab = open_tab("/")
  watch(tab, "Houndsley Siding", 10)
  click_at(tab, at("10:42", 9.0))
  expect tab.texts(css(".clue p")) == [
    "If the 10:33 up express is held until 10:55, another train clears the track between Fetcham Siding and Houndsley Siding in that very minute.",
  ]
  expect tab.attribute(css(".clue-mark + .clue-mark"), "transform") == "translate(212.5,220)"
  click_at(tab, at("10:55", 9.0))
  expect tab.count(css(".clue, .clue-mark")) == 0
}

test "every wait that has no reason gets a clue, and a train in ink is a reason" {
  tab = open_saved(Game {
    pencil: [up_express, Train { kind: :express, direction: :down, starts: [741, 755, 764, 780] }],
    inked: [down_local],
  })

  expect tab.texts(css(".clue p")).map(clue => clue.cut(',').0.replace("If the ", "")) == [
    "10:33 up express is held until 11:26",
    "12:21 down express is held until 12:35",
    "12:21 down express is held until 13:00",
  ]
  expect tab.count(css(".clue-mark")) == 6
}

test "a train's clue stays once it's in ink" {
  tab = open_saved(Game { pencil: [down_local], inked: [up_express] })

  expect tab.has_text(css(".clue"), "10:33 up express is held until 11:26")
  expect tab.count(css(".clue")) == 1 and tab.count(css(".clue-mark")) == 2
}

test "a train that waits for one that comes later is pointed out" {
  tab = open_saved(Game {
    pencil: [Train { kind: :express, direction: :up, starts: [630, 655, 664, 673] }],
    inked: [down_local],
  })

  expect tab.texts(css(".clue p")) == [
    "The 10:30 up express stands at Houndsley Siding at 10:39, when no drawn train is between Fetcham Siding and Houndsley Siding. It wouldn't wait for one that comes later.",
  ]
  tab.click("Timetable")
  tab.click("10:30 up express")
  tab.click("Reach Houndsley Siding later")
  expect tab.count(css(".clue")) == 0
}

test "a replay offers no hold that would take a train off its sighting" {
  // The express passes the farm at 11:07, as Fly saw, while this goods is on its stretch.
  tab = open_saved(Game {
    days: [:watched(Watch { mile: 5, hour: 11 })],
    pencil: [nonstop(:express, :up, 646), nonstop(:goods, :down, 640)],
  })

  expect tab.count(css(".clash")) == 1 and tab.count(css(".clash button")) == 0
  tab.click("Replay for free")
  expect tab.count(css(".clash")) == 1 and tab.count(css(".clash button")) == 0
}

test "a train that's drawn while Fly watches it wait isn't offered to be drawn again" {
  set_time_limit(120s)
  tab = open_tab("/")
  tab.set_frame_rate(10)
  tab.type("Wait at", "Houndsley Siding")
  tab.type("during", "10:00–11:00")
  tab.click("Watch the line")
  expect becomes_true(10s, () => tab.is_visible("stopped at 10:42 and stayed"))
  tab.click("Draw it")
  expect tab.is_visible("stopped at 10:42 and stayed")
  expect tab.is_visible("Drawn") and tab.count(css(".sighting.explained")) == 1
}
