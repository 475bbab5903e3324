import ./sighting { Watch, observe }
import ./train { nonstop }

test "a wait snaps to the minute that the stretch clears, from up to two minutes away" {
  // The goods reaches Fetcham at 642, and the express gets there at 628.
  magnets = Magnets { notebook: [], others: [nonstop(:goods, :down, 600)], season: :spring }
  express = nonstop(:express, :up, 610)
  expect [11, 12, 16, 17].map(minutes => magnets.drag(express, :departure(2), minutes).starts[2])
    == [639, 642, 642, 645]
}

test "a sighting pulls harder than a meeting does" {
  // The express meets the goods exactly if it leaves at 624, and was seen leaving at 627.
  watch = Watch { mile: 12, hour: 10 }
  entry = Entry { day: 1, watch, sightings: observe([nonstop(:express, :up, 627)], watch) }
  magnets = Magnets { notebook: [entry], others: [nonstop(:goods, :down, 600)], season: :spring }
  express = nonstop(:express, :up, 610)
  expect [14, 15].map(minutes => magnets.drag(express, :whole, minutes).departure()) == [624, 627]
}

test "a train also snaps to clear a stretch in the minute that another enters it" {
  magnets = Magnets { notebook: [], others: [nonstop(:goods, :down, 700)], season: :spring }
  expect magnets.drag(nonstop(:express, :up, 650), :whole, 12).arrival() == 700
}
