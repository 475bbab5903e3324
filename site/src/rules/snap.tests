import ./train { nonstop }

test "a wait snaps to the minute that the stretch clears, from up to two minutes away" {
  // The goods reaches Fetcham at 642, and the express gets there at 628.
  magnets = Magnets { notebook: [], others: [nonstop(:goods, :down, 600)], season: :spring }
  express = nonstop(:express, :up, 610)
  expect [11, 12, 16, 17].map(minutes => magnets.drag(express, :departure(2), minutes).starts[2])
    == [639, 642, 642, 645]
}
