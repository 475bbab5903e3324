// This goods train leaves the port at 10:00, and waits nine minutes at Fetcham.
const goods = Train { kind: :goods, direction: :up, starts: [600, 621, 651, 672] }

test "an up train meets the mileposts in reverse" {
  expect [12, 11, 9, 6, 5, 0].map(mile => goods.reaches(mile)) == [600, 607, 621, 642, 658, 693]
  expect [12, 11, 9, 6, 5, 0].map(mile => goods.leaves(mile)) == [600, 607, 621, 651, 658, 693]
  expect (goods.enters(1), goods.clears(1)) == (651, 672)
}

test "a train may enter a stretch as another clears it, and not a minute sooner" {
  expect not share(goods, nonstop(:express, :down, 633), 1)
  expect share(goods, nonstop(:express, :down, 634), 1)
}

test "a train that follows another too closely shares its stretch" {
  expect share(goods, nonstop(:goods, :up, 620), 3)
  expect not share(goods, nonstop(:goods, :up, 621), 3)
}

test "a saved train that runs too fast can't be read" {
  expect json.try_decode<Train>(json.encode(goods)) == goods
  expect json.try_decode<Train>(json.encode(goods).replace("621", "620")) is none
}

test "a wait is for a train that was already on the stretch ahead, and ends as that clears it" {
  // The goods has the first stretch from 10:00 to 10:21.
  ahead = nonstop(:goods, :down, 600)
  expect [(601, 621), (600, 621), (601, 622), (601, 620)].map(((arrives, leaves)) => {
    starts: List<Int> = [arrives - 27, arrives - 18, arrives - 9, leaves]
    each_wait_is_for_one_train([ahead, Train { kind: :express, direction: :up, starts }])
  }) == [true, false, false, false]
}
