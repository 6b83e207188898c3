const run = Carton { kind: :assorted(0), pairs: [1, 2, 1] }
const middle = Carton { kind: :single(1), pairs: [0, 6, 0] }

test "lots that fit are packed whole" {
  wanted = [Lot { carton: run, count: 3 }, Lot { carton: middle, count: 1 }]
  packing = pack([5, 13, 3], wanted)
  expect packing.lots == wanted
  expect packing.leftover == [2, 1, 0]
  expect pairs_in(packing.lots, 1) == 12 and cartons_in(packing.lots) == 4
}

test "the scarcest size cuts a lot short, and a later lot gets what remains" {
  packing = pack([9, 17, 2], [Lot { carton: run, count: 5 }, Lot { carton: middle, count: 5 }])
  expect packing.lots.map(lot => lot.count) == [2, 2]
  expect packing.leftover == [7, 1, 0]
}

test "with no pairs, nothing is packed" {
  expect cartons_in(pack([0, 0, 0], [Lot { carton: run, count: 5 }]).lots) == 0
}

test "a proposal is packed first, within its limits, and then whatever else fits" {
  limits = [Lot { carton: run, count: 5 }, Lot { carton: middle, count: 2 }]
  expect pack_most([9, 17, 9], limits, [0, 0]).lots.map(lot => lot.count) == [5, 1]
  expect pack_most([9, 17, 9], limits, [0, 2]).lots.map(lot => lot.count) == [2, 2]
  expect pack_most([99, 99, 99], limits, [9, 9]).lots == limits
}
