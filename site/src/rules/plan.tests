import ./example { example_order }
import ./order { Assortment, Pairs }
import ./samples { Drawn, small_order }

type Ordered = Int where 0 <= it <= 60

fn planned(order: Order) -> (List<Size>, List<Size>) {
  packing = plan_color(order, order.colors[0], order.colors[0].ordered).packing
  (packing.lots.map(lot => lot.count), packing.leftover)
}

test "assorted cartons come first, then single sizes, then the remainder" {
  // Size 39 allows ten assorted cartons, and size 40 is only enough for them if all are A.
  expect planned(small_order([23, 20, 10], [0, 0, 0])) == ([10, 0, 2, 0, 0], [1, 0, 0])
}

test "of two fits with as many assorted pairs, the one with the smaller remainder wins" {
  // Two of A would leave 4 + 0 + 8 pairs, and fill just one single-size carton.
  expect planned(small_order([6, 4, 10], [0, 0, 0])) == ([0, 2, 1, 0, 1], [0, 0, 0])
}

// Trying every count of the three assortments gives these.
test "the least remainder is found when it takes a trade among three assortments" {
  order = example_order()
  remainders =
    order.colors.map(color => plan_color(order, color, color.ordered).packing.leftover.sum())
  expect remainders == [16, 28, 26, 22]
}

test "without assortments, everything goes by size" {
  var order = small_order([13, 5, 0], [0, 0, 0])
  order.assortments = []
  expect planned(order) == ([2, 0, 0], [1, 5, 0])
}

test "the largest order is packed" {
  var order = small_order([999_999, 999_999, 0], [0, 0, 0])
  order.assortments = [Assortment { id: 1, name: "A", mix: [1, 0, 0] }]
  order.terms.single_size_pairs = 1
  expect planned(order) == ([999_999, 0, 999_999, 0], [0, 0, 0])
}

test "no fit has more assorted pairs, or as many and a smaller remainder" (ordered: [Ordered; 3]) {
  (counts, leftover) = planned(small_order(ordered.map(pairs => Pairs(pairs)), [0, 0, 0]))
  expect leftover.all(pairs => pairs < 6)
  for a in 0..=30 {
    for b in 0..=30 {
      left = [ordered[0] - a, ordered[1] - 2 * a - 2 * b, ordered[2] - a - 2 * b]
      if left.any(pairs => pairs < 0) { continue }
      expect a + b <= counts[0] + counts[1]
      if a + b == counts[0] + counts[1] { expect left.sum(pairs => pairs % 6) >= leftover.sum() }
    }
  }
}

test "it's pairs that are counted, and not cartons" {
  var order = small_order([2, 10, 0], [0, 0, 0])
  order.assortments[0].mix = [1, 1, 0]
  order.assortments[1].mix = [2, 10, 0]
  expect planned(order).0 == [0, 1, 0, 0, 0]
}

// Tries every count of every mix.
fn most_pairs(stock: [Int], mixes: [List<Pairs>]) -> Int {
  mix = mixes.first() else return 0
  var best = 0
  for count in 0..=if mix.sum() == 0 { 0 } else { 60 } {
    left = List.filled_by(stock.size, size => stock[size] - count * mix[size])
    if left.any(pairs => pairs < 0) { break }
    best = max(best, count * mix.sum() + most_pairs(left, mixes[1..]))
  }

  best
}

test "each color gets the most assorted pairs that its own assortments allow" (drawn: Drawn) {
  order = drawn.order()
  for color in order.colors {
    mixes = order.assortments.filter(it => not color.barred.has(it.id)).map(it => it.mix)
    lots = plan_color(order, color, color.ordered).packing.lots.filter(lot => lot.is_assorted())
    expect lots.sum(lot => lot.count * lot.carton.pairs.sum())
      == most_pairs(color.ordered.map(pairs => Int(pairs)), mixes)
  }
}
