import ./cartons { cartons_in, pairs_in }

type Few = Int where 0 <= it <= 4
type Stocked = Int where 0 <= it <= 30

fn offer(take pairs: List<Size>, limit: Size) -> Lot {
  Lot { carton: Carton { kind: :assorted(0), pairs }, count: limit }
}

fn score(lots: [Lot], goal: Goal) -> Int {
  if goal is :most_cartons { cartons_in(lots) } else { lots.sum(lot => lot.total()) }
}

// Tries every count of every lot.
fn best_score(stock: [Size], limits: [Lot], goal: Goal) -> Int {
  first = limits.first() else return 0
  var best = 0
  for count in 0..=first.count {
    left = List.filled_by(stock.size, size => Int(stock[size]) - count * first.carton.pairs[size])
    if left.any(pairs => pairs < 0) { break }
    own = if goal is :most_cartons { count } else { count * first.carton.pairs.sum() }
    best = max(best, own + best_score(left.map(pairs => Size(pairs)), limits[1..], goal))
  }

  best
}

test "it does as well as trying everything" (
  stock: [Stocked; 4],
  mixes: [([Few; 4], Few); 4],
  goal: Goal,
) {
  pairs = stock.map(count => Size(count))
  limits = mixes.map(((mix, limit)) => offer(mix.map(count => Size(count)), Size(limit * 2)))
  found = propose(pairs, limits, goal)
  expect found.is_best
  expect score(found.lots, goal) == best_score(pairs, limits, goal)
  for size in 0..4 { expect pairs_in(found.lots, size) <= pairs[size] }
  for at, lot in found.lots { expect lot.count <= limits[at].count }
}

test "an order that was built from three assortments is taken apart into them" {
  limits = [
    offer([1, 2, 3, 3, 2, 1], 9999),
    offer([2, 3, 3, 2, 2, 0], 9999),
    offer([0, 1, 2, 3, 3, 3], 9999),
  ]

  // That's 1,000 of the first, 610 of the second and 473 of the third.
  found = propose([2220, 4303, 5776, 5639, 4639, 2419], limits, :most_pairs)
  expect found.lots.map(lot => lot.count) == [1000, 610, 473] and found.is_best
}

test "the goal decides between large cartons and many" {
  limits = [offer([2, 10], 9), offer([1, 1], 9)]
  expect propose([2, 10], limits, :most_pairs).lots.map(lot => lot.count) == [1, 0]
  expect propose([2, 10], limits, :most_cartons).lots.map(lot => lot.count) == [0, 2]
}

test "a search that's cut short says so, and still has an answer" {
  limits = [offer([2, 2, 0], 9), offer([0, 2, 2], 9), offer([2, 0, 2], 9)]
  found = propose([3, 3, 3], limits, :most_cartons, branch_limit: 1)
  expect not found.is_best and cartons_in(found.lots) == 1
  expect propose([3, 3, 3], limits, :most_cartons).is_best
}
