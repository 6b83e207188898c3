// Several fits often have the same number of assorted pairs. This moves among them, for as long as
// that leaves fewer pairs outside any carton.
import ./cartons { Lot }

// How many times over a trade is tried.
const max_repeats = 24

// A change to each lot's count, such as one more A and one more B for two fewer C.
type Trade = List<Int>

type Fit { stock: [Size], lots: [Lot], per_carton: Int }

// `per_carton` is the number of pairs in a single-size carton.
pub fn with_least_remainder(stock: [Size], lots: [Lot], per_carton: Int) -> List<Lot> {
  fit = Fit { stock, lots, per_carton }
  even = trades(lots.size, 3).filter(trade => gain(lots, trade) == 0 and trade.any(by => by != 0))
  var counts = lots.map(lot => Int(lot.count))
  while fit.improved(counts, even) is some(better) { counts = better }

  List.filled_by(lots.size, at => lots[at].with_count(Size(counts[at])))
}

// Each way to change up to `changed` of the lots by a carton or two.
fn trades(lots: Int, changed: Int) -> List<Trade> {
  if lots == 0 or changed == 0 { return [List.filled(lots, 0)] }
  var found = List<Trade>()
  for by in [0, 1, -1, 2, -2] {
    for rest in trades(lots - 1, if by == 0 { changed } else { changed - 1 }) {
      found.push(rest + [by])
    }
  }

  found
}

fn gain(lots: [Lot], trade: Trade) -> Int {
  List.filled_by(lots.size, at => trade[at] * lots[at].carton.total()).sum()
}

// The first counts with a smaller remainder that repeating one of the trades leads to.
fn Fit.improved(self, counts: [Int], even: [Trade]) -> List<Int>? {
  least = try @remainder(counts)
  for trade in even {
    for repeats in 1..=max_repeats {
      traded = List.filled_by(counts.size, at => counts[at] + repeats * trade[at])
      if (@remainder(traded) else break) < least { return traded }
    }
  }

  none
}

// The pairs that neither these counts nor single-size cartons take, or none if they don't fit.
fn Fit.remainder(self, counts: [Int]) -> Int? {
  if counts.any(count => count < 0) { return none }
  var total = 0
  for size, pairs in @stock {
    var left: Int = pairs
    for at, lot in @lots { left -= counts[at] * lot.carton.pairs_of(size) }

    if left < 0 { return none }
    total += left % @per_carton
  }

  total
}
