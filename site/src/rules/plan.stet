// Fits what was ordered into assorted cartons, then single-size cartons, and a remainder.
import ./cartons { Lot, Packing, pack }
import ./order { Color, Order, as_stock, max_pairs }
import ./search

// The most cartons that `trades` exchanges at once.
const max_trade = 24

// One color's cartons. `is_best` is false if some other fit might have more assorted pairs.
pub data Plan { packing: Packing, is_best: Bool }

// Puts as many pairs as possible in assorted cartons. The result has a lot, which may be empty, for
// every carton that the color may be packed in.
pub fn plan_color(order: Order, color: Color) -> Plan {
  claim result.packing.available == as_stock(color.ordered)
  claim every lot in result.packing.lots { order.approves(color, lot.carton) }

  stock = as_stock(color.ordered)
  unlimited = order.cartons_for(color).map(carton => Lot { carton, count: max_pairs })
  proposal = search.propose(stock, unlimited.filter(lot => lot.is_assorted()), :most_pairs)
  assorted = with_least_remainder(stock, proposal.lots, order.terms.single_size_pairs)

  // The single-size cartons come last, and take all that they can.
  wanted = List.filled_by(unlimited.size, at => Lot {
    carton: unlimited[at].carton,
    count: assorted.get(at)?.count else max_pairs,
  })

  Plan { packing: pack(stock, wanted), is_best: proposal.is_best }
}

// Several fits often have the same number of assorted pairs. This moves among them for as long as
// that leaves fewer pairs outside any carton.
fn with_least_remainder(stock: [Size], lots: [Lot], per_carton: Int) -> List<Lot> {
  var best: List<Lot> = lots
  loop {
    least = remainder(stock, best, per_carton) else return best
    options = trades(best)
    at = options.find_where(traded => (remainder(stock, traded, per_carton) else least) < least)
    best = options[at else return best]
  }
}

// Each way to exchange a few cartons of one assortment for as many of another that's as large.
fn trades(lots: [Lot]) -> List<List<Lot>> {
  var found = List<List<Lot>>()
  for from, giver in lots {
    for to, taker in lots {
      if from == to or giver.carton.total() != taker.carton.total() { continue }
      for count in 1..=min(giver.count, max_trade) {
        var traded: List<Lot> = copy lots
        traded[from].count -= count
        traded[to].count += count
        found.push(traded)
      }
    }
  }

  found
}

// The pairs that neither these lots nor single-size cartons take, or none if the lots don't fit.
fn remainder(stock: [Size], lots: [Lot], per_carton: Int) -> Int? {
  var total = 0
  for size, pairs in stock {
    left = pairs - cartons.pairs_in(lots, size)
    if left < 0 { return none }
    total += left % per_carton
  }

  total
}
