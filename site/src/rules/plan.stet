// Fits what was ordered into assorted cartons, then single-size cartons, and a remainder.
import ./cartons { Lot, Packing, pack }
import ./order { Color, Order, as_stock, max_pairs }
import ./remainder { with_least_remainder }
import ./search

// One color's cartons. `is_best` is false if some other fit might have more assorted pairs.
pub data Plan { packing: Packing, is_best: Bool }

// Puts as many pairs as possible in assorted cartons. The result has a lot, which may be empty, for
// every carton that the color may be packed in.
pub fn plan_color(order: Order, color: Color) -> Plan {
  claim result.packing.available == as_stock(color.ordered)
  claim every lot in result.packing.lots { order.approves(color, lot.carton) }

  stock = as_stock(color.ordered)
  unlimited = order.cartons_for(color).map(carton => Lot { carton, count: max_pairs })
  proposal = search.propose(stock, unlimited.filter(lot => lot.is_assorted()), :most_pairs)
  assorted = with_least_remainder(stock, proposal.lots, order.terms.single_size_pairs)

  // The single-size cartons come last, and take all that they can.
  wanted = List.filled_by(unlimited.size, at => Lot {
    carton: unlimited[at].carton,
    count: assorted.get(at)?.count else max_pairs,
  })

  Plan { packing: pack(stock, wanted), is_best: proposal.is_best }
}
