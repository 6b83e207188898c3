// Fits what was ordered into assorted cartons, then single-size cartons, and a remainder.
import ./cartons { Carton, Counts, Lot, Packing, lacks_pairs, pack, pack_most, packed }
import ./order { Color, Order, Pairs, as_stock, can_use, max_pairs }
import ./remainder { with_least_remainder }
import ./search

// One color's cartons, which are packed from its pairs to plan and those that rounding has
// `added`. `is_best` is false if some other fit might have more assorted pairs.
pub data Plan { packing: Packing, added: List<Size>, is_best: Bool }

// The remainder is less than a single-size carton in each size. And the pairs that aren't in
// assorted cartons couldn't fill one more of any assortment that the color may use.
pub spec fn Plan.is_full(self, order: Order, color: Color, to_plan: [Pairs]) -> Bool {
  assorted = @packing.lots.filter(lot => lot.carton.kind is :assorted(_))
  (every pairs in @packing.leftover { pairs < order.terms.single_size_pairs })
    and every assortment in order.assortments {
      not can_use(color, assortment) or any size, pairs in assortment.mix {
        size < to_plan.size and packed(assorted, size) + pairs > to_plan[size]
      }
    }
}

// There's a lot, which may be empty, for every carton that the color may be packed in. Extra
// cartons are chosen from these.
pub spec fn Plan.has_every_kind(self, order: Order, color: Color) -> Bool {
  (every size in 0..order.sizes.size {
    any lot in @packing.lots { lot.carton.kind is :single(only) and only == size }
  }) and has_every_mix(@packing.lots, order, color)
}

spec fn has_every_mix(lots: [Lot], order: Order, color: Color) -> Bool {
  every assortment in order.assortments {
    not can_use(color, assortment)
      or any lot in lots { lot.carton.pairs == as_stock(assortment.mix) }
  }
}

// Puts as many pairs as possible in assorted cartons. `kept` saves searching for their counts.
pub fn plan_color(order: Order, color: Color, to_plan: [Pairs], kept: read Counts? = none) -> Plan {
  require to_plan.size == order.sizes.size
  claim result.packing.available == as_stock(to_plan)
  claim every lot in result.packing.lots { order.approves(color, lot.carton) }
  claim result.is_full(order, color, to_plan) and result.has_every_kind(order, color)

  (assorted, is_best) = pack_assorted(order, color, to_plan, kept)
  singles = pack_singles(order, assorted)
  packing = assorted.followed_by(singles)
  prove packing.lots.filter(lot => lot.carton.kind is :assorted(_)) == assorted.lots
  Plan { packing, added: List.filled(order.sizes.size, Size(0)), is_best }
}

// Also returns whether the search was sure that no other fit has more pairs.
fn pack_assorted(
  order: Order,
  color: Color,
  to_plan: [Pairs],
  kept: read Counts?,
) -> (Packing, Bool) {
  require to_plan.size == order.sizes.size
  claim result.0.available == as_stock(to_plan) and has_every_mix(result.0.lots, order, color)
  claim every lot in result.0.lots {
    order.approves(color, lot.carton) and lot.carton.kind is :assorted(_)
  }

  claim every assortment in order.assortments {
    not can_use(color, assortment) or any size, pairs in assortment.mix {
      size < to_plan.size and result.0.leftover[size] < pairs
    }
  }

  stock = as_stock(to_plan)
  kinds = order.assorted_cartons(color)
  limits = unlimited(kinds)
  proposal = kept else best_counts(stock, limits, order.terms.single_size_pairs)
  packing = pack_most(stock, limits, proposal.counts)
  prove every at, carton in kinds { lacks_pairs(packing.leftover, carton) } by {
    cartons.high_limit_is_no_limit(packing, packing.lots[at], max_pairs)
  }

  (packing, proposal.is_best)
}

fn best_counts(stock: [Size], limits: [Lot], per_carton: Int) -> Counts {
  proposal = search.propose(stock, limits, :most_pairs)
  traded = with_least_remainder(stock, proposal.lots, per_carton)
  Counts { counts: traded.map(lot => lot.count), is_best: proposal.is_best }
}

// The single-size cartons take all that they can of what the assorted ones have left.
fn pack_singles(order: Order, assorted: Packing) -> Packing {
  proved require assorted.available.size == order.sizes.size
  proved require every pairs in assorted.available { pairs <= max_pairs }
  claim result.available == assorted.leftover
  claim result.lots.map(lot => lot.carton) == order.single_cartons()
  claim every pairs in result.leftover { pairs < order.terms.single_size_pairs }

  packing = pack(assorted.leftover, unlimited(order.single_cartons()))

  packing
}

fn unlimited(kinds: [Carton]) -> List<Lot> { kinds.map(carton => Lot { carton, count: max_pairs }) }
