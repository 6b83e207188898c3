// Works out which of the planned cartons the finished pairs can fill.
import ./cartons { Lot, Packing, lacks_pairs, pack_most, packed, pairs_in, positions }
import ./order { Color, Order, Terms, as_stock, max_pairs }
import ./plan { Plan, plan_color }
import ./search

// All that's known about one color. `ready` and `held` divide up the plan, lot for lot. `extra` has
// the cartons beyond the plan that the overage allows, and `leftover` the finished pairs that are
// in no carton.
pub data Shipment {
  color: Color,
  plan: Plan,
  ready: List<Lot>,
  held: List<Lot>,
  extra: List<Lot>,
  leftover: List<Size>,
  is_best: Bool,
}

// The brief's rules, for one color.
pub spec fn Shipment.keeps_rules(self, order: Order) -> Bool {
  @leftover.size == order.sizes.size
    and @plan.packing.available == as_stock(@color.ordered)
    and (every lot in @plan.packing.lots { order.approves(@color, lot.carton) })
    and (every lot in @ready + @extra { order.approves(@color, lot.carton) })
    and every size in 0..order.sizes.size {
      shipped = packed(@ready, size) + packed(@extra, size)
      shipped + @leftover[size] == @color.finished[size]
        and shipped * 1000 <= @color.ordered[size] * (1000 + order.terms.overage.units)
    }
}

pub fn ship_color(order: Order, color: Color) -> Shipment {
  require color.ordered.size == order.sizes.size and color.finished.size == order.sizes.size
  claim result.color == color and result.keeps_rules(order)
  spec planned = result.plan.packing.lots
  claim result.ready.size == planned.size and result.held.size == planned.size
  claim every at, lot in planned {
    result.ready[at].carton == lot.carton
      and result.held[at].carton == lot.carton
      and result.ready[at].count + result.held[at].count == lot.count
  }

  // Extra cartons never take a pair that a held carton is waiting with, and never use up the
  // allowance that it will need when it follows them.
  claim every size in 0..order.sizes.size {
    spec whole = packed(planned, size) + packed(result.extra, size)
    (packed(result.extra, size) == 0 or whole <= color.finished[size])
      and whole * 1000 <= color.ordered[size] * (1000 + order.terms.overage.units)
  }

  plan = plan_color(order, color)
  lots = plan.packing.lots
  sizes = order.sizes.size
  needed = List.filled_by(sizes, size => Size(pairs_in(lots, size)))
  (for_plan, spare) = divide(color, order.terms, needed)
  (ready, is_ready_best) = most_cartons(for_plan, lots)
  (extra, is_extra_best) = most_cartons(spare, lots.map(lot => lot.with_count(max_pairs)))
  held = List.filled_by(lots.size, at => lots[at].with_count(lots[at].count - ready.lots[at].count))
  leftover = List.filled_by(
    sizes,
    size => Size(color.finished[size] - pairs_in(ready.lots, size) - pairs_in(extra.lots, size)),
  )

  Shipment {
    color,
    plan,
    ready: ready.lots,
    held,
    extra: extra.lots,
    leftover,
    is_best: is_ready_best and is_extra_best,
  }
}

// Divides the finished pairs into those that the plan needs, and the spare ones that may still be
// shipped. Any beyond the overage are in neither.
fn divide(color: Color, terms: Terms, needed: [Size]) -> (List<Size>, List<Size>) {
  usable = List.filled_by(
    needed.size,
    size => min(color.finished[size], terms.allowed(color.ordered[size])),
  )
  for_plan = List.filled_by(needed.size, size => Size(min(usable[size], needed[size])))
  (for_plan, List.filled_by(needed.size, size => Size(usable[size] - for_plan[size])))
}

// Also returns whether the search was sure that no more cartons can be filled.
fn most_cartons(stock: [Size], limits: [Lot]) -> (Packing, Bool) {
  claim result.0.available == stock and result.0.lots.size == limits.size
  claim every at, lot in result.0.lots {
    lot.carton == limits[at].carton and lot.count <= limits[at].count
  }

  claim every at, lot in result.0.lots {
    lot.count == limits[at].count or lacks_pairs(result.0.leftover, lot.carton)
  }

  proposal = search.propose(stock, limits, :most_cartons)
  (pack_most(stock, limits, proposal.lots.map(lot => lot.count)), proposal.is_best)
}

pub fn ship(order: Order) -> List<Shipment> {
  claim result.size == order.colors.size
  claim every at, shipment in result {
    shipment.color == order.colors[at] and shipment.keeps_rules(order)
  }

  order.colors.map(color => ship_color(order, color))
}

// The cartons that can leave now.
pub fn Shipment.lots(self) -> List<Lot> { @ready + @extra }

// How many more pairs of this size the planned cartons need.
pub fn Shipment.short(self, size: Size) -> Size {
  max(0, pairs_in(@plan.packing.lots, size) - @color.finished[size])
}

pub fn Shipment.total_short(self) -> Int { positions(@leftover.size).sum(size => @short(size)) }

// The sizes that the leftover pairs have too few of to fill this lot.
pub fn Shipment.awaited(self, lot: Lot) -> List<Size> {
  positions(@leftover.size).filter(size => lot.pairs_of(size) > @leftover[size])
}
