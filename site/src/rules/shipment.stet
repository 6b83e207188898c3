// Works out which of the planned cartons the finished pairs can fill.
import ./cartons { Lot, Packing, divides, lacks_pairs, pack_most, packed, pairs_in, positions }
import ./order { Color, Order, Terms, as_stock, max_pairs }
import ./plan { Plan, plan_color }
import ./search

// All that's known about one color. `ready` and `held` divide up the plan, lot for lot. `extra` has
// the cartons beyond the plan that the overage allows, and `leftover` the finished pairs that are
// in no carton.
pub type Shipment {
  pub readonly color: Color,
  pub readonly plan: Plan,
  pub readonly ready: List<Lot>,
  pub readonly held: List<Lot>,
  pub readonly extra: List<Lot>,
  pub readonly leftover: List<Size>,
  pub readonly is_best: Bool,
}
  claim @color.finished.size == @leftover.size and @color.ordered.size == @leftover.size
  claim every lot in @held { lot.carton.pairs.size == @leftover.size }
  claim every size, ordered in @color.ordered { packed(@plan.packing.lots, size) <= ordered }
  // What the held cartons lack is just what the plan is short of.
  claim every size, pairs in @leftover {
    max(0, packed(@held, size) - pairs) == shortfall(@plan, @color, size)
  }

// How many more pairs of this size the planned cartons need than are finished.
pub spec fn shortfall(plan: Plan, color: Color, size: Int) -> Int {
  if color.finished.get(size) is some(finished) {
    max(0, packed(plan.packing.lots, size) - finished)
  } else {
    0
  }
}

pub spec fn short_in(shipments: [Shipment], color: Int, size: Int) -> Int {
  if shipments.get(color) is some(it) { shortfall(it.plan, it.color, size) } else { 0 }
}

// The brief's rules, for one color.
pub spec fn Shipment.keeps_rules(self, order: Order) -> Bool {
  @leftover.size == order.sizes.size
    and @plan.packing.available == as_stock(@color.ordered)
    and (every lot in @plan.packing.lots { order.approves(@color, lot.carton) })
    and (every lot in @ready + @extra { order.approves(@color, lot.carton) })
    and every size in 0..order.sizes.size {
      shipped = packed(@ready, size) + packed(@extra, size)
      shipped + @leftover[size] == @color.finished[size]
        and shipped * 1000 <= @color.ordered[size] * (1000 + order.terms.overage.units)
    }
}

// A planned carton is only held if the leftover pairs can't fill it, in a size that has fewer pairs
// finished than the plan needs.
pub spec fn Shipment.holds_only_unfillable(self) -> Bool {
  every lot in @held {
    lot.count == 0 or any size in 0..@leftover.size {
      @leftover[size] < lot.carton.pairs_of(size)
        and size < @color.finished.size
        and @color.finished[size] < packed(@plan.packing.lots, size)
    }
  }
}

// Extra cartons never take a pair that a held carton is waiting with, and never use up the
// allowance that it will need when it follows them.
pub spec fn Shipment.extra_leaves_enough(self, order: Order) -> Bool {
  every size in 0..@leftover.size {
    whole = packed(@plan.packing.lots, size) + packed(@extra, size)
    (packed(@extra, size) == 0 or whole <= @color.finished[size])
      and whole * 1000 <= @color.ordered[size] * (1000 + order.terms.overage.units)
  }
}

// One more extra carton of any kind would need pairs that aren't finished, or exceed the overage.
pub spec fn Shipment.has_all_extra(self, order: Order) -> Bool {
  every lot in @plan.packing.lots {
    not lot.carton.has_pairs() or any size in 0..@leftover.size {
      whole = packed(@plan.packing.lots, size) + packed(@extra, size) + lot.carton.pairs_of(size)
      lot.carton.pairs_of(size) > 0
        and (whole > @color.finished[size]
          or whole * 1000 > @color.ordered[size] * (1000 + order.terms.overage.units))
    }
  }
}

pub spec fn is_finished(color: Color) -> Bool {
  color.finished.size == color.ordered.size
    and every size, pairs in color.ordered { color.finished[size] >= pairs }
}

pub fn ship_color(order: Order, color: Color) -> Shipment {
  require color.ordered.size == order.sizes.size and color.finished.size == order.sizes.size
  claim result.color == color and result.keeps_rules(order)
  spec planned = result.plan.packing.lots
  claim divides(planned, result.ready, result.held)
  claim result.plan.is_full(order, color) and result.plan.has_every_kind(order, color)
  claim result.holds_only_unfillable()
  claim if is_finished(color) { result.ready == planned }
  claim result.extra_leaves_enough(order) and result.has_all_extra(order)

  plan = plan_color(order, color)
  lots = plan.packing.lots
  sizes = order.sizes.size
  needed = List.filled_by(sizes, size => Size(pairs_in(lots, size)))
  (for_plan, spare) = divide(color, order.terms, needed)
  (ready, is_ready_best) = most_cartons(for_plan, lots)
  (extra, is_extra_best) = most_cartons(spare, lots.map(lot => lot.with_count(max_pairs)))
  held = List.filled_by(lots.size, at => lots[at].with_count(lots[at].count - ready.lots[at].count))
  leftover = List.filled_by(
    sizes,
    size => Size(color.finished[size] - pairs_in(ready.lots, size) - pairs_in(extra.lots, size)),
  )

  // The held cartons need whatever the ready ones leave of the plan.
  prove divides(lots, ready.lots, held)
  prove every size in 0..sizes {
    packed(ready.lots, size) + packed(held, size) == needed[size]
  } by {
    cartons.packed_in_parts(lots, ready.lots, held, size)
  }

  // So a size that a held carton lacks is short, and extra cartons have taken none of it.
  prove every size in 0..sizes { needed[size] <= color.ordered[size] }
  prove every size in 0..sizes { for_plan[size] == min(color.finished[size], needed[size]) }
  prove every size in 0..sizes {
    ready.leftover[size] >= packed(held, size)
      or (color.finished[size] < needed[size] and leftover[size] == ready.leftover[size])
  } by {
    cartons.packed_has_each(extra.lots, size)
  }

  prove every size in 0..sizes {
    every lot in held {
      lot.count == 0 or lot.carton.pairs_of(size) <= packed(held, size)
    }
  } by {
    cartons.packed_has_each(held, size)
  }

  prove every lot in held { lot.count == 0 or lacks_pairs(ready.leftover, lot.carton) }
  prove if is_finished(color) {
    every lot in held { lot.count == 0 }
  }

  // The extra cartons stopped where the spare pairs ran out.
  prove every lot in extra.lots {
    not lot.carton.has_pairs() or lacks_pairs(extra.leftover, lot.carton)
  } by {
    cartons.high_limit_is_no_limit(extra, lot, max_pairs)
  }

  prove every at, lot in lots { lot.carton == extra.lots[at].carton }
  prove every size in 0..sizes {
    spec most = needed[size] + packed(extra.lots, size) + extra.leftover[size] + 1
    most > color.finished[size]
      or most * 1000 > color.ordered[size] * (1000 + order.terms.overage.units)
  }

  Shipment {
    color,
    plan,
    ready: ready.lots,
    held,
    extra: extra.lots,
    leftover,
    is_best: is_ready_best and is_extra_best,
  }
}

// Divides the finished pairs into those that the plan needs, and the spare ones that may still be
// shipped. Any beyond the overage are in neither.
fn divide(color: Color, terms: Terms, needed: [Size]) -> (List<Size>, List<Size>) {
  usable = List.filled_by(
    needed.size,
    size => min(color.finished[size], terms.allowed(color.ordered[size])),
  )
  for_plan = List.filled_by(needed.size, size => Size(min(usable[size], needed[size])))
  (for_plan, List.filled_by(needed.size, size => Size(usable[size] - for_plan[size])))
}

// Also returns whether the search was sure that no more cartons can be filled.
fn most_cartons(stock: [Size], limits: [Lot]) -> (Packing, Bool) {
  claim result.0.available == stock and result.0.lots.size == limits.size
  claim every at, lot in result.0.lots {
    lot.carton == limits[at].carton and lot.count <= limits[at].count
  }

  claim every at, lot in result.0.lots {
    lot.count == limits[at].count or lacks_pairs(result.0.leftover, lot.carton)
  }

  proposal = search.propose(stock, limits, :most_cartons)
  (pack_most(stock, limits, proposal.lots.map(lot => lot.count)), proposal.is_best)
}

pub fn ship(order: Order) -> List<Shipment> {
  claim result.size == order.colors.size
  claim every at, shipment in result {
    shipment.color == order.colors[at] and shipment.keeps_rules(order)
  }

  claim every at, shipment in result { shipment.plan.is_full(order, order.colors[at]) }
  claim every shipment in result {
    divides(shipment.plan.packing.lots, shipment.ready, shipment.held)
      and shipment.holds_only_unfillable()
  }

  claim every shipment in result {
    if is_finished(shipment.color) { shipment.ready == shipment.plan.packing.lots }
  }

  claim every shipment in result {
    shipment.plan.has_every_kind(order, shipment.color)
      and shipment.extra_leaves_enough(order)
      and shipment.has_all_extra(order)
  }

  order.colors.map(color => ship_color(order, color))
}

// The cartons that can leave now.
pub fn Shipment.lots(self) -> List<Lot> { @ready + @extra }

pub fn Shipment.short(self, size: Size) -> Size {
  claim result == shortfall(@plan, @color, size)

  max(0, pairs_in(@plan.packing.lots, size) - @color.finished[size])
}

pub fn Shipment.total_short(self) -> Int { positions(@leftover.size).sum(size => @short(size)) }

// The sizes that the leftover pairs have too few of to fill this lot.
pub fn Shipment.awaited(self, lot: Lot) -> List<Size> {
  positions(@leftover.size).filter(size => lot.pairs_of(size) > @leftover[size])
}
