// Works out which of the planned cartons the finished pairs can fill.
import ./carry_on { Carried, carry_on }
import ./carry_on_spec { is_carried_on }
import ./cartons {
  Counts, Lot, Packing, cartons_in, divides, lacks_pairs, pack_most, packed, pairs_in, positions,
}
import ./order { Color, Order, max_pairs }
import ./packing_list { Line, listed }
import ./plan { Plan, plan_color }
import ./rounding { is_rounded, round_up }
import ./search
import ./shipped { Shipped, shipped_in }
import ./unshipped { Unshipped }

// All that's worked out for one color. The `plan` is of what its `shipped` cartons have left, and
// `ready` and `held` divide it up, lot for lot. `extra` has the cartons beyond the plan that the
// overage allows, and `leftover` the finished pairs that are in no carton.
pub type ColorOutcome {
  pub readonly name: Text,
  pub readonly shipped: Shipped,
  pub readonly carried: Carried,
  pub readonly plan: Plan,
  // The plan's leftover pairs, and any that a shipped extra carton has taken from among them.
  pub readonly remainder: List<Size>,
  pub readonly ready: List<Lot>,
  pub readonly held: List<Lot>,
  pub readonly extra: List<Lot>,
  pub readonly leftover: List<Size>,
  pub readonly is_best: Bool,
}
  claim @carried.left.room.size == @leftover.size and @plan.added.size == @leftover.size
  claim @carried.added_earlier.size == @leftover.size and @carried.counted.size == @leftover.size
  claim every lot in @held { lot.carton.pairs.size == @leftover.size }
  claim every size, ordered in @carried.left.to_plan {
    packed(@plan.packing.lots, size) <= ordered + @plan.added[size]
  }
  // What the held cartons lack is just what the plan is short of.
  claim every size, pairs in @leftover {
    max(0, packed(@held, size) - pairs) == shortfall(@plan, @carried.left, size)
  }

// How many more pairs of this size the planned cartons need than are finished.
pub spec fn shortfall(plan: Plan, left: Unshipped, size: Int) -> Int {
  if left.finished.get(size) is some(finished) {
    max(0, packed(plan.packing.lots, size) - finished)
  } else {
    0
  }
}

pub spec fn short_in(outcomes: [ColorOutcome], color: Int, size: Int) -> Int {
  if outcomes.get(color) is some(it) { shortfall(it.plan, it.carried.left, size) } else { 0 }
}

// The brief's rules, for one color.
pub spec fn ColorOutcome.keeps_rules(self, order: Order, color: Color) -> Bool {
  @leftover.size == order.sizes.size
    and is_rounded(@plan, order, @carried.left, @carried.offset)
    and (every lot in @plan.packing.lots { order.approves(color, lot.carton) })
    and (every lot in @ready + @extra { order.approves(color, lot.carton) })
    and every size in 0..order.sizes.size {
      leaving = packed(@ready, size) + packed(@extra, size)
      leaving + @leftover[size] == @carried.left.finished[size]
        and leaving <= @carried.left.room[size]
    }
}

// A planned carton is only held if the leftover pairs can't fill it, in a size that has fewer pairs
// finished than the plan needs.
pub spec fn ColorOutcome.holds_only_unfillable(self) -> Bool {
  every lot in @held {
    lot.count == 0 or any size in 0..@leftover.size {
      @leftover[size] < lot.carton.pairs_of(size)
        and size < @carried.left.finished.size
        and @carried.left.finished[size] < packed(@plan.packing.lots, size)
    }
  }
}

// Extra cartons never take a pair that a held carton is waiting with, and never use up the
// allowance that it will need when it follows them.
pub spec fn ColorOutcome.extra_leaves_enough(self) -> Bool {
  every size in 0..@leftover.size {
    whole = packed(@plan.packing.lots, size) + packed(@extra, size)
    (packed(@extra, size) == 0 or whole <= @carried.left.finished[size])
      and whole <= @carried.left.room[size]
  }
}

// One more extra carton of any kind would need pairs that aren't finished, or exceed the overage.
pub spec fn ColorOutcome.has_all_extra(self) -> Bool {
  every lot in @plan.packing.lots {
    not lot.carton.has_pairs() or any size in 0..@leftover.size {
      whole = packed(@plan.packing.lots, size) + packed(@extra, size) + lot.carton.pairs_of(size)
      lot.carton.pairs_of(size) > 0
        and (whole > @carried.left.finished[size] or whole > @carried.left.room[size])
    }
  }
}

// The ordered pairs are finished, and so are any that rounding adds.
pub spec fn is_finished(left: Unshipped, plan: Plan) -> Bool {
  plan.added.size == left.to_plan.size
    and every size, pairs in left.to_plan { left.finished[size] >= pairs + plan.added[size] }
}

// All of the rules above, together.
pub spec fn ColorOutcome.is_sound(self, order: Order, color: Color) -> Bool {
  @name == color.name
    and is_carried_on(@carried, order, color, @shipped)
    and (not order.shipments.is_empty() or @remainder == @plan.packing.leftover)
    and @keeps_rules(order, color)
    and divides(@plan.packing.lots, @ready, @held)
    and @plan.is_full(order, color, @carried.left.to_plan)
    and @plan.has_every_kind(order, color)
    and @holds_only_unfillable()
    and (not is_finished(@carried.left, @plan) or @ready == @plan.packing.lots)
    and @extra_leaves_enough()
    and @has_all_extra()
}

// How many planned cartons would be ready if these were the finished pairs that haven't shipped.
pub fn ColorOutcome.ready_with(self, finished: [Size]) -> Int {
  lots = @plan.packing.lots
  for_plan = List.filled_by(finished.size, size => Size(min(finished[size], pairs_in(lots, size))))
  cartons_in(most_cartons(for_plan, lots, none).0.lots)
}

pub fn work_out_color(order: Order, color: Color, shipped: Shipped) -> ColorOutcome {
  require color.ordered.size == order.sizes.size and color.finished.size == order.sizes.size
  claim result.shipped == shipped and result.is_sound(order, color)

  carried = carry_on(order, color, shipped)
  left = carried.left
  unrounded = plan_color(order, color, left.to_plan, kept: carried.kept.plan)
  plan = round_up(unrounded, order, color, left, carried.offset)
  lots = plan.packing.lots
  sizes = order.sizes.size
  needed = List.filled_by(sizes, size => Size(pairs_in(lots, size)))
  (for_plan, spare) = divide(left, needed)

  kept = carried.kept.after_rounding(plan.added)
  (ready, is_ready_best) = most_cartons(for_plan, lots, kept.ready)
  (extra, is_extra_best) =
    most_cartons(spare, lots.map(lot => lot.with_count(max_pairs)), kept.extra)
  held = List.filled_by(lots.size, at => lots[at].with_count(lots[at].count - ready.lots[at].count))
  leftover = List.filled_by(
    sizes,
    size => Size(left.finished[size] - pairs_in(ready.lots, size) - pairs_in(extra.lots, size)),
  )

  remainder = List.filled_by(
    sizes,
    size => Size(plan.packing.leftover[size] + carried.gone_from_remainder[size]),
  )

  // The held cartons need whatever the ready ones leave of the plan.
  prove divides(lots, ready.lots, held)
  prove every size in 0..sizes {
    packed(ready.lots, size) + packed(held, size) == needed[size]
  } by {
    cartons.packed_in_parts(lots, ready.lots, held, size)
  }

  // So a size that a held carton lacks is short, and extra cartons have taken none of it.
  prove every size in 0..sizes {
    needed[size] <= left.to_plan[size] + plan.added[size] <= left.room[size]
  }

  prove every size in 0..sizes { for_plan[size] == min(left.finished[size], needed[size]) }
  prove every size in 0..sizes {
    ready.leftover[size] >= packed(held, size)
      or (left.finished[size] < needed[size] and leftover[size] == ready.leftover[size])
  } by {
    cartons.packed_has_each(extra.lots, size)
  }

  prove every size in 0..sizes {
    every lot in held {
      lot.count == 0 or lot.carton.pairs_of(size) <= packed(held, size)
    }
  } by {
    cartons.packed_has_each(held, size)
  }

  prove every lot in held { lot.count == 0 or lacks_pairs(ready.leftover, lot.carton) }
  prove if is_finished(left, plan) {
    every lot in held { lot.count == 0 }
  }

  // The extra cartons only have pairs that are finished, allowed and not needed by the plan.
  prove every size in 0..sizes {
    packed(extra.lots, size) + extra.leftover[size]
      == max(0, min(left.finished[size], left.room[size]) - needed[size])
  }

  prove every size in 0..sizes {
    spec whole = packed(lots, size) + packed(extra.lots, size)
    (packed(extra.lots, size) == 0 or whole <= left.finished[size]) and whole <= left.room[size]
  }

  // The extra cartons stopped where the spare pairs ran out.
  prove every lot in extra.lots {
    not lot.carton.has_pairs() or lacks_pairs(extra.leftover, lot.carton)
  } by {
    cartons.high_limit_is_no_limit(extra, lot, max_pairs)
  }

  prove every at, lot in lots { lot.carton == extra.lots[at].carton }
  prove every size in 0..sizes {
    spec most = needed[size] + packed(extra.lots, size) + extra.leftover[size] + 1
    most > left.finished[size] or most > left.room[size]
  }

  ColorOutcome {
    name: color.name,
    shipped,
    carried,
    plan,
    remainder,
    ready: ready.lots,
    held,
    extra: extra.lots,
    leftover,
    is_best: is_ready_best and is_extra_best,
  }
}

// Divides the finished pairs into those that the plan needs, and the spare ones that may still be
// shipped. Any beyond the overage are in neither.
fn divide(left: Unshipped, needed: [Size]) -> (List<Size>, List<Size>) {
  usable = List.filled_by(needed.size, size => min(left.finished[size], left.room[size]))
  for_plan = List.filled_by(needed.size, size => Size(min(usable[size], needed[size])))
  (for_plan, List.filled_by(needed.size, size => Size(usable[size] - for_plan[size])))
}

// Also returns whether the search was sure that no more cartons can be filled.
fn most_cartons(stock: [Size], limits: [Lot], kept: read Counts?) -> (Packing, Bool) {
  claim result.0.available == stock and result.0.lots.size == limits.size
  claim every at, lot in result.0.lots {
    lot.carton == limits[at].carton and lot.count <= limits[at].count
  }

  claim every at, lot in result.0.lots {
    lot.count == limits[at].count or lacks_pairs(result.0.leftover, lot.carton)
  }

  if kept is some(it) { return (pack_most(stock, limits, it.counts), it.is_best) }
  proposal = search.propose(stock, limits, :most_cartons)
  (pack_most(stock, limits, proposal.lots.map(lot => lot.count)), proposal.is_best)
}

// `shipped` has the cartons of the order's earlier shipments.
pub fn work_out_colors(order: Order, shipped: [Line]) -> List<ColorOutcome> {
  claim result.size == order.colors.size
  claim every at, outcome in result { outcome.is_sound(order, order.colors[at]) }
  claim every at, outcome in result {
    every size: Int {
      packed(outcome.shipped.planned, size) + packed(outcome.shipped.extra, size)
        == listed(shipped, at, size)
    }
  }

  List.filled_by(
    order.colors.size,
    at => work_out_color(order, order.colors[at], shipped_in(shipped, at)),
  )
}

// The whole plan, including the cartons of it that have shipped.
pub fn ColorOutcome.planned(self) -> List<Lot> { @shipped.planned + @plan.packing.lots }

// The pairs that rounding adds to the whole plan.
pub fn ColorOutcome.added(self, size: Size) -> Size {
  @carried.added_earlier[size] + @plan.added[size]
}

// The cartons that can leave now.
pub fn ColorOutcome.lots(self) -> List<Lot> { @ready + @extra }

pub fn ColorOutcome.short(self, size: Size) -> Size {
  claim result == shortfall(@plan, @carried.left, size)

  max(0, pairs_in(@plan.packing.lots, size) - @carried.left.finished[size])
}

pub fn ColorOutcome.total_short(self) -> Int { positions(@leftover.size).sum(size => @short(size)) }

// The sizes that the leftover pairs have too few of to fill this lot.
pub fn ColorOutcome.awaited(self, lot: Lot) -> List<Size> {
  positions(@leftover.size).filter(size => lot.pairs_of(size) > @leftover[size])
}
