// Works out one color: what it carries on, its plan, and the cartons that it can fill.
import ./carry_on { Carried, carry_on }
import ./cartons { Lot, cartons_in, packed, pairs_in, positions }
import ./color_outcome_spec { is_sound }
import ./filling { fill_extra, fill_planned, held_back }
import ./order { Color, Order, as_stock }
import ./packing_list { Line, listed }
import ./plan { Plan, plan_color }
import ./rounding { round_up }
import ./shipped { Shipped, shipped_in }
import ./unshipped { Unshipped }

// All that's worked out for one color. The `plan` is of what its `shipped` cartons have left, and
// `ready` and `held` divide it up, lot for lot. `extra` has the cartons beyond the plan that the
// overage allows, and `leftover` the finished pairs that are in no carton.
pub type ColorOutcome {
  pub readonly name: Text,
  pub readonly shipped: Shipped,
  pub readonly carried: Carried,
  pub readonly plan: Plan,
  // The plan's leftover pairs, and any that a shipped extra carton has taken from among them.
  pub readonly remainder: List<Size>,
  pub readonly ready: List<Lot>,
  pub readonly held: List<Lot>,
  pub readonly extra: List<Lot>,
  pub readonly leftover: List<Size>,
  pub readonly is_best: Bool,
}
  claim @carried.left.room.size == @leftover.size and @plan.added.size == @leftover.size
  claim @carried.added_earlier.size == @leftover.size and @carried.counted.size == @leftover.size
  claim every lot in @held { lot.carton.pairs.size == @leftover.size }
  claim every size, pairs in @carried.left.to_plan {
    packed(@plan.packing.lots, size) <= pairs + @plan.added[size]
  }
  // What the held cartons lack is just what the plan is short of.
  claim every size, pairs in @leftover {
    max(0, packed(@held, size) - pairs) == shortfall(@plan, @carried.left, size)
  }

// How many more pairs of this size the planned cartons need than are finished.
pub spec fn shortfall(plan: Plan, left: Unshipped, size: Int) -> Int {
  if left.finished.get(size) is some(finished) {
    max(0, packed(plan.packing.lots, size) - finished)
  } else {
    0
  }
}

pub spec fn short_in(outcomes: [ColorOutcome], color: Int, size: Int) -> Int {
  if outcomes.get(color) is some(it) { shortfall(it.plan, it.carried.left, size) } else { 0 }
}

pub fn work_out_color(order: Order, color: Color, shipped: Shipped) -> ColorOutcome {
  require color.ordered.size == order.sizes.size and color.finished.size == order.sizes.size
  claim result.shipped == shipped and is_sound(result, order, color)

  carried = carry_on(order, color, shipped)
  (left, sizes) = (carried.left, order.sizes.size)
  unrounded = plan_color(order, color, left.to_plan, kept: carried.kept.plan)
  plan = round_up(unrounded, order, color, left, carried.offset)
  (planned, kept) = (plan.packing.lots, carried.kept.after_rounding(plan.added))
  ready = fill_planned(planned, as_stock(left.finished), kept.ready)
  extra = fill_extra(planned, left, kept.extra)
  held = held_back(planned, ready.lots)
  leftover = List.filled_by(sizes, size => {
    Size(left.finished[size] - pairs_in(ready.lots, size) - pairs_in(extra.lots, size))
  })

  remainder = List.filled_by(sizes, size => {
    Size(plan.packing.leftover[size] + carried.gone_from_remainder[size])
  })

  // Extra cartons have none of a size that's short, so they cost a held carton nothing.
  prove every size in 0..sizes {
    left.finished[size] >= packed(planned, size) or packed(extra.lots, size) == 0
  }

  prove every at, lot in held {
    lot.count == 0 or any size in 0..sizes {
      leftover[size] < ready.lots[at].carton.pairs_of(size)
        and left.finished[size] < packed(planned, size)
    }
  }

  ColorOutcome {
    name: color.name,
    shipped,
    carried,
    plan,
    remainder,
    ready: ready.lots,
    held,
    extra: extra.lots,
    leftover,
    is_best: ready.is_best and extra.is_best,
  }
}

// `shipped` has the cartons of the order's earlier shipments.
pub fn work_out_colors(order: Order, shipped: [Line]) -> List<ColorOutcome> {
  claim result.size == order.colors.size
  claim every at, outcome in result { is_sound(outcome, order, order.colors[at]) }
  claim every at, outcome in result {
    every size: Int {
      packed(outcome.shipped.planned, size) + packed(outcome.shipped.extra, size)
        == listed(shipped, at, size)
    }
  }

  List.filled_by(
    order.colors.size,
    at => work_out_color(order, order.colors[at], shipped_in(shipped, at)),
  )
}

// The whole plan, including the cartons of it that have shipped.
pub fn ColorOutcome.planned(self) -> List<Lot> { @shipped.planned + @plan.packing.lots }

// The pairs that rounding adds to the whole plan.
pub fn ColorOutcome.added(self, size: Size) -> Size {
  @carried.added_earlier[size] + @plan.added[size]
}

// The cartons that can leave now.
pub fn ColorOutcome.lots(self) -> List<Lot> { @ready + @extra }

pub fn ColorOutcome.short(self, size: Size) -> Size {
  claim result == shortfall(@plan, @carried.left, size)

  max(0, pairs_in(@plan.packing.lots, size) - @carried.left.finished[size])
}

pub fn ColorOutcome.total_short(self) -> Int { positions(@leftover.size).sum(size => @short(size)) }

// How many planned cartons would be ready if these were the finished pairs that haven't shipped.
pub fn ColorOutcome.ready_with(self, finished: [Size]) -> Int {
  cartons_in(fill_planned(@plan.packing.lots, finished, none).lots)
}

// The sizes that the leftover pairs have too few of to fill this lot.
pub fn ColorOutcome.awaited(self, lot: Lot) -> List<Size> {
  positions(@leftover.size).filter(size => lot.pairs_of(size) > @leftover[size])
}
