// The rules that each color's cartons have to keep, for the claims in color_outcome.stet.
import ./carry_on_spec { is_carried_on }
import ./cartons { divides, packed }
import ./color_outcome { ColorOutcome }
import ./order { Color, Order }
import ./plan { Plan }
import ./rounding { is_rounded }
import ./unshipped { Unshipped }

// All of the rules below, together.
pub spec fn is_sound(it: ColorOutcome, order: Order, color: Color) -> Bool {
  it.name == color.name
    and is_carried_on(it.carried, order, color, it.shipped)
    and (not order.shipments.is_empty() or it.remainder == it.plan.packing.leftover)
    and keeps_rules(it, order, color)
    and divides(it.plan.packing.lots, it.ready, it.held)
    and it.plan.is_full(order, color, it.carried.left.to_plan)
    and it.plan.has_every_kind(order, color)
    and holds_only_unfillable(it)
    and (not is_finished(it.carried.left, it.plan) or it.ready == it.plan.packing.lots)
    and extra_leaves_enough(it)
    and has_all_extra(it)
}

// The brief's rules, for one color.
spec fn keeps_rules(it: ColorOutcome, order: Order, color: Color) -> Bool {
  it.leftover.size == order.sizes.size
    and is_rounded(it.plan, order, it.carried.left, it.carried.offset)
    and (every lot in it.plan.packing.lots { order.approves(color, lot.carton) })
    and (every lot in it.ready + it.extra { order.approves(color, lot.carton) })
    and every size in 0..order.sizes.size {
      leaving = packed(it.ready, size) + packed(it.extra, size)
      leaving + it.leftover[size] == it.carried.left.finished[size]
        and leaving <= it.carried.left.room[size]
    }
}

// A planned carton is only held if the leftover pairs can't fill it, in a size that has fewer pairs
// finished than the plan needs.
spec fn holds_only_unfillable(it: ColorOutcome) -> Bool {
  every lot in it.held {
    lot.count == 0 or any size in 0..it.leftover.size {
      it.leftover[size] < lot.carton.pairs_of(size)
        and size < it.carried.left.finished.size
        and it.carried.left.finished[size] < packed(it.plan.packing.lots, size)
    }
  }
}

// Extra cartons never take a pair that a held carton is waiting with, and never use up the
// allowance that it will need when it follows them.
spec fn extra_leaves_enough(it: ColorOutcome) -> Bool {
  every size in 0..it.leftover.size {
    whole = packed(it.plan.packing.lots, size) + packed(it.extra, size)
    (packed(it.extra, size) == 0 or whole <= it.carried.left.finished[size])
      and whole <= it.carried.left.room[size]
  }
}

// One more extra carton of any kind would need pairs that aren't finished, or exceed the overage.
spec fn has_all_extra(it: ColorOutcome) -> Bool {
  every lot in it.plan.packing.lots {
    not lot.carton.has_pairs() or any size in 0..it.leftover.size {
      whole =
        packed(it.plan.packing.lots, size) + packed(it.extra, size) + lot.carton.pairs_of(size)
      lot.carton.pairs_of(size) > 0
        and (whole > it.carried.left.finished[size] or whole > it.carried.left.room[size])
    }
  }
}

// The pairs to plan are finished, and so are any that rounding adds.
pub spec fn is_finished(left: Unshipped, plan: Plan) -> Bool {
  plan.added.size == left.to_plan.size
    and every size, pairs in left.to_plan { left.finished[size] >= pairs + plan.added[size] }
}
