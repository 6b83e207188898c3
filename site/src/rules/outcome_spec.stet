// What an order's two lists have to say, for the claims in outcome.stet.
import ./carry_on_spec { has_shipped_since_tick }
import ./cartons { packed }
import ./color_outcome_spec { is_finished }
import ./order { Order }
import ./outcome { Outcome }
import ./packing_list { Line, is_listed, listed }
import ./shipped { shipped_pairs }

pub spec fn has_every_row(outcome: Outcome, order: Order) -> Bool {
  outcome.colors.size == order.colors.size and every it in outcome.colors {
    it.leftover.size == order.sizes.size
      and it.remainder.size == order.sizes.size
      and it.plan.packing.leftover.size == order.sizes.size
  }
}

pub spec fn is_approved(order: Order, line: Line) -> Bool {
  0 <= line.color < order.colors.size and order.approves(order.colors[line.color], line.lot.carton)
}

// Until something has shipped, the plan and its remainder add up to the ordered pairs and those
// that rounding adds.
pub spec fn plans_what_was_ordered(outcome: Outcome, order: Order) -> Bool {
  require has_every_row(outcome, order)

  not order.shipments.is_empty() or every at, it in outcome.colors {
    every size, ordered in order.colors[at].ordered {
      listed(outcome.whole_order.lines, at, size) + it.remainder[size]
        == ordered + it.plan.added[size]
    }
  }
}

// Each planned carton that can be filled is on the list that can ship. Once a color is finished,
// that's all of its cartons that haven't shipped.
pub spec fn lists_what_is_ready(outcome: Outcome) -> Bool {
  ready = outcome.ready_now.lines
  (every at, it in outcome.colors {
    every lot in it.ready { lot.count == 0 or is_listed(ready, at, lot, false) }
  })
    and every line in outcome.whole_order.lines {
      outcome.shipped.lines.has(line)
        or (outcome.colors.get(line.color) is some(it)
          and (not is_finished(it.carried.left, it.plan)
            or is_listed(ready, line.color, line.lot, false)))
    }
}

// Each color carries on from just the pairs that it has shipped. The rest of its plan and its
// remainder add up to what those leave to plan, and the pairs that rounding adds to that.
pub spec fn plans_what_is_left(outcome: Outcome, order: Order) -> Bool {
  require has_every_row(outcome, order)

  every at, it in outcome.colors {
    every size in 0..order.sizes.size {
      shipped = shipped_pairs(order, at, size)
      packed(it.shipped.planned, size) + packed(it.shipped.extra, size) == shipped
        and listed(outcome.whole_order.lines, at, size) + it.plan.packing.leftover[size]
          == shipped + it.carried.left.to_plan[size] + it.plan.added[size]
    }
  }
}

// A color that's planned afresh is never planned for pairs that it has already shipped. With its
// remainder, it comes to the order or to what has shipped, and what rounding adds to that.
pub spec fn never_plans_shipped_pairs(outcome: Outcome, order: Order) -> Bool {
  require has_every_row(outcome, order)

  every at, it in outcome.colors {
    not it.carried.is_fresh() or every size, ordered in order.colors[at].ordered {
      listed(outcome.whole_order.lines, at, size) + it.plan.packing.leftover[size]
        == max(ordered, shipped_pairs(order, at, size)) + it.plan.added[size]
    }
  }
}

// However it's rounded, the plan has no carton that the overage would never let leave.
pub spec fn plans_within_overage(outcome: Outcome, order: Order) -> Bool {
  every at, color in order.colors {
    every size, ordered in color.ordered {
      listed(outcome.whole_order.lines, at, size) * 1000
        <= ordered * (1000 + order.terms.overage.units)
    }
  }
}

// Ticking the box never rounds a size to more than half a carton over, with all that has shipped.
pub spec fn ends_at_most_half_a_carton_over(outcome: Outcome, order: Order) -> Bool {
  require has_every_row(outcome, order)

  has_shipped_since_tick(order) or every at, it in outcome.colors {
    every size, ordered in order.colors[at].ordered {
      over = listed(outcome.whole_order.lines, at, size) - ordered
      it.plan.added[size] == 0
        or 2 * (over - it.carried.added_earlier[size]) <= order.terms.single_size_pairs
    }
  }
}
