// Works out an order from end to end. The page shows this one value, so the brief's rules are
// claimed here of the packing lists themselves. That carton numbers have no gaps or repeats is a
// claim of the type PackingList.
import ./carry_on_spec { has_shipped_since_tick }
import ./color_outcome { ColorOutcome, work_out_colors }
import ./color_outcome_spec { is_sound }
import ./order { Order }
import ./outcome_spec {
  ends_at_most_half_a_carton_over, has_every_row, is_approved, lists_what_is_ready,
  never_plans_shipped_pairs, plans_what_is_left, plans_what_was_ordered, plans_within_overage,
}
import ./packing_list { PackingList, Scope, listed, number_cartons }
import ./shipment { cartons_shipped }
import ./shipped { shipped_list, shipped_pairs }

// `colors` has one for each of the order's, and `shipped` has the cartons that have left.
pub data Outcome {
  colors: List<ColorOutcome>,
  shipped: PackingList,
  ready_now: PackingList,
  whole_order: PackingList,
}

pub fn Outcome.list(self, scope: Scope) -> read PackingList {
  if scope is :ready_now { @ready_now } else { @whole_order }
}

pub fn work_out(order: Order) -> Outcome {
  claim has_every_row(result, order)

  // For every color and size, shipped, ready and leftover pairs add up exactly to what's finished.
  claim every at, color in order.colors {
    every size in 0..order.sizes.size {
      shipped_pairs(order, at, size)
          + listed(result.ready_now.lines, at, size)
          + result.colors[at].leftover[size]
        == color.finished[size]
    }
  }

  // Each carton that's yet to ship is an approved mix, or a full carton of one size.
  claim every line in result.ready_now.lines { is_approved(order, line) }
  claim every line in result.whole_order.lines {
    result.shipped.lines.has(line) or is_approved(order, line)
  }

  // All shipments together never exceed the allowed overage in any color and size.
  claim every at, color in order.colors {
    every size in 0..order.sizes.size {
      (shipped_pairs(order, at, size) + listed(result.ready_now.lines, at, size)) * 1000
        <= color.ordered[size] * (1000 + order.terms.overage.units)
    }
  }

  // What's ready is numbered on from the shipped cartons, and the whole order begins with them.
  spec gone = result.shipped.lines
  claim result.ready_now.first == order.terms.first_carton + cartons_shipped(order.shipments)
    and result.whole_order.first == order.terms.first_carton
  claim result.whole_order.lines.size >= gone.size and result.whole_order.lines[..gone.size] == gone

  // Those are the brief's rules. These are about planning and filling cartons.
  claim every at, it in result.colors { is_sound(it, order, order.colors[at]) }
  claim plans_what_was_ordered(result, order)
  claim lists_what_is_ready(result)

  // These are about carrying on from a shipment.
  claim plans_what_is_left(result, order)
  claim never_plans_shipped_pairs(result, order)

  // And these are about rounding.
  claim plans_within_overage(result, order)
  claim ends_at_most_half_a_carton_over(result, order)

  shipped = shipped_list(order)
  colors = work_out_colors(order, shipped.lines)
  ready_now = number_cartons(shipped, colors, :ready_now)
  prove every at, it in colors {
    every size in 0..order.sizes.size {
      listed(ready_now.lines, at, size) <= it.carried.left.room[size]
    }
  }

  prove every at, it in colors {
    every size in 0..order.sizes.size {
      (shipped_pairs(order, at, size) + it.carried.left.room[size]) * 1000
        <= order.colors[at].ordered[size] * (1000 + order.terms.overage.units)
    }
  }

  prove if order.shipments.is_empty() {
    every at, it in colors {
      every size in 0..order.sizes.size {
        shipped_pairs(order, at, size) == 0
          and it.carried.left.to_plan[size] == order.colors[at].ordered[size]
      }
    }
  }

  prove if not has_shipped_since_tick(order) {
    every at, it in colors {
      every size in 0..order.sizes.size {
        it.plan.added[size] == 0
          or shipped_pairs(order, at, size) + it.carried.left.to_plan[size]
            == order.colors[at].ordered[size]
              + it.carried.added_earlier[size]
              + it.carried.offset[size]
      }
    }
  }

  whole_order = number_cartons(shipped, colors, :whole_order)
  Outcome { colors, shipped, ready_now, whole_order }
}
