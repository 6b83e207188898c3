// Works out an order from end to end. The page shows this one value, so the brief's rules are
// claimed here of the packing lists themselves. That carton numbers have no gaps or repeats is a
// claim of the type PackingList.
import ./carry_on_spec { has_shipped_since_tick, is_carried_on }
import ./cartons { divides, packed }
import ./order { Order }
import ./packing_list { Line, PackingList, Scope, is_listed, listed, number_cartons }
import ./shipment { cartons_shipped }
import ./rounding { is_rounded }
import ./color_outcome { ColorOutcome, work_out_colors }
import ./color_outcome_spec { is_finished, is_sound }
import ./shipped { shipped_list, shipped_pairs }

// `colors` has one for each of the order's, and `shipped` has the cartons that have left.
pub data Outcome {
  colors: List<ColorOutcome>,
  shipped: PackingList,
  ready_now: PackingList,
  whole_order: PackingList,
}

pub fn Outcome.list(self, scope: Scope) -> read PackingList {
  if scope is :ready_now { @ready_now } else { @whole_order }
}

pub fn work_out(order: Order) -> Outcome {
  spec gone = result.shipped.lines
  claim result.colors.size == order.colors.size

  // What's ready is numbered on from the shipped cartons, and the whole order begins with them.
  claim result.ready_now.first == order.terms.first_carton + cartons_shipped(order.shipments)
    and result.whole_order.first == order.terms.first_carton
  claim result.whole_order.lines.size >= gone.size and result.whole_order.lines[..gone.size] == gone

  // For every color and size, shipped, ready and leftover pairs add up exactly to what's finished.
  claim every at, color in order.colors {
    every size in 0..order.sizes.size {
      shipped_pairs(order, at, size)
          + listed(result.ready_now.lines, at, size)
          + result.colors[at].leftover[size]
        == color.finished[size]
    }
  }

  // The rest of the plan and its remainder add up to what the shipped pairs leave of the order, and
  // the pairs that rounding adds to that.
  claim every at, it in result.colors {
    is_carried_on(it.carried, order, order.colors[at], it.shipped)
      and every size in 0..order.sizes.size {
        packed(it.shipped.planned, size) + packed(it.shipped.extra, size)
            == shipped_pairs(order, at, size)
          and listed(result.whole_order.lines, at, size) + it.plan.packing.leftover[size]
            == shipped_pairs(order, at, size) + it.carried.left.to_plan[size] + it.plan.added[size]
      }
  }

  // Until something has shipped, that's the whole of it.
  claim if order.shipments.is_empty() {
    every at, color in order.colors {
      every size in 0..order.sizes.size {
        listed(result.whole_order.lines, at, size) + result.colors[at].remainder[size]
          == color.ordered[size] + result.colors[at].plan.added[size]
      }
    }
  }

  // A color that's planned afresh is never planned for pairs that it has already shipped. With its
  // remainder, it comes to the order or to what has shipped, and what rounding adds to that.
  claim every at, it in result.colors {
    not it.carried.is_fresh() or every size in 0..order.sizes.size {
      listed(result.whole_order.lines, at, size) + it.plan.packing.leftover[size]
        == max(order.colors[at].ordered[size], shipped_pairs(order, at, size)) + it.plan.added[size]
    }
  }

  // Ticking the box never rounds a size to more than half a carton over, with all that has shipped.
  claim if not has_shipped_since_tick(order) {
    every at, it in result.colors {
      every size in 0..order.sizes.size {
        over = listed(result.whole_order.lines, at, size) - order.colors[at].ordered[size]
        it.plan.added[size] == 0
          or 2 * (over - it.carried.added_earlier[size]) <= order.terms.single_size_pairs
      }
    }
  }

  // Each carton that's yet to ship is an approved mix, or a full carton of one size.
  claim every line in result.ready_now.lines { is_approved(order, line) }
  claim every line in result.whole_order.lines { gone.has(line) or is_approved(order, line) }

  // All shipments together never exceed the allowed overage in any color and size.
  claim every at, color in order.colors {
    every size in 0..order.sizes.size {
      (shipped_pairs(order, at, size) + listed(result.ready_now.lines, at, size)) * 1000
        <= color.ordered[size] * (1000 + order.terms.overage.units)
    }
  }

  // Nor does the plan, however it's rounded, so it has no carton that could never leave.
  claim every at, color in order.colors {
    every size in 0..order.sizes.size {
      listed(result.whole_order.lines, at, size) * 1000
        <= color.ordered[size] * (1000 + order.terms.overage.units)
    }
  }

  // A size is rounded up just when the box is ticked, its remainder less the extra pairs that
  // are set against it is half a carton or more, and the overage has room.
  claim every it in result.colors {
    is_rounded(it.plan, order, it.carried.left, it.carried.offset)
  }

  // The plan leaves no carton unfilled, and assorted cartons come before single-size ones.
  claim every at, it in result.colors {
    it.plan.is_full(order, order.colors[at], it.carried.left.to_plan)
  }

  // Once a color is finished, each of its planned cartons has shipped or is on the list that can.
  claim every line in result.whole_order.lines {
    if not gone.has(line)
        and is_finished(result.colors[line.color].carried.left, result.colors[line.color].plan) {
      is_listed(result.ready_now.lines, line.color, line.lot, false)
    }
  }

  // Until then, a planned carton is either on that list, or can't be filled from what's left over.
  claim every at, it in result.colors {
    divides(it.plan.packing.lots, it.ready, it.held)
      and (every lot in it.ready {
        lot.count == 0 or is_listed(result.ready_now.lines, at, lot, false)
      })
  }

  // The rest of that list is the extra cartons. They cost the held ones nothing, and no more would
  // fit.
  claim every at, it in result.colors { is_sound(it, order, order.colors[at]) }

  shipped = shipped_list(order)
  colors = work_out_colors(order, shipped.lines)
  ready_now = number_cartons(shipped, colors, :ready_now)
  prove every at, it in colors {
    every size in 0..order.sizes.size {
      listed(ready_now.lines, at, size) <= it.carried.left.room[size]
    }
  }

  prove every at, it in colors {
    every size in 0..order.sizes.size {
      (shipped_pairs(order, at, size) + it.carried.left.room[size]) * 1000
        <= order.colors[at].ordered[size] * (1000 + order.terms.overage.units)
    }
  }

  prove if order.shipments.is_empty() {
    every at, it in colors {
      every size in 0..order.sizes.size {
        shipped_pairs(order, at, size) == 0
          and it.carried.left.to_plan[size] == order.colors[at].ordered[size]
      }
    }
  }

  prove if not has_shipped_since_tick(order) {
    every at, it in colors {
      every size in 0..order.sizes.size {
        it.plan.added[size] == 0
          or shipped_pairs(order, at, size) + it.carried.left.to_plan[size]
            == order.colors[at].ordered[size]
              + it.carried.added_earlier[size]
              + it.carried.offset[size]
      }
    }
  }

  whole_order = number_cartons(shipped, colors, :whole_order)
  Outcome { colors, shipped, ready_now, whole_order }
}

pub spec fn is_approved(order: Order, line: Line) -> Bool {
  0 <= line.color < order.colors.size and order.approves(order.colors[line.color], line.lot.carton)
}
