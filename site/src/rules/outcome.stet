// Works out an order from end to end. The page shows this one value, so the brief's rules are
// claimed here of the packing lists themselves. That carton numbers have no gaps or repeats is a
// claim of the type PackingList.
import ./carry_on { kept_for }
import ./cartons { divides, packed }
import ./order { Order }
import ./packing_list { Line, PackingList, Scope, is_listed, listed, number_cartons }
import ./record { cartons_shipped }
import ./rounding { is_rounded }
import ./shipment { Shipment, is_finished, ship }
import ./shipped { shipped_list, shipped_pairs }

// There's a shipment for each of the order's colors. `shipped` has the cartons that have left.
pub data Outcome {
  shipments: List<Shipment>,
  shipped: PackingList,
  ready_now: PackingList,
  whole_order: PackingList,
}

pub fn Outcome.list(self, scope: Scope) -> read PackingList {
  if scope is :ready_now { @ready_now } else { @whole_order }
}

pub fn work_out(order: Order) -> Outcome {
  spec gone = result.shipped.lines
  claim result.shipments.size == order.colors.size

  // What's ready is numbered on from the shipped cartons, and the whole order begins with them.
  claim result.ready_now.first == order.terms.first_carton + cartons_shipped(order.records)
    and result.whole_order.first == order.terms.first_carton
  claim result.whole_order.lines.size >= gone.size and result.whole_order.lines[..gone.size] == gone

  // For every color and size, shipped, ready and leftover pairs add up exactly to what's finished.
  claim every at, color in order.colors {
    every size in 0..order.sizes.size {
      shipped_pairs(order, at, size)
          + listed(result.ready_now.lines, at, size)
          + result.shipments[at].leftover[size]
        == color.finished[size]
    }
  }

  // The rest of the plan and its remainder add up to what the shipped pairs leave of the order, and
  // the pairs that rounding adds to that.
  claim every at, shipment in result.shipments {
    shipment.is_rest_of(order, order.colors[at]) and every size in 0..order.sizes.size {
      packed(shipment.shipped.planned, size) + packed(shipment.shipped.extra, size)
          == shipped_pairs(order, at, size)
        and listed(result.whole_order.lines, at, size) + shipment.plan.packing.leftover[size]
          == shipped_pairs(order, at, size)
            + shipment.color.ordered[size]
            + shipment.plan.added[size]
    }
  }

  // Until something has shipped, that's the whole of it.
  claim if order.records.is_empty() {
    every at, color in order.colors {
      every size in 0..order.sizes.size {
        listed(result.whole_order.lines, at, size) + result.shipments[at].remainder[size]
          == color.ordered[size] + result.shipments[at].plan.added[size]
      }
    }
  }

  claim every at, shipment in result.shipments { shipment.counts_extra(order, order.colors[at]) }

  // A color that's planned afresh is never planned for pairs that it has already shipped. With its
  // remainder, it comes to the order or to what has shipped, and what rounding adds to that.
  claim every at, shipment in result.shipments {
    kept_for(order, order.colors[at], shipment.shipped) is not none
      or every size in 0..order.sizes.size {
        listed(result.whole_order.lines, at, size) + shipment.plan.packing.leftover[size]
          == max(order.colors[at].ordered[size], shipped_pairs(order, at, size))
            + shipment.plan.added[size]
      }
  }

  // Ticking the box never rounds a size to more than half a carton over, with all that has shipped.
  claim if not order.has_shipped_since_tick() {
    every at, shipment in result.shipments {
      every size in 0..order.sizes.size {
        over = listed(result.whole_order.lines, at, size) - order.colors[at].ordered[size]
        shipment.plan.added[size] == 0
          or 2 * (over - shipment.added_earlier[size]) <= order.terms.single_size_pairs
      }
    }
  }

  // Each carton that's yet to ship is an approved mix, or a full carton of one size.
  claim every line in result.ready_now.lines { is_approved(order, line) }
  claim every line in result.whole_order.lines { gone.has(line) or is_approved(order, line) }

  // All shipments together never exceed the allowed overage in any color and size.
  claim every at, color in order.colors {
    every size in 0..order.sizes.size {
      (shipped_pairs(order, at, size) + listed(result.ready_now.lines, at, size)) * 1000
        <= color.ordered[size] * (1000 + order.terms.overage.units)
    }
  }

  // Nor does the plan, however it's rounded, so it has no carton that could never leave.
  claim every at, color in order.colors {
    every size in 0..order.sizes.size {
      listed(result.whole_order.lines, at, size) * 1000
        <= color.ordered[size] * (1000 + order.terms.overage.units)
    }
  }

  // A size is rounded up just when the box is ticked, its remainder less the extra pairs that
  // are set against it is half a carton or more, and the overage has room.
  claim every shipment in result.shipments {
    is_rounded(shipment.plan, order, shipment.color, shipment.room, shipment.taken)
  }

  // The plan leaves no carton unfilled, and assorted cartons come before single-size ones.
  claim every shipment in result.shipments { shipment.plan.is_full(order, shipment.color) }

  // Once a color is finished, each of its planned cartons has shipped or is on the list that can.
  claim every line in result.whole_order.lines {
    if not gone.has(line)
        and is_finished(result.shipments[line.color].color, result.shipments[line.color].plan) {
      is_listed(result.ready_now.lines, line.color, line.lot, false)
    }
  }

  // Until then, a planned carton is either on that list, or can't be filled from what's left over.
  claim every at, shipment in result.shipments {
    divides(shipment.plan.packing.lots, shipment.ready, shipment.held)
      and (every lot in shipment.ready {
        lot.count == 0 or is_listed(result.ready_now.lines, at, lot, false)
      })
      and shipment.holds_only_unfillable()
  }

  // The rest of that list is the extra cartons. They cost the held ones nothing, and no more would
  // fit.
  claim every shipment in result.shipments {
    shipment.keeps_rules(order)
      and shipment.plan.has_every_kind(order, shipment.color)
      and shipment.extra_leaves_enough()
      and shipment.has_all_extra()
  }

  shipped = shipped_list(order)
  shipments = ship(order, shipped.lines)
  ready_now = number_cartons(shipped, shipments, :ready_now)
  prove every at, shipment in shipments {
    every size in 0..order.sizes.size { listed(ready_now.lines, at, size) <= shipment.room[size] }
  }

  prove every at, shipment in shipments {
    every size in 0..order.sizes.size {
      (shipped_pairs(order, at, size) + shipment.room[size]) * 1000
        <= order.colors[at].ordered[size] * (1000 + order.terms.overage.units)
    }
  }

  prove if order.records.is_empty() {
    every at, shipment in shipments {
      every size in 0..order.sizes.size {
        shipped_pairs(order, at, size) == 0
          and shipment.color.ordered[size] == order.colors[at].ordered[size]
      }
    }
  }

  prove if not order.has_shipped_since_tick() {
    every at, shipment in shipments {
      every size in 0..order.sizes.size {
        shipment.plan.added[size] == 0
          or shipped_pairs(order, at, size) + shipment.color.ordered[size]
            == order.colors[at].ordered[size] + shipment.added_earlier[size] + shipment.taken[size]
      }
    }
  }

  whole_order = number_cartons(shipped, shipments, :whole_order)
  Outcome { shipments, shipped, ready_now, whole_order }
}

pub spec fn is_approved(order: Order, line: Line) -> Bool {
  0 <= line.color < order.colors.size and order.approves(order.colors[line.color], line.lot.carton)
}
