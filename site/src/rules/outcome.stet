// Works out an order from end to end. The page shows this one value, so the brief's rules are
// claimed here of the packing lists themselves. That carton numbers have no gaps or repeats is a
// claim of the type PackingList.
import ./cartons { divides }
import ./order { Order }
import ./packing_list { PackingList, Scope, is_listed, listed, number_cartons }
import ./shipment { Shipment, is_finished, ship }

// There's a shipment for each of the order's colors.
pub data Outcome { shipments: List<Shipment>, ready_now: PackingList, whole_order: PackingList }

pub fn Outcome.list(self, scope: Scope) -> read PackingList {
  if scope is :ready_now { @ready_now } else { @whole_order }
}

pub fn work_out(order: Order) -> Outcome {
  claim result.shipments.size == order.colors.size
  claim result.ready_now.first == order.terms.first_carton
    and result.whole_order.first == order.terms.first_carton

  // For every color and size, packed and leftover pairs add up exactly to what's available.
  claim every at, color in order.colors {
    every size in 0..order.sizes.size {
      listed(result.ready_now.lines, at, size) + result.shipments[at].leftover[size]
          == color.finished[size]
        and listed(result.whole_order.lines, at, size)
            + result.shipments[at].plan.packing.leftover[size]
          == color.ordered[size]
    }
  }

  // Each carton is an approved mix, or a full carton of one size.
  claim every line in result.ready_now.lines + result.whole_order.lines {
    0 <= line.color < order.colors.size
      and order.approves(order.colors[line.color], line.lot.carton)
  }

  // A shipment never exceeds the allowed overage in any color and size.
  claim every at, color in order.colors {
    every size in 0..order.sizes.size {
      listed(result.ready_now.lines, at, size) * 1000
        <= color.ordered[size] * (1000 + order.terms.overage.units)
    }
  }

  // The plan leaves no carton unfilled, and assorted cartons come before single-size ones.
  claim every at, color in order.colors { result.shipments[at].plan.is_full(order, color) }

  // Once a color is finished, each of its planned cartons is on the list that can ship.
  claim every line in result.whole_order.lines {
    if is_finished(order.colors[line.color]) {
      is_listed(result.ready_now.lines, line.color, line.lot, false)
    }
  }

  // Until then, a planned carton is either on that list, or can't be filled from what's left over.
  claim every at, shipment in result.shipments {
    divides(shipment.plan.packing.lots, shipment.ready, shipment.held)
      and (every lot in shipment.ready {
        lot.count == 0 or is_listed(result.ready_now.lines, at, lot, false)
      })
      and shipment.holds_only_unfillable()
  }

  // The rest of that list is the extra cartons. They cost the held ones nothing, and no more would
  // fit.
  claim every at, shipment in result.shipments {
    shipment.color == order.colors[at]
      and shipment.keeps_rules(order)
      and shipment.plan.has_every_kind(order, shipment.color)
      and shipment.extra_leaves_enough(order)
      and shipment.has_all_extra(order)
  }

  shipments = ship(order)
  ready_now = number_cartons(order, shipments, :ready_now)
  whole_order = number_cartons(order, shipments, :whole_order)
  Outcome { shipments, ready_now, whole_order }
}
