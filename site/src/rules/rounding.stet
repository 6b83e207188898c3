// Rounds a large remainder up to one more full carton of its size.
import ./cartons { packed }
import ./order { Color, Order, as_stock }
import ./plan { Plan }
import ./unshipped { Unshipped }

// The plan is packed from the pairs to plan and the added ones, all of which may ship. A size only
// gains pairs if the box is ticked, and then at most half a carton, which leaves it no remainder.
// It gains some just if its remainder, less the `offset` pairs, is at least half a carton, and
// there's room for a whole one.
pub spec fn is_rounded(plan: Plan, order: Order, left: Unshipped, offset: [Size]) -> Bool {
  (sizes, per_carton) = (order.sizes.size, order.terms.single_size_pairs)
  plan.added.size == sizes
    and plan.packing.available.size == sizes
    and left.room.size == sizes
    and offset.size == sizes
    and every size, added in plan.added {
      (to_plan, remainder) = (left.to_plan[size], plan.packing.leftover[size])
      plan.packing.available[size] == to_plan + added
        and to_plan + added <= left.room[size]
        and if added > 0 {
          order.terms.rounds_up
            and 2 * (added + offset[size]) <= per_carton <= to_plan + added
            and remainder == 0
        } else {
          not order.terms.rounds_up
            or 2 * (remainder - offset[size]) < per_carton
            or to_plan - remainder + per_carton > left.room[size]
        }
    }
}

// A carton that the overage has no room for could never leave, so its pairs stay in the remainder.
// `offset` has the shipped extra pairs to set against each size's remainder.
pub fn round_up(plan: Plan, order: Order, color: Color, left: Unshipped, offset: [Size]) -> Plan {
  require offset.size == order.sizes.size
  proved require left.room.size == order.sizes.size
  proved require every size, pairs in left.to_plan { pairs <= left.room[size] }
  proved require plan.packing.available == as_stock(left.to_plan)
  proved require every lot in plan.packing.lots { order.approves(color, lot.carton) }
  proved require plan.is_full(order, color, left.to_plan) and plan.has_every_kind(order, color)
  claim is_rounded(result, order, left, offset)
  claim every lot in result.packing.lots { order.approves(color, lot.carton) }
  claim result.is_full(order, color, left.to_plan) and result.has_every_kind(order, color)

  // No assorted carton is added or lost, and no size gains more than one carton.
  claim result.packing.lots.size == plan.packing.lots.size
  claim every at, was in plan.packing.lots {
    spec lot = result.packing.lots[at]
    lot == was
      or (lot.carton == was.carton
        and lot.count == was.count + 1
        and lot.carton.kind is :single(size)
        and result.added[size] > 0)
  }

  claim every size, added in result.added {
    packed(result.packing.lots, size) - packed(plan.packing.lots, size)
      == if added > 0 { order.terms.single_size_pairs } else { 0 }
  }

  terms = order.terms
  added = List.filled_by(left.room.size, size => {
    remainder = plan.packing.leftover[size]
    lacking = Size(terms.single_size_pairs - remainder)
    fits = plan.packing.available[size] + lacking <= left.room[size]
    is_large = 2 * (remainder - offset[size]) >= terms.single_size_pairs
    if terms.rounds_up and is_large and fits { lacking } else { Size(0) }
  })

  var packing = copy plan.packing
  for size, pairs in added {
    invariant packing.lots.size == plan.packing.lots.size
      and packing.available.size == left.room.size
    invariant every at, was in plan.packing.lots {
      spec lot = packing.lots[at]
      lot == was
        or (lot.carton == was.carton
          and lot.count == was.count + 1
          and lot.carton.kind is :single(only)
          and only < size
          and added[only] > 0)
    }

    invariant every other, more in added {
      spec is_done = other < size and more > 0
      packing.available[other] == plan.packing.available[other] + (if is_done { more } else { 0 })
        and packing.leftover[other] == if is_done { 0 } else { plan.packing.leftover[other] }
    }

    if pairs == 0 { continue }
    at = packing.lots.find_where(lot => lot.carton.kind == :single(size))
    packing = packing.with_one_more(at else panic("a plan has a lot for each size"))
  }

  Plan { packing, added, is_best: plan.is_best }
}
