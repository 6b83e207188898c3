// What a color has to carry on from its shipments, for the claims in carry_on.stet.
import ./carry_on { Carried, keep_plan }
import ./cartons { packed }
import ./editing { find_name }
import ./order { Color, Order }
import ./shipped { Shipped }
import ./unshipped { leaves }

// Whether a plan is kept is only tested, so this takes that from `keep_plan`.
pub spec fn is_carried_on(carried: Carried, order: Order, color: Color, shipped: Shipped) -> Bool {
  keep_plan(order, color, shipped) == (if carried.is_fresh() { none } else { some(carried) })
    and leaves(color, order.terms, shipped, carried.added_earlier, carried.counted, carried.left)
    and are_recorded(carried.added_earlier, order, color)
    and carried.offset.size == order.sizes.size
    and carried.gone_from_remainder.size == order.sizes.size
    and if carried.is_fresh() {
      counts_all(carried, shipped)
    } else {
      counts_as_before(carried, order, color, shipped)
    }
}

// A fresh plan counts every shipped pair toward the order.
spec fn counts_all(carried: Carried, shipped: Shipped) -> Bool {
  (every size, pairs in carried.counted { pairs == packed(shipped.extra, size) })
    and (every pairs in carried.added_earlier { pairs == 0 })
    and (every pairs in carried.offset { pairs == 0 })
    and every pairs in carried.gone_from_remainder { pairs == 0 }
}

// A kept plan counts the extra pairs that counted at the latest shipment. Rounding sets the others
// against the remainder, except in a size that has stayed rounded up since.
spec fn counts_as_before(carried: Carried, order: Order, color: Color, shipped: Shipped) -> Bool {
  were_counted(carried.counted, order, color)
    and carried.offset.size == order.sizes.size
    and carried.kept.added.size == order.sizes.size
    and every size, pairs in carried.offset {
      is_exempt = has_shipped_since_tick(order) and carried.kept.added[size] > 0
      pairs == if is_exempt { 0 } else { packed(shipped.extra, size) - carried.counted[size] }
    }
}

// Whether the box was ticked for the latest shipment, and hasn't been ticked again since.
pub spec fn has_shipped_since_tick(order: Order) -> Bool {
  order.shipments.last() is some(latest)
    and latest.terms.rounds_up
    and latest.terms.times_ticked == order.terms.times_ticked
}

// Whether the latest shipment has these pairs as added to the color's shipped cartons, in each size
// that has any.
spec fn are_recorded(added: [Size], order: Order, color: Color) -> Bool {
  added.size == order.sizes.size and every size, pairs in added {
    pairs == 0
      or (order.shipments.last() is some(shipment) and any at, rest in shipment.rests {
        shipment.colors[at].id == color.id and any it in rest.rounded {
          it.has_shipped
            and it.added == pairs
            and it.size == find_name(shipment.sizes, order.sizes[size])
        }
      })
  }
}

// Whether these are the extra pairs that counted toward the color's order at the latest shipment.
spec fn were_counted(counted: [Size], order: Order, color: Color) -> Bool {
  counted.size == order.sizes.size
    and order.shipments.last() is some(shipment)
    and any at, rest in shipment.rests {
      shipment.colors[at].id == color.id and every size, name in order.sizes {
        counted[size] == rest.counted_in(find_name(shipment.sizes, name))
      }
    }
}
