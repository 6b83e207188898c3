// Carries a color's cartons on from the latest shipment. There are often several equally good fits,
// so searching again for what's left could reshuffle cartons that are already packed. Like the
// search's answer, what's kept here is only a proposal, and `cartons.pack_most` decides.
import json { Json }
import ./cartons { Lot, pairs_in, positions }
import ./editing { find_name }
import ./order { Color, Order, as_stock }
import ./packing_list { Line }
import ./color_outcome { ColorOutcome }
import ./shipped { Shipped, columns_in, moved }
import ./unshipped { unshipped }

// How many there are of each lot. `is_best` is false if the search for them stopped early.
pub data Counts { counts: List<Size>, is_best: Bool }

// The pairs that rounding added to one of a shipment's sizes. Its carton is the last of that size's
// line to ship.
pub data Rounded { size: Size, added: Size, has_shipped: Bool }

// What a shipment left of one color. `owed` has the pairs in the rest of its plan and in its
// remainder, before rounding. The lots are each assortment that it may use and then, except in
// `plan`, each size. `counted` has the extra pairs of each size that counted toward the order, and
// is empty if none did.
pub data Rest {
  owed: List<Size>,
  plan: Counts,
  ready: Counts,
  extra: Counts,
  rounded: List<Rounded> = [],
  counted: List<Size> = [],
}

// Saved orders have always called `owed` "remaining".
pub Rest is Json { owed as "remaining" }

fn Rest.counted_in(self, column: Size?) -> Size { @counted.get(column else return 0) else 0 }

fn Rest.added(self, column: Size?, has_shipped: Bool) -> Size {
  found = @rounded.first_where(it => it.size == column and it.has_shipped == has_shipped)
  found?.added else 0
}

pub fn Rest.has_sizes(self, sizes: Int, mixes: Int) -> Bool {
  @owed.size == sizes
    and @plan.counts.size == mixes
    and @ready.counts.size == mixes + sizes
    and @extra.counts.size == mixes + sizes
}

// `loaded` has the color's lines in the shipment.
pub fn rest_after(outcome: ColorOutcome, loaded: [Line]) -> Rest {
  planned = loaded.filter(line => not line.is_extra).map(line => line.lot)
  extra = loaded.filter(line => line.is_extra).map(line => line.lot)
  lots = outcome.plan.packing.lots
  assorted = lots.filter(lot => lot.is_assorted())
  var owed = List<Size>(), rounded = List<Rounded>()
  for size, remainder in outcome.remainder {
    added = outcome.added(size)
    has_shipped = less(lots.filter(lot => lot.carton.kind == :single(size)), planned).sum() == 0
    if added > 0 { rounded.push(Rounded { size, added, has_shipped }) }
    pairs = pairs_in(lots, size) - pairs_in(planned, size) + remainder
    owed.push(Size(if has_shipped { pairs } else { pairs - added }))
  }

  Rest {
    owed,
    plan: Counts { counts: less(assorted, planned), is_best: outcome.plan.is_best },
    ready: Counts { counts: less(outcome.ready, planned), is_best: outcome.is_best },
    extra: Counts { counts: less(outcome.extra, extra), is_best: outcome.is_best },
    rounded,
    counted: if outcome.counted.sum() == 0 { [] } else { outcome.counted },
  }
}

fn less(lots: [Lot], loaded: [Lot]) -> List<Size> {
  lots.map(lot => {
    Size(lot.count - loaded.filter(it => it.carton.kind == lot.carton.kind).sum(it => it.count))
  })
}

// What still stands of a Rest, under the order's present sizes. Rounding had `added_earlier` to the
// shipped cartons, and `added` to the rest of the plan.
pub data Kept {
  owed: List<Size>,
  added_earlier: List<Size>,
  added: List<Size>,
  counted: List<Size>,
  plan: Counts,
  ready: Counts?,
  extra: Counts?,
}

// Whether the latest shipment has these pairs as added to the color's shipped cartons, in each size
// that has any.
pub spec fn are_recorded(added: [Size], order: Order, color: Color) -> Bool {
  added.size == order.sizes.size and every size, pairs in added {
    pairs == 0
      or (order.shipments.last() is some(shipment) and any at, rest in shipment.rests {
        shipment.colors[at].id == color.id and any it in rest.rounded {
          it.has_shipped
            and it.added == pairs
            and it.size == find_name(shipment.sizes, order.sizes[size])
        }
      })
  }
}

// Whether these are the extra pairs that counted toward the color's order at the latest shipment.
pub spec fn were_counted(counted: [Size], order: Order, color: Color) -> Bool {
  counted.size == order.sizes.size
    and order.shipments.last() is some(shipment)
    and any at, rest in shipment.rests {
      shipment.colors[at].id == color.id and every size, name in order.sizes {
        counted[size] == rest.counted_in(find_name(shipment.sizes, name))
      }
    }
}

// Returns none if the color has to be planned afresh.
pub fn kept_for(order: Order, color: Color, shipped: Shipped) -> Kept? {
  claim if result is some(kept) {
    not order.shipments.is_empty()
      and are_recorded(kept.added_earlier, order, color)
      and were_counted(kept.counted, order, color)
  }

  shipment = try order.shipments.last()
  at = try shipment.colors.find_where(it => it.id == color.id)
  (was, rest, columns) = (shipment.colors[at], shipment.rests[at], columns_in(shipment, order))
  mixes =
    shipment.assortments.filter(it => was.may_use(it)).map(it => moved(as_stock(it.mix), columns))
  is_as_planned = moved(as_stock(was.ordered), columns) == as_stock(color.ordered)
    and mixes == order.assorted_cartons(color).map(carton => carton.pairs)
    and shipment.terms.single_size_pairs == order.terms.single_size_pairs
  if not is_as_planned { return none }

  added_earlier = columns.map(column => rest.added(column, true))
  counted = columns.map(column => rest.counted_in(column))
  to_plan = unshipped(color, order.terms, shipped, added_earlier, counted).color.ordered

  // An extra carton may have taken some of the remainder, which `to_plan` then lacks. Those pairs
  // only count toward the order if the overage is cut.
  owed = moved(rest.owed, columns)
  is_cut = order.terms.overage < shipment.terms.overage
  if is_cut and owed != as_stock(to_plan) { return none }
  if positions(to_plan.size).any(size => to_plan[size] > owed[size]) { return none }

  is_as_filled = moved(as_stock(was.finished), columns) == as_stock(color.finished)
  has_same_room = is_as_filled and order.terms.overage == shipment.terms.overage
  Kept {
    owed,
    added_earlier,
    added: columns.map(column => rest.added(column, false)),
    counted,
    plan: rest.plan,
    ready: if is_as_filled { rest.ready.moved(mixes.size, columns) } else { none },
    extra: if has_same_room { rest.extra.moved(mixes.size, columns) } else { none },
  }
}

fn Counts.moved(self, mixes: Size, columns: [Size?]) -> Counts {
  Counts { ..self, counts: @counts[..mixes] + moved(@counts[mixes..], columns) }
}
