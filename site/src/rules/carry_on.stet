// What a color carries on from its shipments, and why. Recording alone mustn't change the plan, so
// a color keeps the plan that the latest shipment left, until a change to the order has it planned
// afresh. That's decided here, and the rest of the rules work the same way from either start.
import ./carry_on_spec { is_carried_on }
import ./cartons { Counts, positions }
import ./order { Color, Order, Terms, as_stock }
import ./shipped { Shipped, columns_in, moved }
import ./unshipped { Unshipped, unshipped }

// Each list has one number for each of the order's sizes.
pub data Carried {
  // The shipped pairs that rounding added. They're beyond the order, so they take nothing from the
  // color's other cartons. A fresh plan has none, since it counts every shipped pair.
  added_earlier: List<Size>,
  // The shipped extra pairs that count toward the order. A fresh plan counts them all, so as not to
  // ask for them again. A kept one only goes on counting those that it began with.
  counted: List<Size>,
  // The other extra pairs, which rounding sets against the remainder so as not to add to a size
  // that's over already. `stays_rounded` has the exception.
  offset: List<Size>,
  // The pairs that those extra cartons took from the remainder, where they're still shown.
  gone_from_remainder: List<Size>,
  // What all of that leaves to plan and to pack.
  left: Unshipped,
  kept: Kept,
}

pub fn Carried.is_fresh(self) -> Bool { @kept.plan is none }

// The counts of cartons that still stand. There are often several equally good fits, so searching
// again could reshuffle cartons that are already packed. Like the search's answer, these are only a
// proposal, and `cartons.pack_most` decides.
pub data Kept {
  plan: Counts? = none,
  ready: Counts? = none,
  extra: Counts? = none,
  // The pairs that rounding had added to the unshipped cartons when those were chosen.
  added: List<Size> = [],
}

// Once rounding gives the plan other cartons, another choice of them may ship more.
pub fn Kept.after_rounding(self, added: [Size]) -> Kept {
  if added == @added { self } else { Kept { plan: @plan } }
}

pub fn carry_on(order: Order, color: Color, shipped: Shipped) -> Carried {
  require color.ordered.size == order.sizes.size and color.finished.size == order.sizes.size
  claim is_carried_on(result, order, color, shipped)

  keep_plan(order, color, shipped) else start_afresh(order, color, shipped)
}

fn start_afresh(order: Order, color: Color, shipped: Shipped) -> Carried {
  zeros = List.filled(order.sizes.size, Size(0))
  counted = shipped.extra_pairs(order.sizes.size)
  Carried {
    added_earlier: zeros,
    counted,
    offset: zeros,
    gone_from_remainder: zeros,
    left: unshipped(color, order.terms, shipped, zeros, counted),
    kept: Kept {},
  }
}

// Returns none if the color has to be planned afresh.
pub fn keep_plan(order: Order, color: Color, shipped: Shipped) -> Carried? {
  latest = try order.shipments.last()
  at = try latest.colors.find_where(it => it.id == color.id)
  (was, rest, columns) = (latest.colors[at], latest.rests[at], columns_in(latest, order))
  mixes =
    latest.assortments.filter(it => was.may_use(it)).map(it => moved(as_stock(it.mix), columns))
  is_as_planned = moved(as_stock(was.ordered), columns) == as_stock(color.ordered)
    and mixes == order.assorted_cartons(color).map(carton => carton.pairs)
    and latest.terms.single_size_pairs == order.terms.single_size_pairs
  if not is_as_planned { return none }

  added_earlier = columns.map(column => rest.added_in(column, true))
  counted = columns.map(column => rest.counted_in(column))
  left = unshipped(color, order.terms, shipped, added_earlier, counted)

  // An extra carton may have taken some of the remainder, which `to_plan` then lacks. Those pairs
  // only count toward the order if the overage is cut.
  owed = moved(rest.owed, columns)
  if order.terms.overage < latest.terms.overage and owed != as_stock(left.to_plan) { return none }
  if positions(owed.size).any(size => left.to_plan[size] > owed[size]) { return none }

  added = columns.map(column => rest.added_in(column, false))
  extra = shipped.extra_pairs(order.sizes.size)
  is_as_filled = moved(as_stock(was.finished), columns) == as_stock(color.finished)
  has_same_room = is_as_filled and order.terms.overage == latest.terms.overage
  Carried {
    added_earlier,
    counted,
    offset: List.filled_by(extra.size, size => {
      if stays_rounded(latest.terms, order.terms, added[size]) {
        Size(0)
      } else {
        Size(extra[size] - counted[size])
      }
    }),
    gone_from_remainder: List.filled_by(owed.size, size => Size(owed[size] - left.to_plan[size])),
    left,
    kept: Kept {
      plan: rest.plan,
      ready: if is_as_filled { moved_counts(rest.ready, mixes.size, columns) } else { none },
      extra: if has_same_room { moved_counts(rest.extra, mixes.size, columns) } else { none },
      added,
    },
  }
}

// A size that rounding had `added` to at the latest shipment stays rounded up, whatever extra
// cartons went with that, or else recording would change the plan. Unticking the box and ticking it
// again ends that, and is all that `times_ticked` is kept for.
fn stays_rounded(then: Terms, now: Terms, added: Size) -> Bool {
  added > 0 and then.rounds_up and then.times_ticked == now.times_ticked
}

fn moved_counts(lots: Counts, mixes: Size, columns: [Size?]) -> Counts {
  Counts { ..lots, counts: lots.counts[..mixes] + moved(lots.counts[mixes..], columns) }
}
