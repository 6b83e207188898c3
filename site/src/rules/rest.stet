// The form in which a shipment saves what it left of one color, for carry_on.stet to take up.
// Planners' browsers hold it, so it stays as it is. It leaves out zeros, and its methods put them
// back.
import json { Json }
import ./cartons { Counts, Lot, pairs_in }
import ./color_outcome { ColorOutcome }
import ./packing_list { Line }

// The pairs that rounding added to one size. Its carton is the last of that size's line to ship.
pub data Rounded { size: Size, added: Size, has_shipped: Bool }

// A size is a column of the shipment's. The lots are each assortment that the color may use and
// then, except in `plan`, each size.
pub data Rest {
  // The pairs in the unshipped cartons of the plan and in its remainder, before rounding.
  owed: List<Size>,
  plan: Counts,
  ready: Counts,
  extra: Counts,
  rounded: List<Rounded> = [],
  // The extra pairs that counted toward the order. It's empty if none did.
  counted: List<Size> = [],
}

// Saved orders have always called `owed` "remaining".
pub Rest is Json { owed as "remaining" }

pub fn Rest.has_sizes(self, sizes: Int, mixes: Int) -> Bool {
  @owed.size == sizes
    and @plan.counts.size == mixes
    and @ready.counts.size == mixes + sizes
    and @extra.counts.size == mixes + sizes
}

// A size that's been added since the shipment has no column, and so no pairs.
pub fn Rest.counted_in(self, column: Size?) -> Size { @counted.get(column else return 0) else 0 }

pub fn Rest.added_in(self, column: Size?, has_shipped: Bool) -> Size {
  found = @rounded.first_where(it => it.size == column and it.has_shipped == has_shipped)
  found?.added else 0
}

// `loaded` has the color's lines in the shipment.
pub fn rest_after(outcome: ColorOutcome, loaded: [Line]) -> Rest {
  planned = loaded.filter(line => not line.is_extra).map(line => line.lot)
  extra = loaded.filter(line => line.is_extra).map(line => line.lot)
  lots = outcome.plan.packing.lots
  assorted = lots.filter(lot => lot.is_assorted())
  var owed = List<Size>(), rounded = List<Rounded>()
  for size, remainder in outcome.remainder {
    added = outcome.added(size)
    has_shipped = less(lots.filter(lot => lot.carton.kind == :single(size)), planned).sum() == 0
    if added > 0 { rounded.push(Rounded { size, added, has_shipped }) }
    pairs = pairs_in(lots, size) - pairs_in(planned, size) + remainder
    owed.push(Size(if has_shipped { pairs } else { pairs - added }))
  }

  counted = outcome.carried.counted
  Rest {
    owed,
    plan: Counts { counts: less(assorted, planned), is_best: outcome.plan.is_best },
    ready: Counts { counts: less(outcome.ready, planned), is_best: outcome.is_best },
    extra: Counts { counts: less(outcome.extra, extra), is_best: outcome.is_best },
    rounded,
    counted: if counted.sum() == 0 { [] } else { counted },
  }
}

fn less(lots: [Lot], loaded: [Lot]) -> List<Size> {
  lots.map(lot => {
    Size(lot.count - loaded.filter(it => it.carton.kind == lot.carton.kind).sum(it => it.count))
  })
}
