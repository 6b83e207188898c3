// Gives each carton its number. The cartons of one lot share a line, as a run of numbers.
import ./cartons { Lot, packed }
import ./order { Order }
import ./shipment { Shipment }

// A list is either of what can ship now, or of the whole order as it was planned.
pub type Scope = ready_now | whole_order

// `color` is a position in the order. An extra lot is beyond the plan, and within the overage.
pub data Line { first: Int, color: Int, lot: Lot, is_extra: Bool }

pub fn Line.last(self) -> Int { @first + @lot.count - 1 }

pub spec fn Line.has(self, number: Int) -> Bool { @first <= number < @first + @lot.count }

pub type PackingList {
  pub readonly first: Int,
  pub readonly next: Int,
  pub readonly lines: List<Line>,
}
  claim @next - @first == @lines.sum(line => line.lot.count)
  claim every line in @lines { line.lot.count > 0 }
  // Each number from the first to the last is on exactly one line, and no other number is on any.
  claim every number: Int {
    @lines.count(line => line.has(number)) == if @first <= number < @next { 1 } else { 0 }
  }

// The pairs of one color and size that are on the list.
pub spec fn listed(lines: [Line], color: Int, size: Int) -> Int {
  lines.sum(line => if line.color == color {
    line.lot.count * line.lot.carton.pairs_of(size)
  } else {
    0
  })
}

fn PackingList.add(edit self, color: Int, lots: [Lot], is_extra: Bool = false) {
  claim @first == old @first
  claim every other: Int, size: Int {
    listed(@lines, other, size)
      == listed(old @lines, other, size) + if other == color { packed(lots, size) } else { 0 }
  }

  claim every line in @lines {
    (old @lines).has(line) or (line.color == color and lots.has(line.lot))
  }

  for lot in lots {
    if lot.count == 0 { continue }
    @lines.push(Line { first: @next, color, lot, is_extra })
    @next += lot.count
  }
}

spec fn lots_in(shipment: Shipment, scope: Scope) -> [Lot] {
  if scope is :ready_now { shipment.ready + shipment.extra } else { shipment.plan.packing.lots }
}

pub fn number_cartons(order: Order, shipments: [Shipment], scope: Scope) -> PackingList {
  claim result.first == order.terms.first_carton
  claim every color in 0..shipments.size {
    every size: Int {
      listed(result.lines, color, size) == packed(lots_in(shipments[color], scope), size)
    }
  }

  claim every line in result.lines {
    0 <= line.color < shipments.size and lots_in(shipments[line.color], scope).has(line.lot)
  }

  start = order.terms.first_carton
  var list = PackingList { first: start, next: start, lines: [] }
  for color, shipment in shipments {
    invariant every other: Int, size: Int {
      listed(list.lines, other, size)
        == if 0 <= other < color { packed(lots_in(shipments[other], scope), size) } else { 0 }
    }

    match scope {
      :ready_now => {
        list.add(color, shipment.ready)
        list.add(color, shipment.extra, is_extra: true)
      }
      :whole_order => list.add(color, shipment.plan.packing.lots)
    }
  }

  list
}
