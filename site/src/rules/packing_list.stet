// Gives each carton its number. The cartons of one lot share a line, as a run of numbers.
import ./cartons { Lot, packed, positions }
import ./color_outcome { ColorOutcome }

// A list is either of what can ship now, or of the whole order as it was planned.
pub type Scope = ready_now | whole_order

// `color` is a position in the order. An extra lot is beyond the plan, and within the overage.
// Among an order's shipped cartons, `shipment` has the number of the one that the line left in.
pub data Line { first: Int, color: Int, lot: Lot, is_extra: Bool, shipment: Int? = none }

pub fn Line.last(self) -> Int { @first + @lot.count - 1 }

pub spec fn Line.has(self, number: Int) -> Bool { @first <= number < @first + @lot.count }

pub type PackingList {
  pub readonly first: Int,
  pub readonly next: Int,
  pub readonly lines: List<Line>,
}
  claim @next - @first == @lines.sum(line => line.lot.count)
  claim every line in @lines { line.lot.count > 0 }
  // Each number from the first to the last is on exactly one line, and no other number is on any.
  claim every number: Int {
    @lines.count(line => line.has(number)) == if @first <= number < @next { 1 } else { 0 }
  }
  // The lines are in order, each starting where the one above it ended.
  claim every at, line in @lines {
    line.first == if at == 0 { @first } else { @lines[at - 1].first + @lines[at - 1].lot.count }
  }
  claim if @lines.last() is some(line) { line.first + line.lot.count == @next }

pub fn PackingList.new(first: Int) -> PackingList { PackingList { first, next: first, lines: [] } }

// Adds the line with the next numbers, in place of its own.
pub fn PackingList.push(edit self, line: Line) {
  require line.lot.count > 0
  claim @first == old @first and @next == old @next + line.lot.count
  claim @lines == old @lines + [Line { ..line, first: old @next }]

  @lines.push(Line { ..line, first: @next })
  @next += line.lot.count
}

// Whether each line has some cartons, and starts where the one above it ended.
pub fn runs_on(first: Int, lines: [Line]) -> Bool {
  positions(lines.size).all(at => {
    lines[at].lot.count > 0
      and lines[at].first == if at == 0 { first } else { lines[at - 1].last() + 1 }
  })
}

// The pairs of one color and size that are on the list.
pub spec fn listed(lines: [Line], color: Int, size: Int) -> Int {
  lines.sum(line => if line.color == color {
    line.lot.count * line.lot.carton.pairs_of(size)
  } else {
    0
  })
}

pub spec fn is_listed(lines: [Line], color: Int, lot: Lot, is_extra: Bool) -> Bool {
  any line in lines {
    line.color == color and line.lot == lot and line.is_extra == is_extra
  }
}

fn PackingList.add(edit self, color: Int, lots: [Lot], is_extra: Bool = false) {
  claim @first == old @first
  claim every other: Int, size: Int {
    listed(@lines, other, size)
      == listed(old @lines, other, size) + if other == color { packed(lots, size) } else { 0 }
  }

  claim every line in @lines {
    (old @lines).has(line)
      or (line.color == color and lots.has(line.lot) and line.is_extra == is_extra)
  }

  claim every line in old @lines { @lines.has(line) }
  claim @lines.size >= (old @lines).size and @lines[..(old @lines).size] == old @lines
  claim every lot in lots { lot.count == 0 or is_listed(@lines, color, lot, is_extra) }

  for lot in lots {
    if lot.count == 0 { continue }
    @lines.push(Line { first: @next, color, lot, is_extra })
    @next += lot.count
  }
}

spec fn lots_in(outcome: ColorOutcome, scope: Scope) -> [Lot] {
  if scope is :ready_now { outcome.ready + outcome.extra } else { outcome.plan.packing.lots }
}

spec fn planned_lots_in(outcome: ColorOutcome, scope: Scope) -> [Lot] {
  if scope is :ready_now { outcome.ready } else { outcome.plan.packing.lots }
}

// The whole order begins with the shipped cartons, and what's ready is numbered on from them.
pub fn number_cartons(shipped: PackingList, outcomes: [ColorOutcome], scope: Scope) -> PackingList {
  spec before = if scope is :ready_now { shipped.lines[..0] } else { shipped.lines[..] }
  claim result.first == if scope is :ready_now { shipped.next } else { shipped.first }
  claim result.lines.size >= before.size and result.lines[..before.size] == before
  claim every color in 0..outcomes.size {
    every size: Int {
      listed(result.lines, color, size)
        == listed(before, color, size) + packed(lots_in(outcomes[color], scope), size)
    }
  }

  claim every line in result.lines {
    before.has(line)
      or (0 <= line.color < outcomes.size and lots_in(outcomes[line.color], scope).has(line.lot))
  }

  // A line is marked as extra only if it's beyond the plan, and no planned lot is left off.
  claim every line in result.lines {
    before.has(line)
      or if line.is_extra {
        scope is :ready_now and outcomes[line.color].extra.has(line.lot)
      } else {
        planned_lots_in(outcomes[line.color], scope).has(line.lot)
      }
  }

  claim every color, outcome in outcomes {
    every lot in planned_lots_in(outcome, scope) {
      lot.count == 0 or is_listed(result.lines, color, lot, false)
    }
  }

  var list = if scope is :ready_now { PackingList(shipped.next) } else { copy shipped }
  for color, outcome in outcomes {
    invariant every other: Int, size: Int {
      listed(list.lines, other, size)
        == listed(before, other, size)
          + if 0 <= other < color { packed(lots_in(outcomes[other], scope), size) } else { 0 }
    }

    match scope {
      :ready_now => {
        list.add(color, outcome.ready)
        list.add(color, outcome.extra, is_extra: true)
      }
      :whole_order => list.add(color, outcome.plan.packing.lots)
    }
  }

  list
}
