// What each cell of a packing list has to say, for the claims in document.stet. It's worded from
// the reader's side, and uses none of the code that lays the list out.
import ./carry_on_spec { is_carried_on }
import ./document { Document, Grid, Value, document }
import ./order { Order }
import ./outcome { Outcome, work_out }
import ./packing_list { Line, PackingList, Scope, listed }
import ./shipment { cartons_shipped }
import ./shipped { shipped_pairs }

// Each size's heading is above its figures.
pub spec fn has_headings(paper: Document, order: Order, is_named: Bool) -> Bool {
  paper.cartons.headings
      == ["From", "To", "Color", "Packing"]
        + order.sizes
        + ["Per carton", "Cartons", "Pairs"]
        + (if is_named { ["Shipment"] } else { [] })
    and paper.summary.headings == ["Color", "Pairs"] + order.sizes + ["Total"]
}

// A line's row has its carton numbers, its color, what's in each carton, and how much that comes
// to. If the list names shipments, it ends with its own.
pub spec fn shows_line(row: [Value], order: Order, line: Line, is_named: Bool) -> Bool {
  (carton, sizes) = (line.lot.carton, order.sizes.size)
  row.size == sizes + (if is_named { 8 } else { 7 })
    and is_text(row[0], "{line.first}")
    and is_text(row[1], "{line.first + line.lot.count - 1}")
    and 0 <= line.color < order.colors.size
    and is_text(row[2], order.colors[line.color].name)
    and names_packing(row[3], order, line)
    and (every size in 0..sizes { is_count(row[4 + size], carton.pairs_of(size)) })
    and is_count(row[sizes + 4], carton.pairs.sum())
    and is_count(row[sizes + 5], line.lot.count)
    and is_count(row[sizes + 6], line.lot.count * carton.pairs.sum())
    and (not is_named or names_shipment(row[sizes + 7], line))
}

spec fn names_shipment(cell: Value, line: Line) -> Bool {
  if line.shipment is some(number) { is_text(cell, "{number}") } else { is_text(cell, "") }
}

spec fn names_packing(cell: Value, order: Order, line: Line) -> Bool {
  ending = if line.is_extra { ", extra" } else { "" }
  match line.lot.carton.kind {
    :assorted(at) => at < order.assortments.size
      and is_text(cell, "Assortment {order.assortments[at].name}{ending}")
    :former(name) => is_text(cell, "Assortment {name}{ending}")
    :single(_) => is_text(cell, "Single size{ending}")
  }
}

// The last row has the pairs of each size, as many cartons as there are numbers, and all the pairs.
pub spec fn shows_totals(row: [Value], sizes: Int, list: PackingList, is_named: Bool) -> Bool {
  row.size == sizes + (if is_named { 8 } else { 7 })
    and is_text(row[0], "Total")
    and (every size in 0..sizes {
      is_count(
        row[4 + size],
        list.lines.sum(line => line.lot.count * line.lot.carton.pairs_of(size)),
      )
    })
    and is_count(row[sizes + 5], list.next - list.first)
    and is_count(
      row[sizes + 6],
      list.lines.sum(line => line.lot.count * line.lot.carton.pairs.sum()),
    )
}

// Each color's rows follow those of the one before.
pub spec fn sums_up_all(rows: [List<Value>], order: Order, lines: [Line], is_later: Bool) -> Bool {
  colors = order.colors.size
  if is_later {
    rows.size == 4 * colors
      and every at in 0..colors { sums_up(rows[4 * at..4 * at + 4], order, lines, at, true) }
  } else {
    rows.size == 3 * colors
      and every at in 0..colors { sums_up(rows[3 * at..3 * at + 3], order, lines, at, false) }
  }
}

// A color's rows have what was ordered, what shipped earlier if this is a later list, what's on the
// list and the difference, each with its total.
pub spec fn sums_up(
  rows: [List<Value>],
  order: Order,
  lines: [Line],
  at: Int,
  is_later: Bool,
) -> Bool {
  sizes = order.sizes.size
  0 <= at < order.colors.size
    and rows.size == (if is_later { 4 } else { 3 })
    and (every row in rows { row.size == sizes + 3 })
    and is_text(rows[0][0], order.colors[at].name)
    and is_text(rows[0][1], "Ordered")
    and (not is_later or is_text(rows[1][1], "Shipped earlier"))
    and is_text(rows[rows.size - 2][1], "On this list")
    and is_text(rows[rows.size - 1][1], "Over or short")
    and (every size, ordered in order.colors[at].ordered {
      size < sizes
        and compares(
          rows,
          2 + size,
          ordered,
          earlier(order, at, size, is_later),
          listed(lines, at, size),
        )
    })
    and compares(
      rows,
      sizes + 2,
      order.colors[at].ordered.sum(),
      range_list(0, sizes).sum(size => earlier(order, at, size, is_later)),
      range_list(0, sizes).sum(size => listed(lines, at, size)),
    )
}

pub spec fn earlier(order: Order, color: Int, size: Int, is_later: Bool) -> Int {
  if is_later { shipped_pairs(order, color, size) } else { 0 }
}

spec fn compares(rows: [List<Value>], column: Int, ordered: Int, gone: Int, on_list: Int) -> Bool {
  rows.size >= 3
    and (every row in rows { 0 <= column < row.size })
    and is_count(rows[0][column], ordered)
    and (rows.size == 3 or is_count(rows[1][column], gone))
    and is_count(rows[rows.size - 2][column], on_list)
    and rows[rows.size - 1][column] is :difference(by)
    and by == gone + on_list - ordered
}

spec fn is_text(cell: Value, text: [u8]) -> Bool { cell is :text(shown) and shown.bytes == text }

pub spec fn is_count(cell: Value, number: Int) -> Bool { cell is :count(shown) and shown == number }

// In a spreadsheet, a grid is a blank row, its headings, and then each of its rows, cell for cell.
pub spec fn holds(cells: [List<Text>], grid: Grid) -> Bool {
  cells.size == 2 + grid.rows.size
    and cells[0] == [""]
    and cells[1] == grid.headings
    and every at, row in grid.rows {
      cells[2 + at].size == row.size
        and every column, value in row { spells(cells[2 + at][column], value) }
    }
}

spec fn spells(cell: Str, value: Value) -> Bool {
  match value {
    :text(text) => cell == text
    :count(number) | :difference(number) => cell == "{number}"
  }
}

// From an order to the paper that the buyer gets: the brief's rules hold of the figures on it.
pub proof fn paper_keeps_rules(order: Order, scope: Scope) {
  claim if work_out(order) returns outcome {
    if document(order, outcome.list(scope), scope) returns paper {
      lists_approved_cartons(paper.cartons.rows, order, outcome, scope)
        and accounts_for_pairs(paper.summary.rows, order, outcome, scope)
    }
  }
}

// Each row above the totals is of an approved carton or a shipped one, and is numbered on from the
// row before. What's ready is numbered on from the shipped cartons.
spec fn lists_approved_cartons(
  rows: [List<Value>],
  order: Order,
  outcome: Outcome,
  scope: Scope,
) -> Bool {
  lines = outcome.list(scope).lines
  used = if scope is :ready_now { cartons_shipped(order.shipments) } else { 0 }
  rows.size == lines.size + 1 and every at, line in lines {
    shows_line(rows[at], order, line, scope is :whole_order and order.shipments.size > 0)
      and (order.approves(order.colors[line.color], line.lot.carton)
        or (scope is :whole_order and outcome.shipped.lines.has(line)))
      and line.first
        == if at == 0 {
          order.terms.first_carton + used
        } else {
          lines[at - 1].first + lines[at - 1].lot.count
        }
  }
}

// What's "On this list" is within the overage, with any pairs that shipped earlier, and adds up
// with the leftover pairs. The whole order also has the pairs that rounding adds.
spec fn accounts_for_pairs(
  rows: [List<Value>],
  order: Order,
  outcome: Outcome,
  scope: Scope,
) -> Bool {
  is_later = scope is :ready_now and order.shipments.size > 0
  rows.size == (if is_later { 4 * order.colors.size } else { 3 * order.colors.size })
    and outcome.colors.size == order.colors.size
    and every at, color in order.colors {
      (row, it) = (rows[if is_later { 4 * at + 2 } else { 3 * at + 1 }], outcome.colors[at])
      (unshipped, leftover) = match scope {
        :ready_now => (it.carried.left.finished, it.leftover)
        :whole_order => (it.carried.left.to_plan, it.plan.packing.leftover)
      }

      is_carried_on(it.carried, order, color, it.shipped) and every size, ordered in color.ordered {
        gone = earlier(order, at, size, is_later)
        row.get(2 + size) is some(:count(on_list))
          and (gone + on_list) * 1000 <= ordered * (1000 + order.terms.overage.units)
          and leftover.get(size) is some(left)
          and unshipped.get(size) is some(pairs)
          and it.plan.added.get(size) is some(added)
          and gone + on_list + left
            == shipped_pairs(order, at, size)
              + pairs
              + if scope is :whole_order { added } else { 0 }
      }
    }
}
