// Lays out a packing list for the screen, the printer and a spreadsheet alike. It goes to the buyer
// and to customs, so it's in English whatever the page's language is.
import csv
import time
import zone
import ./cartons { Lot, cartons_in, packed, pairs_in, total_pairs }
import ./document_spec { has_headings, holds, shows_line, shows_totals, sums_up, sums_up_all }
import ./order { Order }
import ./packing_list { Line, PackingList, Scope, listed }
import ./shipment { Shipment }
import ./shipped { shipped_list, shipped_pairs }

// A count is written with commas on paper, and a difference with its sign.
pub type Value = text(Text) | count(Int) | difference(Int)

// The first `text_columns` columns are words, and the rest are figures.
pub data Grid { headings: List<Text>, text_columns: Size, rows: List<List<Value>> }

// The last row of `cartons` has its totals. `summary` has three rows for each color, or four if
// the list follows an earlier shipment.
pub data Document { title: Text, facts: List<(Text, Text)>, cartons: Grid, summary: Grid }

// The whole order has its shipped cartons on it, and a last column for their shipments.
pub fn names_shipments(order: Order, scope: Scope) -> Bool {
  scope is :whole_order and not order.shipments.is_empty()
}

pub fn follows_shipments(order: Order, scope: Scope) -> Bool {
  scope is :ready_now and not order.shipments.is_empty()
}

pub fn document(order: Order, list: PackingList, scope: Scope) -> Document {
  require list.lines.all(line => line.lot.carton.pairs.size == order.sizes.size)
  spec rows = result.cartons.rows
  claim rows.size == list.lines.size + 1
  claim every at, line in list.lines {
    shows_line(rows[at], order, line, names_shipments(order, scope))
  }

  claim shows_totals(rows[list.lines.size], order.sizes.size, list, names_shipments(order, scope))
  claim sums_up_all(result.summary.rows, order, list.lines, follows_shipments(order, scope))
  claim has_headings(result, order, names_shipments(order, scope))
  claim list.lines.is_empty() or any fact in result.facts {
    fact.0 == "Carton numbers" and fact.1 == "{list.first} to {list.next - 1}"
  }

  is_named = names_shipments(order, scope)
  facts: List<(Text, Text)> = [
    ("Order", order.heading.number),
    ("Buyer", order.heading.buyer),
    ("Style", order.heading.style),
    ("Carton numbers", if list.lines.is_empty() { "" } else { "{list.first} to {list.next - 1}" }),
  ]

  Document {
    title: if scope is :ready_now { "Packing list" } else { "Packing plan for the whole order" },
    facts: facts.filter(((_, fact)) => not fact.is_empty()),
    cartons: Grid {
      headings: List<Text>()
        + ["From", "To", "Color", "Packing"]
        + order.sizes
        + ["Per carton", "Cartons", "Pairs"]
        + if is_named { ["Shipment"] } else { [] },
      text_columns: 4,
      rows: list.lines.map(line => line_row(order, line, is_named))
        + [totals_row(order, list, is_named)],
    },
    summary: Grid {
      headings: List<Text>() + ["Color", "Pairs"] + order.sizes + ["Total"],
      text_columns: 2,
      rows: summary(order, list, follows_shipments(order, scope)),
    },
  }
}

// It's given nothing but the shipments, and only reads those up to its own, so it can never change.
pub fn shipment_document(shipments: [Shipment], at: Size) -> Document {
  require at < shipments.size
  spec then = Order { ..shipments[at].order(), shipments: shipments[..at] }
  claim every row, line in shipments[at].lines {
    row < result.cartons.rows.size and shows_line(result.cartons.rows[row], then, line, false)
  }

  claim result.cartons.rows.size == shipments[at].lines.size + 1
  claim sums_up_all(result.summary.rows, then, shipments[at].lines, at > 0)

  shipment = shipments[at]
  paper =
    document(Order { ..shipment.order(), shipments: shipments[..at] }, shipment.list(), :ready_now)
  facts: List<(Text, Text)> = [
    ("Shipment", "{at + 1}"),
    ("Date", in_words(shipment.date)),
    ("Reference", shipment.reference),
  ]
  Document { ..paper, facts: facts.filter(((_, fact)) => not fact.is_empty()) + paper.facts }
}

// With its month spelled out, a date can't be misread in another country.
fn in_words(date: time.Date) -> Text { zone.format("%-d %B %Y", date.start_of_day()) }

fn line_row(order: Order, line: Line, is_named: Bool) -> List<Value> {
  claim if line.lot.carton.pairs.size == order.sizes.size {
    shows_line(result, order, line, is_named)
  }

  kind = match line.lot.carton.kind {
    :assorted(at) => "Assortment {order.assortments[at].name}"
    :former(name) => "Assortment {name}"
    :single(_) => "Single size"
  }

  texts([
    "{line.first}",
    "{line.last()}",
    order.colors[line.color].name,
    if line.is_extra { "{kind}, extra" } else { kind },
  ])
    + counts(line.lot.carton.pairs.map(pairs => Int(pairs)))
    + counts([line.lot.carton.total(), line.lot.count, line.lot.total()])
    + if is_named {
      texts([if line.shipment is some(number) { "{number}" } else { "" }])
    } else {
      []
    }
}

fn totals_row(order: Order, list: PackingList, is_named: Bool) -> List<Value> {
  claim shows_totals(result, order.sizes.size, list, is_named)

  lots = list.lines.map(line => line.lot)
  prove every size in 0..order.sizes.size {
    packed(lots, size) == list.lines.sum(line => line.lot.count * line.lot.carton.pairs_of(size))
  }

  prove lots.sum(lot => lot.count * lot.carton.pairs.sum())
    == list.lines.sum(line => line.lot.count * line.lot.carton.pairs.sum())
  texts(["Total", "", "", ""])
    + counts(by_size(order, lots))
    + texts([""])
    + counts([cartons_in(lots), total_pairs(lots)])
    + if is_named { texts([""]) } else { [] }
}

fn summary(order: Order, list: PackingList, is_later: Bool) -> List<List<Value>> {
  claim sums_up_all(result, order, list.lines, is_later)

  earlier = if is_later { shipped_list(order).lines } else { [] }
  var rows = List<List<Value>>()
  for color in 0..order.colors.size {
    rows.append(summary_rows(order, list.lines, earlier, color, is_later))
  }

  rows
}

fn summary_rows(
  order: Order,
  lines: [Line],
  earlier: [Line],
  color: Size,
  is_later: Bool,
) -> List<List<Value>> {
  proved require every size in 0..order.sizes.size {
    listed(earlier, color, size) == if is_later { shipped_pairs(order, color, size) } else { 0 }
  }

  claim sums_up(result, order, lines, color, is_later)

  ordered = order.colors[color].ordered.map(pairs => Int(pairs))
  (gone, on_list) = (of_color(order, earlier, color), of_color(order, lines, color))
  differences = List.filled_by(ordered.size, size => gone[size] + on_list[size] - ordered[size])
  prove differences.sum() == gone.sum() + on_list.sum() - ordered.sum()
  var rows: List<List<Value>> = [
    texts([order.colors[color].name, "Ordered"]) + counts(ordered + [ordered.sum()]),
  ]
  if is_later {
    rows.push(texts(["", "Shipped earlier"]) + counts(gone + [gone.sum()]))
  }

  rows.push(texts(["", "On this list"]) + counts(on_list + [on_list.sum()]))
  rows.push(
    texts(["", "Over or short"])
      + (differences + [differences.sum()]).map(by => Value.difference(by))
  )

  rows
}

fn of_color(order: Order, lines: [Line], color: Size) -> List<Int> {
  claim result == range_list(0, order.sizes.size).map(size => listed(lines, color, size))

  by_size(order, lines.filter(line => line.color == color).map(line => line.lot))
}

fn by_size(order: Order, lots: [Lot]) -> List<Int> {
  claim result.size == order.sizes.size
    and every size, pairs in result { pairs == packed(lots, size) }

  List.filled_by(order.sizes.size, size => pairs_in(lots, size))
}

fn texts(words: [Text]) -> List<Value> { words.map(word => Value.text(word)) }

fn counts(numbers: [Int]) -> List<Value> { numbers.map(number => Value.count(number)) }

// The whole document as a spreadsheet's cells, with plain numbers that it can add up.
pub fn Document.cells(self) -> List<List<Text>> {
  spec cartons_at = 1 + @facts.size
  spec summary_at = cartons_at + 2 + @cartons.rows.size
  claim result.size == summary_at + 2 + @summary.rows.size
  claim result[0] == [@title] and every at, fact in @facts { result[1 + at] == [fact.0, fact.1] }
  claim holds(result[cartons_at..summary_at], @cartons) and holds(result[summary_at..], @summary)

  var top: List<List<Text>> = [[@title]]
  for (name, fact) in @facts { top.push([name, fact]) }

  top + @cartons.cells() + @summary.cells()
}

fn Grid.cells(self) -> List<List<Text>> {
  claim holds(result, self)

  top: List<List<Text>> = [[""], @headings]
  top + @rows.map(row => row.map(plain_text))
}

fn plain_text(value: Value) -> Text {
  match value {
    :text(text) => text
    :count(number) | :difference(number) => "{number}"
  }
}

// Excel needs the byte order mark to read Vietnamese names.
pub fn Document.csv(self) -> Text {
  var writer = csv.Writer.for_people(',')
  for row in @cells() { writer.write_row(row) }

  "\u{feff}{writer.take_text()}"
}
