// Lays out a packing list for the screen, the printer and a spreadsheet alike. It goes to the buyer
// and to customs, so it's in English whatever the page's language is.
import csv
import ./cartons { Lot, cartons_in, pairs_in, total_pairs }
import ./order { Order }
import ./packing_list { Line, PackingList, Scope }

// A count is written with commas on paper, and a difference with its sign.
pub type Value = text(Text) | count(Int) | difference(Int)

// The first `text_columns` columns are words, and the rest are figures.
pub data Grid { headings: List<Text>, text_columns: Size, rows: List<List<Value>> }

// The last row of `cartons` has its totals. `summary` has three rows for each color.
pub data Document { title: Text, facts: List<(Text, Text)>, cartons: Grid, summary: Grid }

pub fn document(order: Order, list: PackingList, scope: Scope) -> Document {
  facts: List<(Text, Text)> = [
    ("Order", order.heading.number),
    ("Buyer", order.heading.buyer),
    ("Style", order.heading.style),
    ("Carton numbers", if list.lines.is_empty() { "" } else { "{list.first} to {list.next - 1}" }),
  ]

  Document {
    title: if scope is :ready_now { "Packing list" } else { "Packing plan for the whole order" },
    facts: facts.filter(((_, fact)) => not fact.is_empty()),
    cartons: Grid {
      headings: List<Text>()
        + ["From", "To", "Color", "Packing"]
        + order.sizes
        + ["Per carton", "Cartons", "Pairs"],
      text_columns: 4,
      rows: list.lines.map(line => line_row(order, line))
        + [totals_row(order, list.lines.map(line => line.lot))],
    },
    summary: Grid {
      headings: List<Text>() + ["Color", "Pairs"] + order.sizes + ["Total"],
      text_columns: 2,
      rows: List
        .filled_by(order.colors.size, color => summary_rows(order, list, color))
        .flat_map(rows => rows),
    },
  }
}

fn line_row(order: Order, line: Line) -> List<Value> {
  kind = match line.lot.carton.kind {
    :assorted(at) => "Assortment {order.assortments[at].name}"
    :single(_) => "Single size"
  }

  texts([
    "{line.first}",
    "{line.last()}",
    order.colors[line.color].name,
    if line.is_extra { "{kind}, extra" } else { kind },
  ])
    + counts(line.lot.carton.pairs.map(pairs => Int(pairs)))
    + counts([line.lot.carton.total(), line.lot.count, line.lot.total()])
}

fn totals_row(order: Order, lots: [Lot]) -> List<Value> {
  texts(["Total", "", "", ""])
    + counts(by_size(order, lots))
    + texts([""])
    + counts([cartons_in(lots), total_pairs(lots)])
}

fn summary_rows(order: Order, list: PackingList, color: Size) -> List<List<Value>> {
  ordered = order.colors[color].ordered.map(pairs => Int(pairs))
  listed = by_size(order, list.lines.filter(line => line.color == color).map(line => line.lot))
  differences = List.filled_by(ordered.size, size => listed[size] - ordered[size])
  [
    texts([order.colors[color].name, "Ordered"]) + counts(ordered + [ordered.sum()]),
    texts(["", "On this list"]) + counts(listed + [listed.sum()]),
    texts(["", "Over or short"])
      + (differences + [differences.sum()]).map(by => Value.difference(by)),
  ]
}

fn by_size(order: Order, lots: [Lot]) -> List<Int> {
  List.filled_by(order.sizes.size, size => pairs_in(lots, size))
}

fn texts(words: [Text]) -> List<Value> { words.map(word => Value.text(word)) }

fn counts(numbers: [Int]) -> List<Value> { numbers.map(number => Value.count(number)) }

// The whole document as a spreadsheet's cells, with plain numbers that it can add up.
pub fn Document.cells(self) -> List<List<Text>> {
  var rows: List<List<Text>> = [[@title]]
  for (name, fact) in @facts { rows.push([name, fact]) }

  for grid in [@cartons, @summary] {
    rows.push([""])
    rows.push(grid.headings)
    for row in grid.rows { rows.push(row.map(plain_text)) }
  }

  rows
}

fn plain_text(value: Value) -> Text {
  match value {
    :text(text) => text
    :count(number) | :difference(number) => "{number}"
  }
}

// Excel needs the byte order mark to read Vietnamese names.
pub fn Document.csv(self) -> Text {
  var writer = csv.Writer.for_people(',')
  for row in @cells() { writer.write_row(row) }

  "\u{feff}{writer.take_text()}"
}
