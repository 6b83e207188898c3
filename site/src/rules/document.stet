// Lays out a packing list for the screen, the printer and a spreadsheet alike. It goes to the buyer
// and to customs, so it's in English whatever the page's language is.
import csv
import ./cartons { Lot, cartons_in, packed, pairs_in, total_pairs }
import ./document_spec { has_headings, holds, shows_line, shows_totals, sums_up }
import ./order { Order }
import ./packing_list { Line, PackingList, Scope, listed }

// A count is written with commas on paper, and a difference with its sign.
pub type Value = text(Text) | count(Int) | difference(Int)

// The first `text_columns` columns are words, and the rest are figures.
pub data Grid { headings: List<Text>, text_columns: Size, rows: List<List<Value>> }

// The last row of `cartons` has its totals. `summary` has three rows for each color.
pub data Document { title: Text, facts: List<(Text, Text)>, cartons: Grid, summary: Grid }

pub fn document(order: Order, list: PackingList, scope: Scope) -> Document {
  require list.lines.all(line => line.lot.carton.pairs.size == order.sizes.size)
  spec rows = result.cartons.rows
  claim rows.size == list.lines.size + 1
  claim every at, line in list.lines { shows_line(rows[at], order, line) }
  claim shows_totals(rows[list.lines.size], order.sizes.size, list)
  claim result.summary.rows.size == 3 * order.colors.size
  claim every at in 0..order.colors.size {
    sums_up(result.summary.rows[3 * at..3 * at + 3], order, list.lines, at)
  }

  claim has_headings(result, order)
  claim list.lines.is_empty() or any fact in result.facts {
    fact.0 == "Carton numbers" and fact.1 == "{list.first} to {list.next - 1}"
  }

  facts: List<(Text, Text)> = [
    ("Order", order.heading.number),
    ("Buyer", order.heading.buyer),
    ("Style", order.heading.style),
    ("Carton numbers", if list.lines.is_empty() { "" } else { "{list.first} to {list.next - 1}" }),
  ]

  Document {
    title: if scope is :ready_now { "Packing list" } else { "Packing plan for the whole order" },
    facts: facts.filter(((_, fact)) => not fact.is_empty()),
    cartons: Grid {
      headings: List<Text>()
        + ["From", "To", "Color", "Packing"]
        + order.sizes
        + ["Per carton", "Cartons", "Pairs"],
      text_columns: 4,
      rows: list.lines.map(line => line_row(order, line)) + [totals_row(order, list)],
    },
    summary: Grid {
      headings: List<Text>() + ["Color", "Pairs"] + order.sizes + ["Total"],
      text_columns: 2,
      rows: List
        .filled_by(order.colors.size, color => summary_rows(order, list, color))
        .flat_map(rows => rows),
    },
  }
}

fn line_row(order: Order, line: Line) -> List<Value> {
  claim if line.lot.carton.pairs.size == order.sizes.size { shows_line(result, order, line) }

  kind = match line.lot.carton.kind {
    :assorted(at) => "Assortment {order.assortments[at].name}"
    :former(name) => "Assortment {name}"
    :single(_) => "Single size"
  }

  texts([
    "{line.first}",
    "{line.last()}",
    order.colors[line.color].name,
    if line.is_extra { "{kind}, extra" } else { kind },
  ])
    + counts(line.lot.carton.pairs.map(pairs => Int(pairs)))
    + counts([line.lot.carton.total(), line.lot.count, line.lot.total()])
}

fn totals_row(order: Order, list: PackingList) -> List<Value> {
  claim shows_totals(result, order.sizes.size, list)

  lots = list.lines.map(line => line.lot)
  prove every size in 0..order.sizes.size {
    packed(lots, size) == list.lines.sum(line => line.lot.count * line.lot.carton.pairs_of(size))
  }

  prove lots.sum(lot => lot.count * lot.carton.pairs.sum())
    == list.lines.sum(line => line.lot.count * line.lot.carton.pairs.sum())
  texts(["Total", "", "", ""])
    + counts(by_size(order, lots))
    + texts([""])
    + counts([cartons_in(lots), total_pairs(lots)])
}

fn summary_rows(order: Order, list: PackingList, color: Size) -> List<List<Value>> {
  claim sums_up(result, order, list.lines, color)

  ordered = order.colors[color].ordered.map(pairs => Int(pairs))
  on_list = by_size(order, list.lines.filter(line => line.color == color).map(line => line.lot))
  prove ordered.size == order.sizes.size
  prove every size in 0..order.sizes.size { on_list[size] == listed(list.lines, color, size) }
  prove on_list == range_list(0, order.sizes.size).map(size => listed(list.lines, color, size))
  prove on_list.sum()
    == range_list(0, order.sizes.size).sum(size => listed(list.lines, color, size))
  differences = List.filled_by(ordered.size, size => on_list[size] - ordered[size])
  prove differences.sum() == on_list.sum() - ordered.sum()
  [
    texts([order.colors[color].name, "Ordered"]) + counts(ordered + [ordered.sum()]),
    texts(["", "On this list"]) + counts(on_list + [on_list.sum()]),
    texts(["", "Over or short"])
      + (differences + [differences.sum()]).map(by => Value.difference(by)),
  ]
}

fn by_size(order: Order, lots: [Lot]) -> List<Int> {
  claim result.size == order.sizes.size
    and every size, pairs in result { pairs == packed(lots, size) }

  List.filled_by(order.sizes.size, size => pairs_in(lots, size))
}

fn texts(words: [Text]) -> List<Value> { words.map(word => Value.text(word)) }

fn counts(numbers: [Int]) -> List<Value> { numbers.map(number => Value.count(number)) }

// The whole document as a spreadsheet's cells, with plain numbers that it can add up.
pub fn Document.cells(self) -> List<List<Text>> {
  spec cartons_at = 1 + @facts.size
  spec summary_at = cartons_at + 2 + @cartons.rows.size
  claim result.size == summary_at + 2 + @summary.rows.size
  claim result[0] == [@title] and every at, fact in @facts { result[1 + at] == [fact.0, fact.1] }
  claim holds(result[cartons_at..summary_at], @cartons) and holds(result[summary_at..], @summary)

  var top: List<List<Text>> = [[@title]]
  for (name, fact) in @facts { top.push([name, fact]) }

  top + @cartons.cells() + @summary.cells()
}

fn Grid.cells(self) -> List<List<Text>> {
  claim holds(result, self)

  top: List<List<Text>> = [[""], @headings]
  top + @rows.map(row => row.map(plain_text))
}

fn plain_text(value: Value) -> Text {
  match value {
    :text(text) => text
    :count(number) | :difference(number) => "{number}"
  }
}

// Excel needs the byte order mark to read Vietnamese names.
pub fn Document.csv(self) -> Text {
  var writer = csv.Writer.for_people(',')
  for row in @cells() { writer.write_row(row) }

  "\u{feff}{writer.take_text()}"
}
