import ./editing { remove_assortment, rename_color }
import ./merging { with_sizes }
import ./order { Pairs }
import ./outcome { work_out }
import ./samples {
  Drawn, black_and_white, black_order, number, record_all, record_some, small_order,
}

test "a spreadsheet gets every line, its totals and the summary" {
  var order = small_order([23, 20, 10], [99, 7, 10], overage: 25)
  order.heading.number = "PO 7"
  order.colors[0].name = "=Đen, bóng"
  file = document(order, work_out(order).ready_now, :ready_now).csv()
  expect file.starts_with("\u{feff}")
  expect csv.rows(file, ',').map(row => row.join("|")) == [
    "Packing list",
    "Order|PO 7",
    "Carton numbers|1 to 6",
    "",
    "From|To|Color|Packing|38|39|40|Per carton|Cartons|Pairs",
    "1|3|'=Đen, bóng|Assortment A|1|2|1|4|3|12",
    "4|5|'=Đen, bóng|Single size|6|0|0|6|2|12",
    "6|6|'=Đen, bóng|Single size, extra|6|0|0|6|1|6",
    "Total||||21|6|3||6|30",
    "",
    "Color|Pairs|38|39|40|Total",
    "'=Đen, bóng|Ordered|23|20|10|53",
    "|On this list|21|6|3|30",
    "|Over or short|-2|-14|-7|-23",
  ]
}

test "a plan says that it's one, and a list of nothing has no carton numbers" {
  order = small_order([23, 20, 10], [0, 0, 0])
  outcome = work_out(order)
  expect document(order, outcome.whole_order, :whole_order).cells()[..2]
    == [["Packing plan for the whole order"], ["Carton numbers", "1 to 12"]]
  expect document(order, outcome.ready_now, :ready_now).facts.is_empty()
}

fn downloaded(order: Order, scope: Scope) -> List<List<Text>> {
  csv.rows(document(order, work_out(order).list(scope), scope).csv(), ',')
}

// The proofs stop at the cells. This reads the file as the buyer would, with only the order to
// hand.
test "the buyer can check the downloaded file against the order" (drawn: Drawn, scope: Scope) {
  order = drawn.order()
  rows = downloaded(order, scope)
  top = rows.find_where(row => row[0] == "From") else panic("there are no headings")
  total = rows.find_where(row => row[0] == "Total") else panic("there are no totals")
  var next: Int = order.terms.first_carton, sent = Map<(Text, Int), Int>()
  for row in rows[top + 1..total] {
    color = order.colors.first_where(it => it.name == row[2]) else panic("the color is unknown")
    (mix, count) = (row[4..8].map(cell => Pairs(number(cell))), number(row[9]))
    expect number(row[0]) == next and number(row[1]) == next + count - 1 and count > 0
    expect number(row[8]) == mix.sum() and number(row[10]) == count * mix.sum()
    if order.assortments.first_where(it => row[3].starts_with("Assortment {it.name}")) is some(it) {
      expect mix == it.mix and not color.barred.has(it.id)
    } else {
      expect mix.sorted() == [0, 0, 0, order.terms.single_size_pairs]
    }

    next += count
    for size, pairs in mix { sent.get_or_insert((color.name, size), 0) += count * pairs }
  }

  expect number(rows[total][9]) == next - order.terms.first_carton
  expect number(rows[total][10]) == sent.values().sum()
  for at, color in order.colors {
    on_list = rows[total + 4 + 3 * at][2..].map(cell => number(cell))
    expect on_list[..4] == List.filled_by(4, size => sent.get((color.name, size)) else 0)
    expect on_list[4] == on_list[..4].sum()
  }
}

test "any name comes back from the file in its own cell" (name: Text) {
  var order = small_order([6, 0, 0], [6, 0, 0])
  order.colors[0].name = name + each("", ",\"x\"\r\n=1")
  row = downloaded(order, :ready_now)[4]
  expect csv.unescape_formula(row[2]) == order.colors[0].name
  expect row[3..] == ["Single size", "6", "0", "0", "6", "1", "6"]
}

fn lines_of(paper: Document) -> List<Text> { paper.cells().map(row => row.join("|")) }

test "a later shipment's list has its number, date and reference, and what shipped earlier" {
  var order = record_all(black_order([27, 54, 27], overage: 25))
  order.colors[0].finished = [60, 120, 60]
  order = record_all(order)
  expect lines_of(shipment_document(order.shipments, 1)) == [
    "Packing list",
    "Shipment|2",
    "Date|15 January 2027",
    "Reference|TCLU 123",
    "Order|PO-1",
    "Carton numbers|10 to 10",
    "",
    "From|To|Color|Packing|36|37|38|Per carton|Cartons|Pairs",
    "10|10|Black|Assortment A, extra|3|6|3|12|1|12",
    "Total||||3|6|3||1|12",
    "",
    "Color|Pairs|36|37|38|Total",
    "Black|Ordered|24|48|24|96",
    "|Shipped earlier|27|54|27|108",
    "|On this list|3|6|3|12",
    "|Over or short|6|12|6|24",
  ]
  expect shipment_document(order.shipments, 0).summary.rows.size == 3
}

test "no later change or shipment alters a shipment's list" {
  var order = record_some(record_some(black_and_white(), [2, 0, 1]), [1, 1])
  papers = [0, 1].map(at => shipment_document(order.shipments, at))
  rename_color(edit order, 0, "Jet")
  remove_assortment(edit order, 1)
  order.heading.number = "PO-2"
  order.colors[1].ordered[0] = 99
  order.terms.single_size_pairs = 6
  order = record_all(with_sizes(order, ["39", "38", "37", "36"]))
  expect [0, 1].map(at => shipment_document(order.shipments, at)) == papers
}

test "the whole order names each shipped line's shipment, and counts it as on the list" {
  var order = record_some(record_some(black_and_white(), [2, 0, 0]), [0, 0, 1])
  order.assortments[0].name = "B"
  expect lines_of(document(order, work_out(order).whole_order, :whole_order))[4..15] == [
    "From|To|Color|Packing|36|37|38|Per carton|Cartons|Pairs|Shipment",
    "1|2|Black|Assortment A|3|6|3|12|2|24|1",
    "3|3|White|Single size|0|0|12|12|1|12|2",
    "4|9|Black|Assortment B|3|6|3|12|6|72|",
    "10|13|White|Assortment B|3|6|3|12|4|48|",
    "Total||||36|72|48||13|156|",
    "",
    "Color|Pairs|36|37|38|Total",
    "Black|Ordered|24|48|24|96",
    "|On this list|24|48|24|96",
    "|Over or short|0|0|0|0",
  ]
}
