// How pairs that have shipped in extra cartons bear on what the line is told to make.
import test_tabs { BrowserTab, css, role }
import ../rules/order { Order, Pairs }
import ../rules/samples { black_order, record_all, record_some, ticked }
import ./steps { counts, finish, open_order, record_first, revise, rows_of, whole_order }

with test_tabs

const box = "Round up to full cartons"

fn first_shipment(tab: BrowserTab) -> List<Text> {
  tab.click(role(:tab, "Packing list"))
  tab.click("Open shipment 1")
  tab.texts(css(".paper"))
}

// Eight cartons of A are planned, and two more are extra.
fn with_two_extra() -> Order { black_order([30, 60, 30], overage: 25) }

test "an order that's raised to just what has shipped asks for nothing more" {
  tab = open_order(record_all(with_two_extra()))
  paper = first_shipment(tab)
  revise(tab, "30\t60\t30")
  expect rows_of(tab, "Where each pair goes")[1..]
    == ["A 24 48 24 96 8", "Extra pairs that count toward the order 6 12 6 24", "Remainder – – – –"]
  expect counts(tab, "Production")[2..4] == ["0", "0"]
  expect whole_order(tab).last() == "Total 30 60 30 10 120"
  expect rows_of(tab, "Summary").last() == "Over or short – – – –"
  expect first_shipment(tab) == paper
}

test "the extra pairs go on counting through a later shipment, and a reload" {
  tab = open_order(record_all(with_two_extra()))
  revise(tab, "36\t72\t36")
  expect counts(tab, "Production")[2..4] == ["2", "24"]
  finish(tab, "33\t66\t33")
  record_first(tab, 1)
  expect rows_of(tab, "Cartons")[0].starts_with("11 11 ")
    and counts(tab, "Production")[2..4] == ["1", "12"]
  tab.reload()
  expect counts(tab, "Production")[2..4] == ["1", "12"]
}

test "with no revision, extra cartons that ship first leave the planned ones ready" {
  tab = open_order(record_some(with_two_extra(), [0, 2]), step: "Packing list")
  expect rows_of(tab, "Cartons") == ["3 10 Black Assortment A 3 6 3 12 8 96", "Total 24 48 24 8 96"]
}

test "ticking the box doesn't round up a remainder that an extra carton has taken" {
  var order = black_order([444, 120, 120], overage: 5)
  order.colors[0].ordered = [442, 120, 120]
  order.assortments = []
  tab = open_order(record_all(order))
  tab.click(box)
  expect tab.texts(css(".figures > div"))[4] == "Added by rounding 0 pairs beyond the order"
  expect counts(tab, "Production")[2..4] == ["0", "0"]
    and whole_order(tab).last() == "Total 444 120 120 57 684"
}

// Size 36 has a remainder of ten, and each extra carton of A takes three of those.
fn with_ten_over(take finished: List<Pairs>) -> Order {
  var order = black_order(finished, overage: 50)
  order.colors[0].ordered[0] = 34
  order
}

test "it rounds up if the extra cartons have left half a carton of the remainder" {
  (finished, held): (List<Pairs>, List<Text>) =
    each(([27, 54, 27], ["1", "12"]), ([30, 60, 30], ["0", "0"]))
  tab = open_order(record_all(with_ten_over(finished)))
  tab.click(box)
  expect counts(tab, "Production")[2..4] == held
}

test "a carton that was rounded up before the extra ones shipped stays, until the box is ticked anew" {
  tab = open_order(record_some(ticked(with_ten_over([42, 60, 30])), [8, 0, 2]))
  expect whole_order(tab).last() == "Total 42 60 30 11 132"
  tab.click(role(:tab, "Order"))
  for _ in 0..2 { tab.click(box) }

  expect tab.is_checked(box) and whole_order(tab).last() == "Total 30 60 30 10 120"
  for _ in 0..2 { tab.click("Undo") }

  expect whole_order(tab).last() == "Total 42 60 30 11 132"
}
