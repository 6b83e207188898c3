// How pairs that have shipped in extra cartons bear on what the line is told to make.
import test_tabs { BrowserTab, css, open_tab, role }
import ../rules/order { Color, Order, Pairs }
import ../rules/samples { black_order, record_all, record_some, ticked }
import ./steps {
  counts, finish, open_order, record_first, revise, rows_of, store_text, stored_text, take_back,
  whole_order,
}

with test_tabs

const box = "Round up to full cartons"

fn first_shipment(tab: BrowserTab) -> List<Text> {
  tab.click(role(:tab, "Packing list"))
  tab.click("Open shipment 1")
  tab.texts(css(".paper"))
}

// Eight cartons of A are planned, and two more are extra.
fn with_two_extra() -> Order { black_order([30, 60, 30], overage: 25) }

test "an order that's raised to just what has shipped asks for nothing more" {
  tab = open_order(record_all(with_two_extra()))
  paper = first_shipment(tab)
  revise(tab, "30\t60\t30")
  expect rows_of(tab, "Where each pair goes")[1..]
    == ["A 24 48 24 96 8", "Extra pairs that count toward the order 6 12 6 24", "Remainder – – – –"]
  expect counts(tab, "Production")[2..4] == ["0", "0"]
  expect whole_order(tab).last() == "Total 30 60 30 10 120"
  expect rows_of(tab, "Summary").last() == "Over or short – – – –"
  expect first_shipment(tab) == paper
}

test "the extra pairs go on counting through a later shipment, and a reload" {
  tab = open_order(record_all(with_two_extra()))
  revise(tab, "36\t72\t36")
  expect counts(tab, "Production")[2..4] == ["2", "24"]
  finish(tab, "33\t66\t33")
  record_first(tab, 1)
  expect rows_of(tab, "Cartons")[0].starts_with("11 11 ")
    and counts(tab, "Production")[2..4] == ["1", "12"]
  tab.reload()
  expect counts(tab, "Production")[2..4] == ["1", "12"]
}

test "with no revision, extra cartons that ship first leave the planned ones ready" {
  tab = open_order(record_some(with_two_extra(), [0, 2]), step: "Packing list")
  expect rows_of(tab, "Cartons") == ["3 10 Black Assortment A 3 6 3 12 8 96", "Total 24 48 24 8 96"]
}

test "ticking the box doesn't round up a remainder that an extra carton has taken" {
  var order = black_order([444, 120, 120], overage: 5)
  order.colors[0].ordered = [442, 120, 120]
  order.assortments = []
  tab = open_order(record_all(order))
  tab.click(box)
  expect tab.texts(css(".figures > div"))[4] == "Added by rounding 0 pairs beyond the order"
  expect counts(tab, "Production")[2..4] == ["0", "0"]
    and whole_order(tab).last() == "Total 444 120 120 57 684"
}

// Size 36 has a remainder of ten, and each extra carton of A takes three of those.
fn with_ten_over(take finished: List<Pairs>) -> Order {
  var order = black_order(finished, overage: 50)
  order.colors[0].ordered[0] = 34
  order
}

test "it rounds up if the extra cartons have left half a carton of the remainder" {
  (finished, held): (List<Pairs>, List<Text>) =
    each(([27, 54, 27], ["1", "12"]), ([30, 60, 30], ["0", "0"]))
  tab = open_order(record_all(with_ten_over(finished)))
  tab.click(box)
  expect counts(tab, "Production")[2..4] == held
}

test "a carton that was rounded up before the extra ones shipped stays, until the box is ticked anew" {
  tab = open_order(record_some(ticked(with_ten_over([42, 60, 30])), [8, 0, 2]))
  expect whole_order(tab).last() == "Total 42 60 30 11 132"
  tab.click(role(:tab, "Order"))
  for _ in 0..2 { tab.click(box) }

  expect tab.is_checked(box) and whole_order(tab).last() == "Total 30 60 30 10 120"
  for _ in 0..2 { tab.click("Undo") }

  expect whole_order(tab).last() == "Total 42 60 30 11 132"
}

fn expect_counted_and_rounded(tab: BrowserTab) {
  expect counts(tab, "Production")[..4] == ["4", "7", "2", "24"]
  expect tab.texts(css("[aria-label=Finished] small")) == ["15 short", "6 short", "3 short"]
  expect whole_order(tab)[2..] == [
    "5 12 Black Assortment A 3 6 3 12 8 96",
    "13 13 Black Single size 12 – – 12 1 12",
    "Total 48 72 36 13 156",
  ]
  expect rows_of(tab, "Summary").last() == "Over or short +2 – – +2"
}

// Planners have orders in this form, so it mustn't be brought up to date.
const saved_in_january_2027 = `{"orders":[{"id":1,"order":{"heading":{"number":"PO-1","buyer":"","style":""},"sizes":["36","37","38"],"colors":[{"name":"Black","ordered":[46,72,36],"finished":[33,66,33],"barred":[],"id":1}],"assortments":[{"id":1,"name":"A","mix":[3,6,3],"stays_limited":false}],"terms":{"single_size_pairs":12,"overage":50.0,"first_carton":1,"rounds_up":true,"times_ticked":1},"records":[{"date":"2027-03-01","reference":"","heading":{"number":"PO-1","buyer":"","style":""},"sizes":["36","37","38"],"colors":[{"name":"Black","ordered":[34,48,24],"finished":[30,60,30],"barred":[],"id":1}],"assortments":[{"id":1,"name":"A","mix":[3,6,3],"stays_limited":false}],"terms":{"single_size_pairs":12,"overage":50.0,"first_carton":1,"rounds_up":false,"times_ticked":0},"first":1,"lines":[{"first":1,"color":0,"lot":{"carton":{"kind":{"assorted":0},"pairs":[3,6,3]},"count":2},"is_extra":true}],"rests":[{"remaining":[34,48,24],"plan":{"counts":[8],"is_best":true},"ready":{"counts":[8,0,0,0],"is_best":true},"extra":{"counts":[0,0,0,0],"is_best":true},"rounded":[],"counted":[]}]},{"date":"2027-03-01","reference":"","heading":{"number":"PO-1","buyer":"","style":""},"sizes":["36","37","38"],"colors":[{"name":"Black","ordered":[46,72,36],"finished":[33,66,33],"barred":[],"id":1}],"assortments":[{"id":1,"name":"A","mix":[3,6,3],"stays_limited":false}],"terms":{"single_size_pairs":12,"overage":50.0,"first_carton":1,"rounds_up":true,"times_ticked":1},"first":3,"lines":[{"first":3,"color":0,"lot":{"carton":{"kind":{"assorted":0},"pairs":[3,6,3]},"count":2},"is_extra":false}],"rests":[{"remaining":[34,48,24],"plan":{"counts":[8],"is_best":true},"ready":{"counts":[7,0,0,0],"is_best":true},"extra":{"counts":[0,0,0,0],"is_best":true},"rounded":[{"size":0,"added":2,"has_shipped":false}],"counted":[6,12,6]}]}]}}],"next_id":2}`

test "a shipment carries on both the extra pairs that count and a size that's rounded up" {
  tab = open_order(record_some(with_ten_over([30, 60, 30]), [0, 2]))
  revise(tab, "46\t72\t36")
  tab.click(box)
  finish(tab, "33\t66\t33")
  record_first(tab, 2)
  expect_counted_and_rounded(tab)

  // So a tab that still has that version open can read what this one saves.
  expect stored_text(tab).replace("2027-01-15", "2027-03-01").replace("TCLU 123", "")
    == saved_in_january_2027
}

test "that order opens with the same figures from the text that was saved in January 2027" {
  tab = open_tab("/")
  store_text(tab, saved_in_january_2027)
  tab.reload()
  expect_counted_and_rounded(tab)
}

test "a revision only makes its own color's extra pairs count" {
  var order = with_two_extra()
  order.colors.push(Color { name: "White", ordered: [24, 48, 24], finished: [30, 60, 30] })
  tab = open_order(record_all(order))
  revise(tab, "36\t72\t36")
  expect counts(tab, "Production")[..4] == ["20", "0", "2", "24"]
  expect whole_order(tab)[4..]
    == ["21 22 Black Assortment A 3 6 3 12 2 24", "Total 66 132 66 22 264"]
  expect rows_of(tab, "Summary").filter(row => row.starts_with("Over"))
    == ["Over or short – – – –", "Over or short +6 +12 +6 +24"]
}

test "shipments that are taken back after a revision leave the revised plan" {
  tab = open_order(record_all(with_two_extra()))
  revise(tab, "36\t72\t36")
  finish(tab, "33\t66\t33")
  record_first(tab, 1)
  take_back(tab, 2)
  expect rows_of(tab, "Cartons") == ["11 11 Black Assortment A 3 6 3 12 1 12", "Total 3 6 3 1 12"]
  expect counts(tab, "Production")[..4] == ["10", "1", "1", "12"]
  take_back(tab, 1)
  expect rows_of(tab, "Cartons")
    == ["1 11 Black Assortment A 3 6 3 12 11 132", "Total 33 66 33 11 132"]
  expect counts(tab, "Production")[..3] == ["11", "1", "12"]
}

test "a box that was ticked after a shipment still rounds up once that's taken back" {
  tab = open_order(record_all(with_ten_over([27, 54, 27])))
  tab.click(box)
  take_back(tab, 1)
  expect rows_of(tab, "Cartons") == ["1 8 Black Assortment A 3 6 3 12 8 96", "Total 24 48 24 8 96"]
  expect counts(tab, "Production") == ["8", "1", "9", "12"]
}
