// The example's figures were worked out apart from this program, by trying every count of each
// assortment.
import test_tabs { css, open_tab }
import ../rules/example { example_order }
import ../rules/samples { black_and_white, black_order, record_all }
import ./steps { enter, open_order, rows_of }

with test_tabs

test "the figures add up the example's plan" {
  expect open_tab("/").texts(css(".figures > div")) == [
    "Pairs ordered 3,824 4 colors, 9 sizes",
    "Assorted cartons 303 3,636 pairs",
    "Single-size cartons 8 96 pairs",
    "Remainder 92 pairs that fill no carton",
  ]
}

test "the wall has a box for each carton" {
  tab = open_tab("/")
  expect tab.texts(css(".shelf p"))[0] == "Black 117 cartons, 16 pairs left over"
  expect tab.count(css(".shelf:first-child .mix-0")) == 53
  expect tab.count(css(".shelf:first-child .mix-1")) == 49
  expect tab.count(css(".shelf:first-child .mix-2")) == 10
  expect tab.count(css(".shelf:first-child .single")) == 5
  expect tab.texts(css(".legend li")) == ["A 157", "B 111", "C 35", "Single size 8"]
}

test "a box stands for several cartons in a large order" {
  tab = open_tab("/")
  tab.paste("Ordered: Coral, size 44", "12000\n")
  expect tab.is_visible("Each box stands for up to 3 cartons.")
  expect tab.count(css(".shelf:nth-child(4) .single")) == 334
}

test "the breakdown accounts for each size" {
  rows = open_tab("/").texts(css(`[aria-label="Where each pair goes"] tr`))
  expect rows[1..7] == [
    "Black 60 120 180 240 260 220 180 110 50 1,420 117",
    "A 53 106 159 159 106 53 – – – 636 53",
    "B – – – 49 98 147 147 98 49 588 49",
    "C – 10 20 20 30 20 20 – – 120 10",
    "Single size – – – 12 24 – 12 12 – 60 5",
    "Remainder 7 4 1 – 2 – 1 – 1 16",
  ]
}

// Fractions of A and B could always take the odd pair, so the search has a thousand ways to rule
// out.
test "a search that stops early says so" {
  tab = open_tab("/")
  expect tab.count(css(".alert")) == 0
  tab.click("Paste order")
  tab.type(css("textarea"), "36 37\nRed 4001 5")
  tab.click("Use these numbers")
  for _ in 0..3 { tab.click("Add an assortment") }

  tab.paste("Assortment: A, size 36", "2\t0\n4\t0\n0\t1")
  expect tab.has_text(css(".alert"), "The search for this plan stopped early.")
  expect tab.texts(css(".count"))[2..] == ["0", "1"]
}

test "recording all of the example leaves its plan as it was" {
  before = open_tab("/").texts(css(".panels"))
  tab = open_order(record_all(example_order()))
  expect tab.texts(css(".count")) == ["3,824", "303", "8", "92"]
  expect tab.texts(css(".panels")) == before
}

test "cartons that shipped in an earlier assortment have their own line" {
  tab = open_order(record_all(black_and_white()))
  tab.paste("Assortment: A, size 36", "4\t4\t4")
  expect tab.texts(css(".count")) == ["156", "11", "1", "12"]
  expect tab.texts(css(".legend li"))
    == ["A 2", "Shipped in an earlier assortment 9", "Single size 1"]
  expect rows_of(tab, "Where each pair goes")[..4]
    == ["Black 24 48 24 96 7", "A 8 8 8 24 2", "A, as shipped 15 30 15 60 5", "Remainder 1 10 1 12"]
}

test "the lines still add up to the order once the overage or the order is cut" {
  tab = open_order(record_all(black_order([36, 24, 24], overage: 50)))
  enter(tab, "Allowed overage, %", "25")
  expect rows_of(tab, "Where each pair goes") == [
    "Black 24 48 24 96 7",
    "A 12 24 12 48 4",
    "Single size – 24 12 36 3",
    "Extra pairs that count toward the order 12 – – 12",
    "Remainder – – – –",
  ]
  enter(tab, "Ordered: Black, size 38", "10")
  expect rows_of(tab, "Where each pair goes")[4..]
    == ["Shipped beyond the order – – -2 -2", "Remainder – – – –"]
}
