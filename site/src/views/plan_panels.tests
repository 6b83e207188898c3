// The example's figures were worked out apart from this program, by trying every count of each
// assortment.
import test_tabs { css, open_tab }

with test_tabs

test "the figures add up the example's plan" {
  expect open_tab("/").texts(css(".figures > div")) == [
    "Pairs ordered 3,824 4 colors, 9 sizes",
    "Assorted cartons 303 3,636 pairs",
    "Single-size cartons 6 72 pairs",
    "Remainder 116 pairs that fill no carton",
  ]
}

test "the wall has a box for each carton" {
  tab = open_tab("/")
  expect tab.texts(css(".shelf p"))[0] == "Black 116 cartons, 28 pairs left over"
  expect tab.count(css(".shelf:first-child .mix-0")) == 54
  expect tab.count(css(".shelf:first-child .mix-1")) == 50
  expect tab.count(css(".shelf:first-child .mix-2")) == 8
  expect tab.count(css(".shelf:first-child .single")) == 4
  expect tab.texts(css(".legend li")) == ["A 161", "B 115", "C 27", "Single size 6"]
}

test "a box stands for several cartons in a large order" {
  tab = open_tab("/")
  tab.paste("Ordered: Coral, size 44", "12000\n")
  expect tab.is_visible("Each box stands for up to 3 cartons.")
  expect tab.count(css(".shelf:nth-child(4) .single")) == 334
}

test "the breakdown accounts for each size" {
  rows = open_tab("/").texts(css(`[aria-label="Where each pair goes"] tr`))
  expect rows[1..7] == [
    "Black 60 120 180 240 260 220 180 110 50 1,420 116",
    "A 54 108 162 162 108 54 – – – 648 54",
    "B – – – 50 100 150 150 100 50 600 50",
    "C – 8 16 16 24 16 16 – – 96 8",
    "Single size – – – 12 24 – 12 – – 48 4",
    "Remainder 6 4 2 – 4 – 2 10 – 28",
  ]
}
