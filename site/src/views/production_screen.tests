// Trying every count gives 97, 76, 66 and 30 cartons ready in the example's four colors. White
// also has 5 spare pairs of size 39 and 3 of size 41, which allow an extra A and an extra C.
import test_tabs { css, open_tab, role }
import ../rules/example { example_order }
import ../rules/samples { black_and_white, record_all, record_some }
import ./steps { enter, open_order, open_step, pick, rows_of }

with test_tabs

test "the figures and the wall say what can ship" {
  tab = open_step("Production")
  expect tab.texts(css(".figures > div")) == [
    "Cartons that can ship now 271 3,252 pairs, with 2 extra cartons",
    "Cartons held up 42 of 311 planned",
    "Pairs short 154 to fill every planned carton",
    "Leftover pairs 435 of 3,687 finished",
  ]
  expect tab.texts(css(".shelf p")) == [
    "Black 97 of 117 ready",
    "White 76 of 76 ready",
    "Navy 66 of 77 ready",
    "Coral 30 of 41 ready",
  ]
  expect tab.count(css(".boxes .ready")) == 269
}

test "a size is marked when it's short, or beyond the overage" {
  tab = open_step("Production")
  expect tab.texts(css("[aria-label=Finished] .tone-danger"))
    == ["68 short", "32 short", "19 short", "31 short", "4 short"]
  expect tab.texts(css("[aria-label=Finished] small"))[2] == "of 180"
  enter(tab, "Finished: White, size 36", "60")
  expect tab.texts(css("[aria-label=Finished] .tone-warning")) == ["9 too many"]
}

test "the held cartons and the leftover pairs are listed" {
  tab = open_step("Production")

  // Coral's 61 pairs of size 37 fill 30 of A, at two each.
  expect rows_of(tab, "Cartons that can't be filled yet").filter(row => row.starts_with("Coral"))
    == ["Coral Assortment A 37, 41 40 30 10", "Coral Size 37 only 37 1 – 1"]
  expect rows_of(tab, "Where each finished pair goes")[9..] == [
    "Coral 48 61 130 120 80 36 – – – 475",
    "Packed 30 60 90 90 60 30 – – – 360 30",
    "Leftover 18 1 40 30 20 6 – – – 115",
  ]
}

test "extra cartons count as packed" {
  rows = rows_of(open_step("Production"), "Where each finished pair goes")
  expect rows[4] == "Packed 45 98 151 175 162 133 88 60 24 936 78"
}

test "a day's output is added, and frees cartons" {
  tab = open_step("Production")
  tab.click("Paste finished pairs")
  tab.type(css("textarea"), "37 41\ncoral 31 4")
  tab.click("Add these to the pairs already entered")
  expect tab.texts(css("dialog .tone-warning")) == ["92", "40"]
  tab.click("Use these numbers")
  expect tab.value("Finished: Coral, size 37") == "92"
  expect tab.texts(css(".shelf p"))[3] == "Coral 41 of 41 ready"
}

test "extra cartons ship only once the overage allows them" {
  tab = open_step("Production")

  // The plan takes 120 of Coral's size 38. Another carton makes 132, and 3% over 130 is 133.
  enter(tab, "Finished: Coral, size 38", "500")
  expect tab.count(css(".boxes .extra")) == 3 and tab.texts(css(".count"))[0] == "272"
  tab.click(role(:tab, "Order"))
  enter(tab, "Allowed overage, %", "1.5")
  tab.click(role(:tab, "Production"))
  expect tab.count(css(".boxes .extra")) == 0 and tab.texts(css(".count"))[0] == "269"
}

test "an order with no colors leads back to the first step" {
  tab = open_step("Production")
  pick(tab, "New order")
  tab.click("Enter the order")
  expect tab.is_visible("Paste order")
}

// Sizes 36 and 37 have an odd pair that fractions of two assortments could take, so the search has
// a thousand ways to rule out. It meets them in the planned cartons, or else in the extra ones.
test "a search for what can ship says so if it stops early" {
  (mixes, finished, ready) = each(
    ("2 0 1 0\n2 0 0 0\n0 2 0 1\n0 2 0 0", "2001 2001 1000 1000", "2,000"),
    ("2 0 0\n2 0 0\n0 2 0\n0 2 0", "6001 6001 0", "6,000"),
  )
  tab = open_tab("/")
  tab.click("Paste order")
  tab.type(css("textarea"), "36 37 38 39\nRed 4000 4000 1000 1000")
  tab.click("Use these numbers")
  for _ in 0..4 { tab.click("Add an assortment") }

  tab.paste("Assortment: A, size 36", mixes.replace(" ", "\t"))
  enter(tab, "Allowed overage, %", "100")
  tab.click(role(:tab, "Production"))
  expect tab.count(css(".alert.warning")) == 0
  tab.paste("Finished: Red, size 36", finished.replace(" ", "\t"))
  expect tab.has_text(css(".alert.warning"), "The search for these cartons stopped early.")
  expect tab.texts(css(".count"))[0] == ready
}

test "shipped cartons are shown apart from the ready and held ones" {
  tab = open_order(record_some(black_and_white(), [2, 0, 1]), step: "Production")
  expect tab.texts(css(".figures > div")) == [
    "Cartons shipped 3 36 pairs",
    "Cartons that can ship now 7 84 pairs",
    "Cartons held up 3 of 13 planned",
    "Pairs short 18 to fill every planned carton",
    "Leftover pairs 18 of 138 finished",
  ]
  expect tab.texts(css(".shelf p"))
    == ["Black 2 shipped, 3 of 6 more ready", "White 1 shipped, 4 of 4 more ready"]
  expect tab.count(css(".boxes .shipped")) == 3 and tab.count(css(".boxes .ready")) == 7
  expect tab.texts(css("[aria-label=\"Cartons that can't be filled yet\"] tr")) == [
    "Color Carton Waiting for size Planned Shipped Ready Held up",
    "Black Assortment A 37 8 2 3 3",
  ]
}

test "finished pairs still include the shipped ones, which are accounted for in each size" {
  tab = open_order(record_some(black_and_white(), [2, 0, 1]), step: "Production")
  expect tab.has_text(css("main"), "including the pairs that have shipped")
  expect tab.value("Finished: Black, size 37") == "30"
  expect tab.texts(css("[aria-label=Finished] small"))[..3] == ["of 24", "18 short", "of 24"]
  expect rows_of(tab, "Where each finished pair goes") == [
    "Black 24 30 24 78",
    "Shipped 6 12 6 24 2",
    "Packed 9 18 9 36 3",
    "Leftover 9 – 9 18",
    "White 12 24 24 60",
    "Shipped – – 12 12 1",
    "Packed 12 24 12 48 4",
    "Leftover – – – –",
  ]
}

test "recording all of the example leaves its shortage as it was" {
  tab = open_step("Production")
  shortage = tab.texts(css(".scarce li, .jobs li, .payoff"))
  shipped = open_order(record_all(example_order()), step: "Production")
  expect shipped.texts(css(".figures > div"))[0]
    == "Cartons shipped 271 3,252 pairs, with 2 extra cartons"
  expect shipped.texts(css(".count")) == ["271", "0", "42", "154", "435"]
  expect shipped.texts(css(".shelf p"))[1] == "White 78 shipped"
  expect shipped.texts(css(".scarce li, .jobs li, .payoff")) == shortage
}
