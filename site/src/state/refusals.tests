import test_tabs { BrowserTab, css, role }
import ../rules/samples { black_and_white, black_order, record_all }
import ../views/steps { enter, open_order, rows_of }

with test_tabs

const too_few = "Black, size 37 has 30 pairs shipped, so it can't have fewer finished. Finished pairs include the shipped ones."

const beyond =
  "Black, size 36 has 15 pairs shipped, which would be beyond the ordered pairs and their overage."

const white_shipped = "White can't be removed, since 60 pairs of it have shipped."

fn expect_refused(tab: BrowserTab, reason: Str) {
  expect tab.is_visible(reason) and tab.is_disabled("Undo")
}

test "too few finished pairs are refused, typed or pasted into the grid" {
  tab = open_order(record_all(black_and_white()), step: "Production")
  if each(true, false) {
    enter(tab, "Finished: Black, size 37", "29")
  } else {
    tab.paste("Finished: Black, size 36", "99\t29")
  }

  expect ["36", "37"].map(size => tab.value("Finished: Black, size {size}")) == ["24", "30"]
  tab.click(role(:tab, "Order"))
  expect_refused(tab, too_few)
}

test "a change to the order that its shipments rule out is refused, and its field goes back" {
  tab = open_order(record_all(black_and_white()))
  enter(tab, "Ordered: Black, size 36", "14")
  expect_refused(tab, beyond)
  tab.click("Remove the color White")
  expect_refused(tab, white_shipped)
  enter(tab, "First carton number", "101")
  expect_refused(
    tab,
    "The first carton number can't be changed, since cartons have already shipped.",
  )
  expect ["Ordered: Black, size 36", "Ordered: White, size 36", "First carton number"].map(
    field => tab.value(field)
  ) == ["24", "12", "1"]
  enter(tab, "Ordered: Black, size 36", "15")
  expect tab.texts(css(".figures > div"))[3] == "Remainder 15 pairs that fill no carton"
}

test "an overage that's less than has shipped is refused" {
  tab = open_order(record_all(black_order([60, 120, 60], overage: 25)))
  enter(tab, "Allowed overage, %", "20")
  expect_refused(tab, beyond.replace("15", "30"))
  expect tab.value("Allowed overage, %") == "25"
}

test "a revision shows its refusal before it can be used, and can still start a new order" {
  (grid, reason) = each(
    ("36 37 38\nBlack 24 48 24", white_shipped),
    ("36 37 38\nBlack 14 48 24\nWhite 12 24 24", beyond),
  )
  tab = open_order(record_all(black_and_white()))
  tab.click("Paste order")
  tab.type(css("textarea"), grid)
  tab.click("Revise the order that's open")
  expect tab.texts(role(:alert)) == [reason] and tab.is_disabled("Use these numbers")
  tab.click("Start a new order")
  tab.click("Use these numbers")
  enter(tab, "First carton number", "101")
  expect tab.value("First carton number") == "101"
}

test "so do new sizes, and pasted finished pairs" {
  tab = open_order(record_all(black_and_white()))
  tab.click("Sizes")
  tab.type(css("dialog input"), "36 37")
  expect tab.texts(role(:alert))
    == ["Size 38 can't be removed, since 39 pairs of it have shipped (Black: 15, White: 24)."]
  expect tab.is_disabled("Use these sizes")
  tab.click("Cancel")
  tab.click(role(:tab, "Production"))
  tab.click("Paste finished pairs")
  tab.type(css("textarea"), "37\nBlack 29")
  expect tab.texts(role(:alert)) == [too_few] and tab.is_disabled("Use these numbers")
  tab.click("Add these to the pairs already entered")
  expect tab.is_enabled("Use these numbers")
}
