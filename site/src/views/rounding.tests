// Rounding up to full cartons, as the planner sees it.
import test_tabs { BrowserTab, css, open_tab, role }
import ../rules/samples { record_all, ticked, uneven_order }
import ./steps { counts, enter, open_order, paste_grid, pick, rows_of, whole_order }

with test_tabs

const box = "Round up to full cartons"

const all_ten: List<Text> = [
  "1 8 Black Assortment A 3 6 3 12 8 96",
  "9 9 Black Single size 12 – – 12 1 12",
  "10 10 Black Single size – – 12 12 1 12",
  "Total 36 48 36 10 120",
]

test "ticking the box rounds up the plan, and says what that adds" {
  tab = open_order(uneven_order())
  expect counts(tab, "Order") == ["117", "8", "0", "21"] and not tab.is_visible("Added by rounding")
  tab.click(box)
  expect counts(tab, "Order") == ["117", "8", "2", "5", "8"]
  expect tab.texts(css(".figures > div"))[4] == "Added by rounding 8 pairs beyond the order"
  expect rows_of(tab, "Where each pair goes") == [
    "Black 34 53 30 117 10",
    "Added by rounding 2 – 6 8",
    "A 24 48 24 96 8",
    "Single size 12 – 12 24 2",
    "Remainder – 5 – 5",
  ]
  expect whole_order(tab) == all_ten
  expect rows_of(tab, "Summary")
    == ["Black Ordered 34 53 30 117", "On this list 36 48 36 120", "Over or short +2 −5 +6 +3"]
}

test "the box is undone, redone and saved with its own order" {
  tab = open_order(uneven_order())
  tab.click(box)
  tab.click("Undo")
  expect not tab.is_checked(box) and counts(tab, "Order") == ["117", "8", "0", "21"]
  tab.click("Redo")
  expect tab.is_checked(box)
  tab.reload()
  expect tab.is_checked(box) and counts(tab, "Order") == ["117", "8", "2", "5", "8"]
  pick(tab, each("New order", "Add the example order"))
  expect not tab.is_checked(box)
}

test "Production waits for the added pairs, and says to make them" {
  tab = open_order(ticked(uneven_order(finished: [34, 53, 30])))
  expect counts(tab, "Production") == ["8", "2", "8", "21"]
  expect tab.texts(css(".scarce li"))
    == ["Black, size 36 1 carton 2 pairs short", "Black, size 38 1 carton 6 pairs short"]
  enter(tab, "Pairs that the next run can make", "8")
  expect tab.texts(css(".jobs li")) == ["Black, size 36 2 pairs", "Black, size 38 6 pairs"]
  expect tab.is_visible("Making 8 pairs frees 2 of 2 held cartons.")
}

test "recording rounded-up cartons leaves the plan alone, and unticking leaves the shipments" {
  tab = open_order(ticked(uneven_order(finished: [36, 53, 36])))
  plan = tab.texts(css(".panels"))
  tab.click(role(:tab, "Packing list"))
  expect rows_of(tab, "Cartons") == all_ten
  tab.click("Record a shipment")
  tab.type(css("dialog tbody tr:nth-child(1) input"), "0")
  tab.type(css("dialog tbody tr:nth-child(3) input"), "0")
  tab.click("Record the shipment")
  first = tab.texts(css(".paper"))
  expect counts(tab, "Order") == ["117", "8", "2", "5", "8"] and tab.texts(css(".panels")) == plan
  tab.click(role(:tab, "Packing list"))
  expect rows_of(tab, "Cartons")[..2] == ["2 9 Black Assortment A 3 6 3 12 8 96", all_ten[2]]
  tab.click("Record a shipment")
  tab.click("Record the shipment")
  second = tab.texts(css(".paper"))
  expect rows_of(tab, "Summary")[3] == "Over or short +2 −5 +6 +3"
  expect counts(tab, "Production") == ["10", "0", "0", "0", "5"]
  expect counts(tab, "Order") == ["117", "8", "2", "5", "8"]
  tab.click(box)
  expect counts(tab, "Order") == ["117", "8", "2", "5"]
  expect rows_of(tab, "Where each pair goes")[3..]
    == ["Shipped beyond the order -2 – -6 -8", "Remainder – 5 – 5"]
  tab.click(role(:tab, "Packing list"))
  for at, paper in [first, second] {
    tab.click("Open shipment {at + 1}")
    expect tab.texts(css(".paper")) == paper
  }
}

test "the box can be ticked and unticked after a shipment" {
  tab = open_order(record_all(uneven_order(finished: [24, 48, 24])))
  tab.click(box)
  expect whole_order(tab)[1..] == all_ten[1..]
  expect counts(tab, "Production") == ["8", "0", "2", "24", "0"]
  tab.click(role(:tab, "Order"))
  tab.click(box)
  expect counts(tab, "Order") == ["117", "8", "0", "21"]
  expect counts(tab, "Production") == ["8", "0", "0", "0", "0"]
}

fn paste_and_pick(tab: BrowserTab, choice: Str) {
  paste_grid(tab, "Paste order", "36 37 38 / Black 36 53 30")
  tab.click(choice)
  tab.click("Use these numbers")
}

test "a revision keeps the box ticked, and a pasted new order doesn't" {
  tab = open_order(ticked(uneven_order()))
  paste_and_pick(tab, "Revise the order that's open")
  expect tab.is_checked(box) and counts(tab, "Order") == ["119", "8", "2", "5", "6"]
  paste_and_pick(tab, "Start a new order")
  expect not tab.is_checked(box)
}

// Five more sizes have a remainder of six or more, but an overage of 3% has no room for them.
test "the example gains a carton each of Navy 41 and Coral 38" {
  tab = open_tab("/")
  tab.click(box)
  expect counts(tab, "Order") == ["3,824", "303", "10", "72", "4"]
  expect rows_of(tab, "Where each pair goes").filter(row => row.starts_with("Added"))
    == ["Added by rounding – – – – – 2 – – – 2", "Added by rounding – – 2 – – – – – – 2"]
}

test "with no overage, nothing is added" {
  tab = open_order(ticked(uneven_order()))
  enter(tab, "Allowed overage, %", "0")
  expect counts(tab, "Order") == ["117", "8", "0", "21", "0"]
}

test "the box and what it adds are in Vietnamese, and fit a phone" {
  tab = open_tab("/")
  tab.click("Tiếng Việt")
  tab.resize(360, 740)
  tab.click("Làm tròn lên cho đủ thùng")
  expect tab.texts(css(".figures > div"))[4] == "Thêm do làm tròn 4 đôi vượt số đặt hàng"
  expect not tab.overflows_horizontally(css("html"))
}
