import test_tabs { BrowserTab, css, open_tab, role }
import ../rules/samples { black_and_white, black_order }
import ./steps {
  enter, finish, open_order, open_step, pick, record_first, rows_of, shipments_in, take_back,
}

with test_tabs

fn record(tab: BrowserTab, reference: Str = "") {
  tab.click(role(:tab, "Packing list"))
  tab.click("Record a shipment")
  tab.type("Date", "2027-01-15")
  tab.type("Reference, if any", reference)
  tab.click("Record the shipment")
}

// All that was ready has shipped, and then the rest of Black 37 has been finished.
fn with_three_cartons_to_go() -> BrowserTab {
  tab = open_order(black_and_white())
  record(tab, reference: "TCLU 123")
  expect tab.is_disabled("Record a shipment")
  finish(tab, "48", from: "Black, size 37")
  tab.click(role(:tab, "Packing list"))
  tab
}

const last_three = "11 13 Black Assortment A 3 6 3 12 3 36"

test "the list carries on from a shipment, before and after a reload" {
  tab = with_three_cartons_to_go()
  if each(false, true) {
    tab.reload()
    tab.click(role(:tab, "Packing list"))
  }

  expect shipments_in(tab) == ["Shipment 1 Jan 15, 2027 · TCLU 123 · Cartons 1 to 10 · 120 pairs"]
  expect rows_of(tab, "Cartons") == [last_three, "Total 9 18 9 3 36"]
  expect rows_of(tab, "Summary") == [
    "Black Ordered 24 48 24 96",
    "Shipped earlier 15 30 15 60",
    "On this list 9 18 9 36",
    "Over or short – – – –",
    "White Ordered 12 24 24 60",
    "Shipped earlier 12 24 24 60",
    "On this list – – – –",
    "Over or short – – – –",
  ]
  expect tab.texts(css("[aria-label=Summary] tr:has(.role-opens) td:first-child"))
    == ["Black", "White"]
  tab.click("Whole order, as planned")
  expect rows_of(tab, "Cartons") == [
    "1 5 Black Assortment A 3 6 3 12 5 60 1",
    "6 9 White Assortment A 3 6 3 12 4 48 1",
    "10 10 White Single size – – 12 12 1 12 1",
    last_three,
    "Total 36 72 48 13 156",
  ]
}

test "a shipment's list is opened, downloaded and copied as it was recorded" {
  tab = open_order(black_and_white())
  record(tab, reference: "TCLU 123")
  expect tab.texts(css(".facts div")) == [
    "Shipment 1",
    "Date 15 January 2027",
    "Reference TCLU 123",
    "Order PO-1",
    "Carton numbers 1 to 10",
  ]
  paper = tab.texts(css(".paper"))
  tab.click("Download CSV")
  tab.click(role(:tab, "Order"))
  enter(tab, "Name of the color Black", "Jet")
  tab.paste("Assortment: A, size 36", "4\t4\t4")
  enter(tab, "Buyer", "Southwind")
  enter(tab, "Order number", "PO-2")
  tab.click("Sizes")
  enter(tab, css("dialog input"), "36 37 38 39")
  tab.click(role(:tab, "Packing list"))
  expect tab.is_visible("No more cartons can ship now.")
  tab.click("Open shipment 1")
  expect tab.texts(css(".paper")) == paper and tab.is_enabled("Print")
  tab.click("Download CSV")
  expect tab.downloads()[1].text() == tab.downloads()[0].text()
  expect tab.downloads()[1].name == "Packing list PO-1 shipment 1.csv"
  tab.click("Copy for Excel")
  expect (tab.copied() else "").contains("1\t5\tBlack\tAssortment A\t3\t6\t3\t12\t5\t60")
  tab.click("Whole order, as planned")
  expect rows_of(tab, "Cartons")[..4] == [
    "1 5 Jet Assortment A 3 6 3 – 12 5 60 1",
    "6 9 White Assortment A 3 6 3 – 12 4 48 1",
    "10 10 White Single size – – 12 – 12 1 12 1",
    "11 12 Jet Assortment A 4 4 4 – 12 2 24",
  ]
}

test "over or short counts the earlier shipments' extra cartons" {
  tab = open_order(black_order([36, 24, 24], overage: 50))
  record(tab)
  finish(tab, "48", from: "Black, size 37")
  tab.click(role(:tab, "Packing list"))
  expect rows_of(tab, "Cartons")[0] == "6 9 Black Assortment A 3 6 3 12 4 48"
  expect rows_of(tab, "Summary")[3] == "Over or short +12 – – +12"
  record(tab)
  expect rows_of(tab, "Summary")[3] == "Over or short +12 – – +12"
}

test "only the latest shipment can be taken back, which frees its pairs and numbers" {
  tab = with_three_cartons_to_go()
  record(tab)
  expect tab.count("Take back shipment 1") == 0
  tab.click("Take back shipment 2")
  expect tab.has_text(css("dialog"), "frees the carton numbers 11 to 13 and 36 pairs")
  tab.click("Cancel")
  expect shipments_in(tab).size == 2
  take_back(tab, 2)
  expect rows_of(tab, "Cartons")[0] == last_three and tab.is_enabled("Record a shipment")
  tab.click("Undo")
  expect shipments_in(tab)[1] == "Shipment 2 Jan 15, 2027 · Cartons 11 to 13 · 36 pairs"
  take_back(tab, 2)
  take_back(tab, 1)
  expect rows_of(tab, "Cartons")[..3] == [
    "1 8 Black Assortment A 3 6 3 12 8 96",
    "9 12 White Assortment A 3 6 3 12 4 48",
    "13 13 White Single size – – 12 12 1 12",
  ]
  tab.click(role(:tab, "Order"))
  enter(tab, "First carton number", "101")
  expect tab.value("First carton number") == "101"
}

test "Undo covers recording, and a new order has no shipments" {
  tab = open_step("Packing list")
  record(tab)
  tab.click("Undo")
  expect shipments_in(tab).is_empty() and tab.is_disabled("Undo")
  tab.click("Redo")
  expect shipments_in(tab) == ["Shipment 1 Jan 15, 2027 · Cartons 1 to 271 · 3,252 pairs"]
  finish(tab, "175", from: "Black, size 39")
  tab.click(role(:tab, "Packing list"))
  expect rows_of(tab, "Cartons")[0] == "272 272 Black Assortment A 1 2 3 3 2 1 – – – 12 1 12"
  expect rows_of(tab, "Cartons").size == 2
  pick(tab, "Add the example order")
  expect shipments_in(tab).is_empty()
}

test "a confirmation doesn't take back a shipment that another tab has since recorded" {
  first = with_three_cartons_to_go()
  first.click("Take back shipment 1")
  record(open_tab("/"))
  first.click(css("dialog button", text: "Take back"))
  expect shipments_in(first).size == 2 and first.has_text(css(".toast"), "wasn't saved")
}

test "a printed list has its shipment's details, and none of the others'" {
  tab = open_order(black_and_white())
  record(tab, reference: "TCLU 123")
  expect tab.is_visible("Shipments")
  tab.set_printing(true)
  expect tab.is_visible("15 January 2027") and not tab.is_visible("Shipments")
}

test "the controls are in Vietnamese and fit a phone, and the list stays in English" {
  tab = open_step("Packing list")
  tab.click("Tiếng Việt")
  tab.resize(390, 800)
  tab.click(role(:tab, "Phiếu đóng gói"))
  tab.click("Ghi nhận đợt xuất")
  tab.type("Ngày", "2027-01-15")
  tab.type("Số tham chiếu, nếu có", "TCLU1234567/MSKU7654321/".repeat(3))
  expect tab.texts(css(".tally")) == ["Đợt này có 271 thùng và 3.252 đôi."]
  expect tab.bounding_boxes(css("dialog :is(input, button)")).all(box => box.x + box.width <= 390)
  tab.click("Lưu đợt xuất")
  expect tab.bounding_boxes(css(".records button")).map(box => box.x + box.width <= 390)
    == [true, true, true]
  expect not tab.overflows_horizontally(css("html")) and tab.is_visible("15 January 2027")
  tab.click("Thu hồi đợt xuất 1")
  expect tab.texts(css("dialog button")) == ["Hủy", "Thu hồi"]
}

test "carton numbers run on past the largest first number" {
  tab = open_order(black_order([24, 48, 24], overage: 25))
  enter(tab, "First carton number", "999,999")
  record_first(tab, 3)
  expect shipments_in(tab)[0].contains("Cartons 999999 to 1000001 ")
  tab.click("Ready to ship now")
  expect rows_of(tab, "Cartons")[0] == "1000002 1000006 Black Assortment A 3 6 3 12 5 60"
}
