import test_tabs { BrowserTab, css, open_blank_tab, open_tab, role }
import time
import ../rules/samples { black_and_white, black_order }
import ./steps { enter, miss_a_save, open_order, rows_of, shipments_in }

with test_tabs

const fields: List<Text> = [
  "Cartons to ship: Black, Assortment A",
  "Cartons to ship: White, Assortment A",
  "Cartons to ship: White, Size 38 only",
]

fn open_record_dialog() -> BrowserTab {
  tab = open_order(black_and_white(), step: "Packing list")
  tab.click("Record a shipment")
  tab
}

// Enter moves on to the next line, and mustn't record the shipment.
fn lower(tab: BrowserTab, counts: Str) {
  for at, count in counts.split_text(" ") { enter(tab, fields[at], count) }
}

test "all that's ready is offered, and the totals follow the counts" {
  tab = open_record_dialog()
  expect rows_of(tab, "Cartons to ship")
    == ["Black, Assortment A 5", "White, Assortment A 4", "White, Size 38 only 1"]
  expect fields.map(field => tab.value(field)) == ["5", "4", "1"]
  expect tab.texts(css(".tally")) == ["This shipment has 10 cartons and 120 pairs."]
  lower(tab, "2 0 1")
  expect tab.texts(css(".tally")) == ["This shipment has 3 cartons and 36 pairs."]
  tab.click("Record the shipment")
  expect rows_of(tab, "Cartons") == [
    "1 2 Black Assortment A 3 6 3 12 2 24",
    "3 3 White Single size – – 12 12 1 12",
    "Total 6 12 18 3 36",
  ]
  tab.click("Ready to ship now")
  expect rows_of(tab, "Cartons")[..2]
    == ["4 6 Black Assortment A 3 6 3 12 3 36", "7 10 White Assortment A 3 6 3 12 4 48"]
}

test "too many cartons, or none, can't be recorded" {
  (counts, reason) = each(
    ("6 4 1", "Black, Assortment A can have from 0 to 5 cartons."),
    ("5 4 -1", "White, Size 38 only can have from 0 to 1 carton."),
    ("5 1.5 1", "White, Assortment A can have from 0 to 4 cartons."),
    ("0 0 0", "A shipment needs at least one carton."),
  )
  tab = open_record_dialog()
  lower(tab, counts)
  expect tab.texts(role(:alert)) == [reason] and tab.is_disabled("Record the shipment")
  tab.press_in("Reference, if any", "enter")
  tab.click("Cancel")
  expect tab.is_disabled("Undo")
}

test "the date is the planner's own today, and can't be left out" {
  tab = open_blank_tab()
  (place, hours) = each(("Pacific/Kiritimati", 14), ("Pacific/Pago_Pago", -11))
  tab.set_time_zone(place)
  tab.visit("/")
  tab.click(role(:tab, "Packing list"))
  tab.click("Record a shipment")
  expect tab.value("Date") == "{time.date(Clock.now() + 1h * hours)}"
  tab.type("Date", "")
  expect tab.texts(role(:alert)) == ["A shipment needs a date."]
  expect tab.is_disabled("Record the shipment")
}

test "an extra line is offered apart from the planned one" {
  tab = open_order(black_order([27, 54, 27], overage: 25), step: "Packing list")
  tab.click("Record a shipment")
  tab.type("Cartons to ship: Black, Assortment A", "")
  expect tab.value("Cartons to ship: Black, Assortment A, extra") == "1"
  tab.click("Record the shipment")
  expect rows_of(tab, "Cartons")[0] == "1 1 Black Assortment A, extra 3 6 3 12 1 12"
}

test "two tabs can't both record the same cartons" {
  first = open_record_dialog()
  second = open_tab("/")
  second.click(role(:tab, "Packing list"))
  second.click("Record a shipment")
  lower(second, "2 0 1")
  second.click("Record the shipment")
  expect first.count(css("dialog")) == 0 and first.has_text(css(".toast"), "nothing was recorded")
  expect shipments_in(first).size == 1 and second.count(css(".toast")) == 0
}

test "nor can a tab that missed the other's save" {
  tab = open_record_dialog()
  miss_a_save(tab, was: "[24,30,24]", now: "[24,6,24]")
  tab.click("Record the shipment")
  expect tab.has_text(css(".toast"), "that wasn't saved") and shipments_in(tab).is_empty()
}
