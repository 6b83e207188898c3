// What the planner sees once the browser has no room to save.
import json
import test_tabs { BrowserTab, css, open_tab, role, wait }
import ../rules/book { first_book }
import ../rules/samples { black_order }
import ../views/steps {
  enter, open_order, pick, record_first, rows_of, shipments_in, store_text, stored_book,
  stored_text, take_back,
}

with test_tabs

const refused = "The shipment couldn't be saved on this device, so it isn't recorded. Delete old orders to make room, and try again."

const warning = "Your latest changes couldn't be saved on this device, and will be lost when the page is closed or reloaded. Deleting old orders makes room."

const black_36 = "Finished: Black, size 36"

// All eight cartons are finished, and the first two have shipped.
fn with_two_cartons_shipped() -> BrowserTab {
  tab = open_order(black_order([24, 48, 24], overage: 25))
  record_first(tab, 2)
  tab
}

fn enter_finished(tab: BrowserTab, pairs: Str) {
  tab.click(role(:tab, "Production"))
  enter(tab, black_36, pairs)
}

test "while the storage is full, edits go on, and are saved once there's room" {
  (tab, field) = (open_tab("/"), "Ordered: Black, size 36")
  enter(tab, field, "1")
  tab.set_storage_full(true)
  enter(tab, field, "2")
  enter(tab, "Buyer", "Hà")
  expect tab.has_text(css("body"), "couldn't be saved")
  tab.set_storage_full(false)
  enter(tab, "Style", "S1")
  tab.reload()
  expect [field, "Buyer", "Style"].map(label => tab.value(label)) == ["2", "Hà", "S1"]
}

test "a shipment that can't be saved is refused, each time" {
  tab = with_two_cartons_shipped()
  tab.set_storage_full(true)
  for _ in 0..2 {
    record_first(tab, 2)
    expect shipments_in(tab).size == 1 and tab.is_visible(refused)
    wait(1m)
    expect not tab.is_visible(refused) and not tab.is_visible(warning)
  }

  tab.click("Ready to ship now")
  expect rows_of(tab, "Cartons")[0] == "3 8 Black Assortment A 3 6 3 12 6 72"
}

test "any other change is warned of on every step, until it's saved" {
  tab = with_two_cartons_shipped()
  tab.set_storage_full(true)
  enter_finished(tab, "25")
  wait(1m)
  for step in ["Order", "Packing list", "Production"] {
    tab.click(role(:tab, step))
    expect tab.texts(css("[role=alert]")) == [warning]
  }

  tab.set_storage_full(false)
  enter_finished(tab, "26")
  expect not tab.is_visible(warning)
  tab.reload()
  tab.click(role(:tab, "Production"))
  expect tab.value(black_36) == "26"
}

type Step = room | fill | renumber | record | take_back | delete | undo | redo | save_elsewhere

// `serial` makes each order number, and each shipment's cartons, differ from the last.
fn take_step(tab: BrowserTab, step: Step, serial: Int) {
  shipments = shipments_in(tab).size
  match step {
    :room => tab.set_storage_full(false)
    :fill => tab.set_storage_full(true)
    :renumber => {
      tab.click(role(:tab, "Order"))
      enter(tab, "Order number", "PO-{serial + 2}")
      tab.click(role(:tab, "Packing list"))
    }
    :record if tab.count("Record a shipment") > 0 => record_first(tab, serial + 1)
    :take_back if shipments > 0 => take_back(tab, shipments)
    :delete => pick(tab, "Delete this order")
    :undo if tab.is_enabled("Undo") => tab.click("Undo")
    :redo if tab.is_enabled("Redo") => tab.click("Redo")
    :save_elsewhere => store_text(tab, stored_text(tab).replace("PO-", "PO-0"))
    else => {}
  }
}

fn expect_nothing_lost_unannounced(tab: BrowserTab) {
  (shown, stored) = (shipments_in(tab), stored_book(tab).orders[0].order)
  expect shown.size <= stored.shipments.size
  for at, text in shown {
    expect text.contains("Cartons {stored.shipments[at].first} to {stored.shipments[at].last()} ")
  }

  title = if stored.heading.number.is_empty() { "Untitled order" } else { stored.heading.number }
  is_all_saved = shown.size == stored.shipments.size and tab.texts(css(".order-menu")) == [title]
  expect is_all_saved or tab.is_visible(warning)
}

fn expect_run_loses_nothing(steps: [Step]) {
  var order = black_order([150, 300, 150])
  order.colors[0].ordered = order.colors[0].finished
  tab = open_order(order)
  record_first(tab, 10)
  for serial, step in steps + [:room, :renumber, :renumber] {
    take_step(tab, step, serial)
    expect_nothing_lost_unannounced(tab)
  }

  expect not tab.is_visible(warning)
}

test "whatever is done as storage fills, each listed shipment is saved, and all else is saved or warned of" (
  steps: [Step; 8],
) {
  set_time_limit(240s)
  expect_run_loses_nothing([:fill] + steps)
}

test "that holds for each way to bring a shipment back, and beside another tab" {
  set_time_limit(120s)
  steps: List<Step> = each(
    [:undo, :fill, :redo],
    [:take_back, :fill, :undo],
    [:delete, :fill, :undo],
    [:fill, :take_back, :record],
    [:fill, :renumber, :save_elsewhere, :room, :record],
  )
  expect_run_loses_nothing(steps)
}

test "a refused Redo can be tried again once there's room" {
  tab = with_two_cartons_shipped()
  tab.click("Undo")
  tab.set_storage_full(true)
  tab.click("Redo")
  expect tab.is_visible(refused) and shipments_in(tab).is_empty() and tab.is_disabled("Undo")
  tab.set_storage_full(false)
  tab.click("Redo")
  expect shipments_in(tab).size == 1
}

test "a refused shipment leaves earlier changes as they were, and undoing those ends the warning" {
  tab = with_two_cartons_shipped()
  tab.set_storage_full(true)
  enter_finished(tab, "25")
  record_first(tab, 2)
  tab.click(role(:tab, "Production"))
  expect tab.value(black_36) == "25" and tab.is_visible(refused) and tab.is_visible(warning)
  tab.click("Undo")
  expect tab.value(black_36) == "24" and not tab.is_visible(warning)
}

// There's no room to write these back in today's form either.
test "a refused shipment brings no warning if nothing, or an earlier version's text, was saved" {
  tab = open_tab("/")
  if each(false, true) { store_text(tab, " {json.encode(first_book())}") }

  tab.set_storage_full(true)
  record_first(tab, 2)
  expect shipments_in(tab).is_empty() and tab.is_visible(refused) and not tab.is_visible(warning)
}

test "a tab that has unsaved changes catches up with another's save, and says so" {
  tab = with_two_cartons_shipped()
  tab.set_storage_full(true)
  enter_finished(tab, "25")
  tab.set_storage_full(false)
  record_first(open_tab("/"), 3)
  expect tab.is_visible(warning)
  enter_finished(tab, "26")
  expect tab.has_text(css(".toast"), "Another tab") and tab.value(black_36) == "24"
  tab.click(role(:tab, "Packing list"))
  expect shipments_in(tab).size == 2 and not tab.is_visible(warning)
}

test "the warning stays in sight on a phone, beside a refusal in Vietnamese, and isn't printed" {
  tab = open_tab("/")
  tab.click("Tiếng Việt")
  tab.resize(360, 740)
  tab.set_storage_full(true)
  enter(tab, css("#ordered-0-0"), "61")
  tab.click(role(:tab, "Phiếu đóng gói"))
  tab.click("Ghi nhận đợt xuất")
  tab.click("Lưu đợt xuất")
  expect tab.has_text(css(".toast"), "Không lưu được đợt xuất")
  expect tab.has_text(css(".unsaved"), "Không lưu được các thay đổi")
  box = tab.bounding_box(css(".unsaved"))
  expect box.y >= 0 and box.y + box.height <= 740
  expect not box.overlaps(tab.bounding_box(css(".toast")))
  tab.set_printing(true)
  expect not tab.is_visible(css(".unsaved"))
}
