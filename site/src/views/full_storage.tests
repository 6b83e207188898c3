// What the planner sees once the browser has no room to save.
import test_tabs { BrowserTab, css, role, wait }
import ../rules/samples { black_order }
import ./steps { enter, open_order, record_first, records_in, rows_of }

with test_tabs

const refused = "The shipment couldn't be saved on this device, so it isn't recorded. Delete old orders to make room, and try again."

const warning = "Your latest changes couldn't be saved on this device, and will be lost when the page is closed or reloaded. Deleting old orders makes room."

const black_36 = "Finished: Black, size 36"

// All eight cartons are finished, and the first two have shipped.
fn after_one_shipment() -> BrowserTab {
  tab = open_order(black_order([24, 48, 24], overage: 25))
  record_first(tab, 2)
  tab
}

fn finish(tab: BrowserTab, pairs: Str) {
  tab.click(role(:tab, "Production"))
  enter(tab, black_36, pairs)
}

test "a shipment that can't be saved is refused, each time" {
  tab = after_one_shipment()
  tab.set_storage_full(true)
  for _ in 0..2 {
    record_first(tab, 2)
    expect records_in(tab).size == 1 and tab.is_visible(refused)
    wait(1m)
    expect not tab.is_visible(refused) and not tab.is_visible(warning)
  }

  tab.click("Ready to ship now")
  expect rows_of(tab, "Cartons")[0] == "3 8 Black Assortment A 3 6 3 12 6 72"
}

test "any other change is warned of on every step, until it's saved" {
  tab = after_one_shipment()
  tab.set_storage_full(true)
  finish(tab, "25")
  wait(1m)
  for step in ["Order", "Packing list", "Production"] {
    tab.click(role(:tab, step))
    expect tab.texts(css("[role=alert]")) == [warning]
  }

  tab.set_storage_full(false)
  finish(tab, "26")
  expect not tab.is_visible(warning)
  tab.reload()
  tab.click(role(:tab, "Production"))
  expect tab.value(black_36) == "26"
}
