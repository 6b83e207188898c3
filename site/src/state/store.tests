import test_tabs { css, open_tab, role }
import ../rules/samples { black_and_white, record_all }
import ../views/steps { enter, miss_a_save, open_order, pick, storage_key, store_text, stored_text }

with test_tabs

const black_36 = "Ordered: Black, size 36"

// A test can't kill its browser, so this only looks at where the orders are.
test "orders are kept in the storage that outlasts a crash" {
  tab = open_tab("/")
  enter(tab, "Buyer", "Southwind")
  expect stored_text(tab).contains("Southwind")
}

test "a new tab stays on its order when another tab starts one" {
  first = open_tab("/")
  pick(first, "Delete this order")
  enter(first, "Order number", "PO 1")
  second = open_tab("/")
  pick(first, "New order")
  expect second.value("Order number") == "PO 1"
}

// Each of these leaves the tab showing an order that it didn't choose from the menu.
test "however a tab came by its order, it keeps it while others come and go" {
  set_time_limit(120s)
  first = open_tab("/")
  second = open_tab("/")
  match each(0..4) {
    0 => pick(first, "Delete this order")
    1 => pick(second, "Delete this order")
    2 => {
      pick(first, "New order")
      pick(second, "Untitled order")
      first.click("Undo")
    }
    else => {
      pick(second, "New order")
      pick(first, "Untitled order")
      pick(first, "Delete this order")
    }
  }

  enter(second, "Order number", "Mine")
  for item in ["New order", "Add the example order", "Delete this order"] {
    pick(first, item)
    expect second.value("Order number") == "Mine"
  }

  second.reload()
  expect second.value("Order number") == "Mine"
}

test "an edit doesn't erase a save that the tab had missed" {
  tab = open_tab("/")
  enter(tab, black_36, "72")
  miss_a_save(tab)
  enter(tab, black_36, "84")
  expect tab.value("Buyer") == "Southwind Outdoor" and tab.value(black_36) == "72"
  expect tab.has_text(css(".toast"), "that wasn't saved") and tab.is_disabled("Undo")
  enter(tab, black_36, "84")
  expect tab.value("Buyer") == "Southwind Outdoor" and tab.value(black_36) == "84"
}

test "a tick that isn't saved doesn't stay in its box" {
  tab = open_tab("/")
  enter(tab, black_36, "72")
  miss_a_save(tab)
  tab.click("Round up to full cartons")
  expect not tab.is_checked("Round up to full cartons") and tab.count(css(".count")) == 4
}

test "nothing that saves erases a save that the tab had missed" {
  set_time_limit(120s)
  tab = open_tab("/")
  for pairs in ["72", "84"] { enter(tab, black_36, pairs) }

  tab.click("Undo")
  miss_a_save(tab)
  match each(0..6) {
    0 => tab.click("Undo")
    1 => tab.click("Redo")
    2 => tab.click("Remove the color Navy")
    3 => {
      tab.click("Sizes")
      enter(tab, css("dialog input"), "36")
    }
    4 => pick(tab, "New order")
    else => pick(tab, "Delete this order")
  }

  if tab.is_enabled("Undo") { tab.click("Undo") }
  expect stored_text(tab).contains("Southwind")
}

test "saved text that breaks an order's rules isn't used, or thrown away" {
  tab = open_tab("/")
  damaged = `{"next_id":2,"orders":[{"id":1,"order":{"sizes":["36"],"colors":[{"name":"Red","ordered":[],"finished":[]}]}}]}`
  store_text(tab, damaged)
  tab.reload()
  expect tab.has_text(role(:alert), "couldn't be read")
  enter(tab, black_36, "72")
  expect tab.stored(:unsent, "{storage_key}.unread") == damaged
}

test "nor is an order that has fewer pairs finished than shipped" {
  var damaged = record_all(black_and_white())
  damaged.colors[0].finished[1] = 29
  expect open_order(damaged).has_text(role(:alert), "couldn't be read")
}

test "an earlier version's orders are taken over, and left where they were" {
  tab = open_tab("/")
  text =
    `{"next_id":9,"orders":[{"id":8,"order":{"heading":{"number":"PO 8"}}},{"id":7,"order":{}}]}`
  tab.store(:local, storage_key, text)
  tab.reload()
  enter(tab, "Buyer", "Hà")
  tab.reload()
  expect tab.value("Order number") == "PO 8" and tab.value("Buyer") == "Hà"
  pick(tab, "Untitled order")
  expect tab.stored(:local, storage_key) == text
}

test "an earlier version's text that can't be read isn't used, or thrown away" {
  tab = open_tab("/")
  tab.store(:local, storage_key, "damaged")
  tab.reload()
  expect tab.has_text(role(:alert), "couldn't be read")
  enter(tab, black_36, "72")
  expect tab.count(role(:alert)) == 0 and tab.stored(:local, storage_key) == "damaged"
}

test "an order that was saved with only its colors' bars is still read, and still limited" {
  tab = open_tab("/")
  colors = `[{"name":"Red","ordered":[12],"finished":[0]},{"name":"Sand","ordered":[12],"finished":[0],"barred":[1]}]`
  earlier = `{"sizes":["36"],"assortments":[{"id":1,"name":"A","mix":[4]}],"colors":` + colors + "}"
  tab.store(:local, storage_key, `{"next_id":2,"orders":[{"id":1,"order":` + earlier + "}]}")
  tab.reload()
  tab.click("Remove the color Sand")
  tab.click("Add a color")
  expect tab.texts("Colors for A") == ["1 of 2"]
}
