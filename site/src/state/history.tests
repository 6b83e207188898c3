import test_tabs { open_tab }
import ../views/steps { enter, pick }

with test_tabs

const black_36 = "Ordered: Black, size 36"

test "a change is saved, and can be undone and redone" {
  tab = open_tab("/")
  expect tab.is_disabled("Undo")
  enter(tab, black_36, "72")
  tab.click("Undo")
  expect tab.value(black_36) == "60" and tab.is_disabled("Undo")
  tab.click("Redo")
  tab.reload()
  expect tab.value(black_36) == "72"
}

test "a change that's refused, or changes nothing, isn't a step" {
  tab = open_tab("/")
  enter(tab, "Name of the color Black", "navy")
  enter(tab, black_36, "060")
  expect tab.is_disabled("Undo")
}

test "two tabs work on two orders, and neither undoes the other's work" {
  first = open_tab("/")
  second = open_tab("/")
  enter(first, black_36, "72")
  pick(second, "New order")
  enter(second, "Order number", "PO 9")
  expect first.value(black_36) == "72" and first.is_disabled("Undo")
  enter(first, black_36, "84")
  expect second.value("Order number") == "PO 9" and second.is_disabled("Undo")
}
