import test_tabs { css, open_tab }
import ../views/steps { enter, pick }

with test_tabs

const black_36 = "Ordered: Black, size 36"

test "each order keeps its own numbers, and the open one stays open" {
  tab = open_tab("/")
  pick(tab, "New order")
  enter(tab, "Order number", "PO 9")
  tab.reload()
  expect tab.texts(css(".order-menu")) == ["PO 9"] and tab.texts(css(".count"))[0] == "0"
  pick(tab, "Example 4471 · Trail runner TR-20")
  expect tab.texts(css(".count"))[0] == "3,824"
}

test "deleting the only order leaves a blank one, and Undo brings it back" {
  tab = open_tab("/")
  pick(tab, "Delete this order")
  expect tab.texts(css(".order-menu")) == ["Untitled order"]
  tab.click("Undo")
  expect tab.value(black_36) == "60"
}
