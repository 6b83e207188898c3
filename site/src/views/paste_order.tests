import test_tabs { BrowserTab, css, open_tab, role }
import ./steps { enter, rows_of }

with test_tabs

const revised = "Màu\t36\t37\t38\t39\t40\t41\nCoral\t10\t20\t30\t30\t20\t23\n"

test "an order is previewed with what it would remove, and then used" {
  tab = open_tab("/")
  tab.click("Paste order")
  expect tab.is_disabled("Use these numbers")
  tab.type(css("textarea"), revised)
  tab.click("Revise the order that's open")
  expect tab.texts(css("dialog tr"))
    == ["Color 36 37 38 39 40 41 Total", "Coral 10 20 30 30 20 23 133"]
  expect tab.texts(css("dialog .alert")) == [
    "These assortments need a size that's missing, and will be removed: B and C.",
    "3,212 finished pairs are in a color or a size that's missing, and will be removed.",
  ]
  tab.click("Use these numbers")
  expect tab.count(css("dialog")) == 0
  expect tab.texts(css(".count")) == ["133", "10", "1", "1"]
  tab.click("Undo")
  expect tab.texts(css(".count"))[0] == "3,824"
}

test "a first paste takes nothing from the example, and the next one asks" {
  tab = open_tab("/")
  tab.click("Paste order")
  tab.type(css("textarea"), revised)
  expect tab.count(css("dialog .alert")) == 0
  tab.click("Use these numbers")
  expect tab.texts(css(".count")) == ["133", "0", "7", "49"]
  tab.click("Paste order")
  expect not tab.is_checked("Revise the order that's open")
    and not tab.is_checked("Start a new order")
  tab.click("Cancel")
  tab.click(role(:tab, "Production"))
  expect tab.value("Finished: Coral, size 36") == ""
}

test "an order whose number was typed first takes nothing from the example" {
  tab = open_tab("/")
  enter(tab, "Order number", "PO 9")
  tab.click("Paste order")
  tab.type(css("textarea"), "36 37 38 39 40 41\nBlack 120 240 360 360 240 120")
  tab.click("Use these numbers")
  tab.click(role(:tab, "Packing list"))
  expect rows_of(tab, "Cartons").is_empty()
  tab.click("Whole order, as planned")
  expect rows_of(tab, "Cartons")[0] == "1 10 Black Single size 12 – – – – – 12 10 120"
}

type Tryout = overage | ordered | finished | mix | new_color | lost_color | new_size

fn try_out(tab: BrowserTab, tryout: Tryout) {
  match tryout {
    :overage => enter(tab, "Allowed overage, %", "5")
    :ordered => enter(tab, "Ordered: Black, size 36", "72")
    :mix => enter(tab, "Assortment: A, size 36", "2")
    :new_color => tab.click("Add a color")
    :lost_color => tab.click("Remove the color White")
    :finished => {
      tab.click(role(:tab, "Production"))
      enter(tab, "Finished: Black, size 36", "72")
      tab.click(role(:tab, "Order"))
    }
    :new_size => {
      tab.click("Sizes")
      enter(tab, css("dialog input"), "35 {tab.value(css("dialog input"))}")
    }
  }
}

test "however the example was tried out, a pasted order has only what was pasted" {
  set_time_limit(120s)
  tab = open_tab("/")
  if each(false, true) {
    for field in ["Order number", "Buyer", "Style"] { enter(tab, field, "X") }
  }

  try_out(tab, Tryout.all[each(0..Tryout.all.size)])
  tab.click("Paste order")
  tab.paste(css("textarea"), revised)
  tab.click("Use these numbers")
  expect tab.texts(css(".count")) == ["133", "0", "7", "49"]
  expect tab.value("Allowed overage, %") == "0"
  tab.click(role(:tab, "Production"))
  expect tab.texts(css(".figures > div"))[3] == "Leftover pairs 0 of 0 finished"
}

test "an example with no colors left isn't revised unless the planner asks" {
  tab = open_tab("/")
  for color in ["Black", "White", "Navy", "Coral"] { tab.click("Remove the color {color}") }

  tab.click("Paste order")
  expect tab.is_checked("Start a new order") and tab.is_visible("Revise the order that's open")
}
