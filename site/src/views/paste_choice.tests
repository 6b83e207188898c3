// Whatever came before a paste, only the planner's own pick lets it touch an order that has colors.
import test_tabs { BrowserTab, css, open_tab, role }
import ../rules/book
import ../rules/example { example_order }
import ../rules/order { Assortment, Color, Heading, Order, Terms }
import ./steps {
  counts, enter, new_order, ordered_figure, paste_grid, pick, rows_of, store_order, stored_book,
}

with test_tabs

const revise = "Revise the order that's open"
const next_order = "Color, 36, 37, 38 / Black, 36, 72, 36"
const start_new = "Start a new order"

fn is_unpicked(tab: BrowserTab) -> Bool {
  not tab.is_checked(revise) and not tab.is_checked(start_new)
}

// Its 96 pairs are all finished, and fill 8 cartons of the mix 3-6-3.
fn finished_order() -> BrowserTab {
  tab = new_order("Color, 36, 37, 38 / Black, 24, 48, 24")
  enter(tab, "Order number", "PO-1")
  tab.click("Add an assortment")
  tab.paste("Assortment: A, size 36", "3\t6\t3")
  tab.click(role(:tab, "Production"))
  tab.paste("Finished: Black, size 36", "24\t48\t24")
  tab.click(role(:tab, "Order"))
  tab
}

test "the next buyer's order waits for a choice, and takes nothing from the last" {
  tab = finished_order()
  paste_grid(tab, "Paste order", next_order)
  expect is_unpicked(tab) and tab.is_disabled("Use these numbers")
  expect tab.texts(css("dialog .choice p")) == [
    "The order that's open is PO-1. Revising keeps its assortments, terms and finished pairs.",
    "Pick one of these before the numbers can be used.",
  ]
  expect tab.texts(css(".tally")) == ["Read as 144 pairs, 1 color and 3 sizes: 36, 37, 38"]
  expect rows_of(tab, "How it will read") == ["Black 36 72 36 144"]
  for field in [css("textarea"), role(:radio, revise), role(:radio, start_new)] {
    tab.press_in(field, "enter")
    expect is_unpicked(tab)
  }

  tab.click(start_new)
  expect not tab.is_visible("Pick one of these before the numbers can be used.")
  tab.click("Use these numbers")
  expect tab.texts(css(".count")) == ["144", "0", "12", "0"]
  expect tab.count("Assortment: A, size 36") == 0
  expect counts(tab, "Production") == ["0", "12", "144", "0"]
  pick(tab, "PO-1")
  expect counts(tab, "Order") == ["96", "8", "0", "0"]
  expect counts(tab, "Production") == ["8", "0", "0", "0"]
}

test "a revision keeps the mix and the finished pairs, and the next paste asks again" {
  tab = finished_order()
  paste_grid(tab, "Paste order", next_order)
  tab.click(revise)
  tab.click("Use these numbers")
  expect tab.value("Order number") == "PO-1"
  expect tab.texts(css(".count")) == ["144", "12", "0", "0"]
  expect counts(tab, "Production") == ["8", "4", "48", "0"]
  tab.click(role(:tab, "Order"))
  tab.click("Paste order")
  expect is_unpicked(tab)
}

test "what a revision would remove is only warned of once it's picked" {
  tab = finished_order()
  paste_grid(tab, "Paste order", "Color, 36, 37 / Black, 24, 48")
  expect tab.count(css("dialog .alert")) == 0
  tab.click(revise)
  expect tab.texts(css("dialog .alert")) == [
    "These assortments need a size that's missing, and will be removed: A.",
    "24 finished pairs are in a color or a size that's missing, and will be removed.",
  ]
  tab.click("Cancel")
  expect tab.texts(css(".count")) == ["96", "8", "0", "0"]
  expect counts(tab, "Production") == ["8", "0", "0", "0"]
}

test "a refusal shows before a choice is made" {
  tab = finished_order()
  paste_grid(tab, "Paste order", "Color, 36, 37 / Black, 24")
  expect is_unpicked(tab)
  expect tab.texts(role(:alert)) == ["The line “Black” doesn't have one number for each size."]
}

test "the example starts a new order unasked, and a blank order offers no choice" {
  grid = "Color, 36, 37, 38 / Black, 36, 37, 38"
  tab = open_tab("/")
  paste_grid(tab, "Paste order", grid)
  expect tab.is_checked(start_new)
  tab.click("Use these numbers")
  expect ordered_figure(tab) == "Pairs ordered 111 1 color, 3 sizes"
  pick(tab, "New order")
  enter(tab, "Order number", "PO-2")
  paste_grid(tab, "Paste order", grid)
  expect tab.count(role(:radio)) == 0
  tab.click("Use these numbers")
  expect ordered_figure(tab) == "Pairs ordered 111 1 color, 3 sizes"
  expect tab.value("Order number") == "PO-2"
}

fn orders_with_colors() -> List<Order> {
  black = Color { name: "Black", ordered: [24, 48], finished: [20, 40] }
  real = Order {
    heading: Heading { number: "PO-1" },
    sizes: ["36", "37"],
    colors: [black],
    assortments: [Assortment { id: 1, name: "A", mix: [4, 8] }],
    terms: Terms { overage: 5 },
  }

  [
    real,
    Order { ..real, colors: [Color { ..black, name: "Sand" }] },
    Order { sizes: ["36", "37"], colors: [Color { ..black, ordered: [0, 0], finished: [0, 0] }] },
    example_order(),
  ]
}

type Before = nothing | canceled | escaped | revised | changed_mind | filled_by_another_tab

// Leaves the dialog open over the order.
fn open_paste_dialog(order: Order, before: Before) -> BrowserTab {
  tab = open_tab("/")
  store_order(tab, if before is :filled_by_another_tab { book.blank_order() } else { order })
  tab.click("Paste order")
  if before is :filled_by_another_tab { store_order(tab, order) }
  if before is :nothing | :filled_by_another_tab { return tab }

  tab.type(css("textarea"), "36 37\nBlack 12 12")
  tab.click(revise)
  match before {
    :canceled => tab.click("Cancel")
    :escaped => tab.press("escape")
    :revised => tab.click("Use these numbers")
    else => tab.click("Start a new order")
  }

  if before is not :changed_mind { tab.click("Paste order") }
  tab
}

fn is_asking(tab: BrowserTab) -> Bool { tab.count(css("dialog")) == 1 }

test "unless revising is picked for it, a paste is a new order with only what was pasted" {
  set_time_limit(240s)
  orders = orders_with_colors()
  tab = open_paste_dialog(orders[each(0..orders.size)], Before.all[each(0..Before.all.size)])
  earlier = stored_book(tab).orders
  tab.type(css("textarea"), "36 37\nBlack 36 72")

  // Every way to use it is tried before anything is picked.
  if tab.is_enabled("Use these numbers") { tab.click("Use these numbers") }
  if is_asking(tab) { tab.press_in(role(:radio, revise), "enter") }
  if is_asking(tab) { tab.fire_event(css("dialog form"), "submit") }
  if is_asking(tab) {
    expect stored_book(tab).orders == earlier
    tab.click("Start a new order")
    tab.click("Use these numbers")
  }

  pasted = Order {
    sizes: ["36", "37"],
    colors: [Color { name: "Black", ordered: [36, 72], finished: [0, 0] }],
  }

  orders_now = stored_book(tab).orders
  expect orders_now[0].order == pasted and orders_now[1..] == earlier
}
