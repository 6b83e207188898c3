// Whatever came before a paste, only the planner's own pick lets it touch an order that has colors.
import test_tabs { BrowserTab, css, open_tab, role }
import ../rules/book
import ../rules/example { example_order }
import ../rules/order { Assortment, Color, Heading, Order, Terms }
import ./steps { store_order, stored_book }

with test_tabs

const revise = "Revise the order that's open"

fn orders_with_colors() -> List<Order> {
  black = Color { name: "Black", ordered: [24, 48], finished: [20, 40] }
  real = Order {
    heading: Heading { number: "PO-1" },
    sizes: ["36", "37"],
    colors: [black],
    assortments: [Assortment { id: 1, name: "A", mix: [4, 8] }],
    terms: Terms { overage: 5 },
  }

  [
    real,
    Order { ..real, colors: [Color { ..black, name: "Sand" }] },
    Order { sizes: ["36", "37"], colors: [Color { ..black, ordered: [0, 0], finished: [0, 0] }] },
    example_order(),
  ]
}

type Before = nothing | canceled | escaped | revised | changed_mind | filled_by_another_tab

// Leaves the dialog open over the order.
fn open_dialog(order: Order, before: Before) -> BrowserTab {
  tab = open_tab("/")
  store_order(tab, if before is :filled_by_another_tab { book.blank_order() } else { order })
  tab.click("Paste order")
  if before is :filled_by_another_tab { store_order(tab, order) }
  if before is :nothing | :filled_by_another_tab { return tab }

  tab.type(css("textarea"), "36 37\nBlack 12 12")
  tab.click(revise)
  match before {
    :canceled => tab.click("Cancel")
    :escaped => tab.press("escape")
    :revised => tab.click("Use these numbers")
    else => tab.click("Start a new order")
  }

  if before is not :changed_mind { tab.click("Paste order") }
  tab
}

fn is_asking(tab: BrowserTab) -> Bool { tab.count(css("dialog")) == 1 }

test "unless revising is picked for it, a paste is a new order with only what was pasted" {
  set_time_limit(240s)
  orders = orders_with_colors()
  tab = open_dialog(orders[each(0..orders.size)], Before.all[each(0..Before.all.size)])
  earlier = stored_book(tab).orders
  tab.type(css("textarea"), "36 37\nBlack 36 72")

  // Every way to use it is tried before anything is picked.
  if tab.is_enabled("Use these numbers") { tab.click("Use these numbers") }
  if is_asking(tab) { tab.press_in(role(:radio, revise), "enter") }
  if is_asking(tab) { tab.fire_event(css("dialog form"), "submit") }
  if is_asking(tab) {
    expect stored_book(tab).orders == earlier
    tab.click("Start a new order")
    tab.click("Use these numbers")
  }

  pasted = Order {
    sizes: ["36", "37"],
    colors: [Color { name: "Black", ordered: [36, 72], finished: [0, 0] }],
  }

  orders_now = stored_book(tab).orders
  expect orders_now[0].order == pasted and orders_now[1..] == earlier
}
