// Whatever came before a paste, only the planner's own pick lets it touch an order that has colors.
import json
import test_tabs { BrowserTab, css, open_tab, role }
import ../rules/book { Book, Filed }
import ../rules/example { example_order }
import ../rules/order { Assortment, Color, Heading, Order, Terms }

with test_tabs

const key = "size-run.orders"
const revise = "Revise the order that's open"

fn file_alone(tab: BrowserTab, order: Order) {
  tab.store(:unsent, key, json.encode(Book { orders: [Filed { id: 1, order }], next_id: 2 }))
}

fn saved_orders(tab: BrowserTab) -> List<Order> {
  text = tab.stored(:unsent, key) else panic("nothing has been saved")
  json.decode<Book>(text).orders.map(filed => filed.order)
}

fn orders_with_colors() -> List<Order> {
  black = Color { name: "Black", ordered: [24, 48], finished: [20, 40] }
  real = Order {
    heading: Heading { number: "PO-1" },
    sizes: ["36", "37"],
    colors: [black],
    assortments: [Assortment { id: 1, name: "A", mix: [4, 8] }],
    terms: Terms { overage: 5 },
  }

  [
    real,
    Order { ..real, colors: [Color { ..black, name: "Sand" }] },
    Order { sizes: ["36", "37"], colors: [Color { ..black, ordered: [0, 0], finished: [0, 0] }] },
    example_order(),
  ]
}

type Before = nothing | canceled | escaped | revised | changed_mind | filled_by_another_tab

// Leaves the dialog open over the order.
fn open_dialog(order: Order, before: Before) -> BrowserTab {
  tab = open_tab("/")
  file_alone(tab, if before is :filled_by_another_tab { book.blank_order() } else { order })
  tab.click("Paste order")
  if before is :filled_by_another_tab { file_alone(tab, order) }
  if before is :nothing | :filled_by_another_tab { return tab }

  tab.type(css("textarea"), "36 37\nBlack 12 12")
  tab.click(revise)
  match before {
    :canceled => tab.click("Cancel")
    :escaped => tab.press("escape")
    :revised => tab.click("Use these numbers")
    else => tab.click("Start a new order")
  }

  if before is not :changed_mind { tab.click("Paste order") }
  tab
}

fn is_asking(tab: BrowserTab) -> Bool { tab.count(css("dialog")) == 1 }

test "unless revising is picked for it, a paste is a new order with only what was pasted" {
  set_time_limit(240s)
  orders = orders_with_colors()
  tab = open_dialog(orders[each(0..orders.size)], Before.all[each(0..Before.all.size)])
  earlier = saved_orders(tab)
  tab.type(css("textarea"), "36 37\nBlack 36 72")

  // Every way to use it is tried before anything is picked.
  if tab.is_enabled("Use these numbers") { tab.click("Use these numbers") }
  if is_asking(tab) { tab.press_in(role(:radio, revise), "enter") }
  if is_asking(tab) { tab.fire_event(css("dialog form"), "submit") }
  if is_asking(tab) {
    expect saved_orders(tab) == earlier
    tab.click("Start a new order")
    tab.click("Use these numbers")
  }

  pasted = Order {
    sizes: ["36", "37"],
    colors: [Color { name: "Black", ordered: [36, 72], finished: [0, 0] }],
  }

  expect saved_orders(tab) == [pasted] + earlier
}
