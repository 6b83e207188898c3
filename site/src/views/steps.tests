// Steps that the page tests share.
import json
import test_tabs { BrowserTab, css, open_tab, role }
import ../rules/book { Book, Filed, first_book, read_book }
import ../rules/order { Order }

// One field of each kind in the example, with its step.
pub const each_field: List<(Text, Text)> = [
  ("Order", "Ordered: Black, size 36"),
  ("Order", "Name of the color Black"),
  ("Order", "Assortment: A, size 36"),
  ("Order", "Name of the assortment A"),
  ("Order", "Order number"),
  ("Order", "Buyer"),
  ("Order", "Style"),
  ("Order", "Pairs in a single-size carton"),
  ("Order", "Allowed overage, %"),
  ("Order", "First carton number"),
  ("Production", "Finished: Black, size 39"),
  ("Production", "Pairs that the next run can make"),
]

pub const storage_key = "size-run.orders"

// What's in storage, which is empty until the first change.
pub fn stored_text(tab: BrowserTab) -> Text { tab.stored(:unsent, storage_key) else "" }

// What a reload would bring back.
pub fn stored_book(tab: BrowserTab) -> Book {
  text = tab.stored(:unsent, storage_key) else return first_book()
  read_book(text) else panic("the orders can't be read")
}

// The page takes this for another tab's save. A tab that's frozen doesn't hear of one.
pub fn store_text(tab: BrowserTab, text: Str, is_heard: Bool = true) {
  tab.store(:unsent, storage_key, text, is_heard: is_heard)
}

// Makes this the only saved order.
pub fn store_order(tab: BrowserTab, order: Order) {
  store_text(tab, json.encode(Book { orders: [Filed { id: 1, order }], next_id: 2 }))
}

// Another tab changes some of the saved text, and this one doesn't hear of it.
pub fn miss_a_save(tab: BrowserTab, was: Str = "Northwind", now: Str = "Southwind") {
  expect stored_text(tab).contains(was)
  store_text(tab, stored_text(tab).replace(was, now), is_heard: false)
}

pub fn enter(tab: BrowserTab, field: Str, text: Str) {
  tab.type(field, text)
  tab.press("enter")
}

pub fn pick(tab: BrowserTab, item: Str) {
  tab.click(css(".order-menu"))
  tab.click(css("[role^=menuitem]", text: item))
}

pub fn open_step(step: Str) -> BrowserTab {
  tab = open_tab("/")
  tab.click(role(:tab, step))
  tab
}

// Opens the page with this as its only saved order.
pub fn open_order(order: Order, step: Str = "Order") -> BrowserTab {
  tab = open_tab("/")
  store_order(tab, order)
  tab.reload()
  tab.click(role(:tab, step))
  tab
}

// `grid` has commas between its cells and slashes between its rows, and is pasted with tabs.
pub fn paste_grid(tab: BrowserTab, button: Str, grid: Str) {
  tab.click(button)
  tab.type(css("textarea"), grid.replace(", ", "\t").replace(" / ", "\n"))
}

// Opens the page, and pastes this grid as a new order.
pub fn new_order(grid: Str) -> BrowserTab {
  tab = open_tab("/")
  paste_grid(tab, "Paste order", grid)
  tab.click("Use these numbers")
  tab
}

// Pastes a row of ordered pairs, from Black's first size on.
pub fn revise(tab: BrowserTab, pairs: Str) {
  tab.click(role(:tab, "Order"))
  tab.paste("Ordered: Black, size 36", "{pairs}\n")
}

// Pastes a row of finished pairs, from this cell on.
pub fn finish(tab: BrowserTab, pairs: Str, from: Str = "Black, size 36") {
  tab.click(role(:tab, "Production"))
  tab.paste("Finished: {from}", "{pairs}\n")
}

// Records this many cartons of the first ready line, and none of the others.
pub fn record_first(tab: BrowserTab, cartons: Int) {
  tab.click(role(:tab, "Packing list"))
  tab.click("Record a shipment")
  for line in 1..=tab.count(css("dialog tbody input")) {
    tab.type(
      css("dialog tbody tr:nth-child({line}) input"),
      if line == 1 { "{cartons}" } else { "0" },
    )
  }

  tab.click("Record the shipment")
}

pub fn take_back(tab: BrowserTab, number: Int) {
  tab.click(role(:tab, "Packing list"))
  tab.click("Take back shipment {number}")
  tab.click(css("dialog button", text: "Take back"))
}

pub fn shipments_in(tab: BrowserTab) -> List<Text> { tab.texts(css(".records li > div")) }

// The rows of the table that has this label, without its headings.
pub fn rows_of(tab: BrowserTab, label: Str) -> List<Text> {
  tab.texts(css("[aria-label=\"{label}\"] tbody tr"))
}

// The large figures at the top of a step. Order has the pairs ordered, the assorted and single-size
// cartons, the remainder and any pairs that rounding adds. Production has any cartons shipped, the
// cartons ready and held, and the pairs short and left over.
pub fn counts(tab: BrowserTab, step: Str) -> List<Text> {
  tab.click(role(:tab, step))
  tab.texts(css(".count"))
}

pub fn whole_order(tab: BrowserTab) -> List<Text> {
  tab.click(role(:tab, "Packing list"))
  tab.click("Whole order, as planned")
  rows_of(tab, "Cartons")
}

// The names of the colors or of the assortments, from the top.
pub fn names(tab: BrowserTab, grid: Str) -> List<Text> {
  List.filled_by(tab.count(css("input[id^={grid}-]")), at => tab.value(css("#{grid}-{at}")))
}

pub fn ordered_figure(tab: BrowserTab) -> Text { tab.texts(css(".figures > div"))[0] }
