// Steps that the page tests share.
import json
import test_tabs { BrowserTab, css, open_tab, role }
import ../rules/book { Book, Filed }
import ../rules/order { Order }

// One field of each kind in the example, with its step.
pub const each_field: List<(Text, Text)> = [
  ("Order", "Ordered: Black, size 36"),
  ("Order", "Name of the color Black"),
  ("Order", "Assortment: A, size 36"),
  ("Order", "Name of the assortment A"),
  ("Order", "Order number"),
  ("Order", "Buyer"),
  ("Order", "Style"),
  ("Order", "Pairs in a single-size carton"),
  ("Order", "Allowed overage, %"),
  ("Order", "First carton number"),
  ("Production", "Finished: Black, size 39"),
  ("Production", "Pairs that the next run can make"),
]

// What's in storage, which is empty until the first change.
pub fn stored_text(tab: BrowserTab) -> Text { tab.stored(:unsent, "size-run.orders") else "" }

pub fn enter(tab: BrowserTab, field: Str, text: Str) {
  tab.type(field, text)
  tab.press("enter")
}

pub fn pick(tab: BrowserTab, item: Str) {
  tab.click(css(".order-menu"))
  tab.click(css("[role^=menuitem]", text: item))
}

pub fn open_step(step: Str) -> BrowserTab {
  tab = open_tab("/")
  tab.click(role(:tab, step))
  tab
}

// Opens the page with this as its only saved order.
pub fn open_order(order: Order, step: Str = "Order") -> BrowserTab {
  tab = open_tab("/")
  book = Book { orders: [Filed { id: 1, order }], next_id: 2 }
  tab.store(:unsent, "size-run.orders", json.encode(book))
  tab.reload()
  tab.click(role(:tab, step))
  tab
}

// Records this many cartons of the first ready line, and none of the others.
pub fn record_first(tab: BrowserTab, cartons: Int) {
  tab.click(role(:tab, "Packing list"))
  tab.click("Record a shipment")
  for line in 1..=tab.count(css("dialog tbody input")) {
    tab.type(
      css("dialog tbody tr:nth-child({line}) input"),
      if line == 1 { "{cartons}" } else { "0" },
    )
  }

  tab.click("Record the shipment")
}

pub fn records_in(tab: BrowserTab) -> List<Text> { tab.texts(css(".records li > div")) }

// The rows of the table that has this label, without its headings.
pub fn rows_of(tab: BrowserTab, label: Str) -> List<Text> {
  tab.texts(css("[aria-label=\"{label}\"] tbody tr"))
}
