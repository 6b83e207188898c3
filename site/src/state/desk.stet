// The order that's open, all that follows from it, and the changes that the planner can make. Each
// is one step to undo. One that's refused changes nothing, and the planner is told why.
import time
import ../rules/book { Book }
import ../rules/order { Order }
import ../rules/outcome { work_out }
import ../rules/recording { with_shipment, without_latest }
import ../rules/revising { revised }
import ./history
import ./refusals { Refused }
import ./store

pub live order = store.filed.order
pub live outcome = work_out(@order)

pub fn change(make_change: fn(edit Order) fails Refused) {
  changed = book_after(make_change) catch refused { return refusals.show(refused) }
  if changed is some(book) { _ = step_or_say_why(book) }
}

// The orders as a change to the open one would leave them, or none if it changes nothing.
pub fn book_after(make_change: fn(edit Order) fails Refused) -> Book? fails Refused {
  var changed = copy @order
  make_change(edit changed)
  if changed == @order { return none }
  book_with(revised(@order, changed) catch refusal { fail Refused.by_shipments(refusal) })
}

// `seen` is the order that the counts were chosen for. Returns false if nothing was recorded.
pub fn record(seen: Order, counts: [Size], date: time.Date, reference: Str) -> Bool {
  if seen == @order {
    return step_or_say_why(book_with(with_shipment(seen, counts, date, reference)))
  }

  refusals.show(:missed_save)
  false
}

// `seen` is the order as it was when the planner was asked to confirm.
pub fn take_back(seen: Order) {
  if seen != @order { return refusals.show(:missed_save) }
  _ = step_or_say_why(book_with(without_latest(seen)))
}

pub fn add(added: Order) {
  var book = copy store.book
  id = book.add(added)
  if step_or_say_why(book) { store.open(id) }
}

// Returns false if it wasn't deleted.
pub fn delete() -> Bool {
  var book = copy store.book
  book.delete(store.open_id)
  step_or_say_why(book)
}

fn step_or_say_why(changed: Book) -> Bool {
  history.take_step(changed) catch refused {
    refusals.show(refused)
    return false
  }

  true
}

fn book_with(changed: Order) -> Book {
  var book = copy store.book
  book.put(store.open_id, changed)
  book
}
