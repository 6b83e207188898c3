// The orders in the browser's storage, and which of them this tab has open.
import storage
import ../rules/book { Book, first_book, read_book }
import ./history
import ./refusals { Refused }

const orders_key = "size-run.orders"

// Earlier versions kept the orders here. They're only read, and stand in until the first save.
live saved_earlier = storage.slot(orders_key, first_book())

// Only this area outlasts a crash.
live saved = storage.slot(
  orders_key,
  @saved_earlier.value,
  from_text: read_book,
  area: :unsent,
  shows_notice: false,
  on.outside_change: hear_of_other_tab(),
)

// What was in storage as the latest write began.
var earlier_text = ""

// What a reload would find. The slot goes on holding a value that it couldn't save.
live stored = if @saved.has_failed {
  read_book(@earlier_text) else @saved_earlier.value
} else {
  @saved.value
}

// This goes up whenever the orders may have been replaced, by this tab or by another.
pub var version = 0

pub live book = @saved.value

pub live is_unreadable =
  @saved.is_unreadable or (@saved.found is none and @saved_earlier.is_unreadable)

pub live has_unsaved = @saved.has_failed and @stored != @saved.value

// Each tab has its own open order.
live chosen = storage.slot("size-run.open", 1, area: :session)

pub live filed = @saved.value.find(@chosen.value)
pub live open_id = @filed.id

pub fn open(id: Int) { @chosen.set(id) }

// A tab whose order is gone shows the newest, and has to stay on it when a newer one is added.
task hold_open_order {
  restart on @open_id, @chosen.value

  if @chosen.value != @open_id { open(@open_id) }
}

// Makes these the tab's orders. With storage full they're only kept in the tab, unless that would
// show a shipment that isn't saved.
pub fn replace_book(changed: Book) fails Refused {
  before = copy @saved.value
  @version += 1
  if not write_if_up_to_date(changed) { fail Refused.missed_save }
  if @saved.has_failed and not @stored.has_shipments_of(changed) {
    _ = write_if_up_to_date(before)
    fail Refused.unsaved_shipment
  }
}

// A frozen tab can miss another's save, and so does one whose own has failed. It then catches up
// and returns false, rather than erase it.
fn write_if_up_to_date(changed: Book) -> Bool {
  text = Storage.get(:unsent, orders_key) else ""
  is_behind = @saved.has_failed and text != @earlier_text
  @earlier_text = text
  if is_behind {
    @saved.set(@stored)
    hear_of_other_tab()
    return false
  }

  seen = copy @saved.value
  @saved.change(book => {
    if book != seen { return false }
    book = copy changed
    true
  })
}

// Undo would erase what the other tab has saved, so it ends here.
fn hear_of_other_tab() {
  @version += 1
  history.forget()
}
