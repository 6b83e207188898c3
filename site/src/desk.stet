// The page's state: the saved orders, the one that's open, and all that follows from it.
import locale
import messages
import storage
import time
import extra/undo
import widgets/toasts
import ./rules/book { Book, first_book, read_book }
import ./rules/order { Order }
import ./rules/outcome { work_out }
import ./rules/recording { with_shipment, without_latest }
import ./rules/revising { Refusal, revised }

table Say                                | text: Literal? {
  missed_save                            | `Another tab had changed the orders, so that wasn't saved. Check them, and try again.`
  unsaved_shipment                       | `The shipment couldn't be saved on this device, so it isn't recorded. Delete old orders to make room, and try again.`
  first_carton                           | `The first carton number can't be changed, since cartons have already shipped.`
  color_removed(color: Text, pairs: Int) | `{color} can't be removed, since {pairs, plural, one {# pair of it has} other {# pairs of it have}} shipped.`
  size_removed(size: Text, pairs: Int, colors: Text) | `Size {size} can't be removed, since {pairs, plural, one {# pair of it has} other {# pairs of it have}} shipped ({colors}).`
  too_few_finished(color: Text, size: Text, pairs: Int) | `{color}, size {size} has {pairs, plural, one {# pair} other {# pairs}} shipped, so it can't have fewer finished. Finished pairs include the shipped ones.`
  beyond_overage(color: Text, size: Text, pairs: Int) | `{color}, size {size} has {pairs, plural, one {# pair} other {# pairs}} shipped, which would be beyond the ordered pairs and their overage.`
}

Say is translated

// Undo also goes back to the order that was changed, so that the planner sees it happen.
data Step { book: Book, open_id: Int }

const orders_key = "size-run.orders"

var history = undo.History<Step>.new(max_steps: 200)

// A draft is typing that's saved in case the planner never comes back to it. It's no step to undo,
// and gives way to whatever they enter in the end. Any other save makes it final.
var before_draft: Book? = none
var is_drafting = false

pub live has_draft = @before_draft is not none

// Earlier versions kept the orders here. They're only read, and stand in until the first save.
live saved_earlier = storage.slot(orders_key, first_book())

// Only this area outlasts a crash. Undo would erase what another tab has saved, so its history ends
// there.
live saved = storage.slot(
  orders_key,
  @saved_earlier.value,
  from_text: read_book,
  area: :unsent,
  shows_notice: false,
  on.outside_change: forget_steps(),
)

// What was in storage as the latest save began.
var earlier_text = ""

// What a reload would find. The slot goes on holding a value that it couldn't save.
live stored = if @saved.has_failed {
  read_book(@earlier_text) else @saved_earlier.value
} else {
  @saved.value
}

// Each tab has its own open order.
live chosen = storage.slot("size-run.open", 1, area: :session)

live filed = @saved.value.find(@chosen.value)

pub live orders = @saved.value.orders
pub live open_id = @filed.id
pub live order = @filed.order
pub live outcome = work_out(@order)

pub live is_unreadable =
  @saved.is_unreadable or (@saved.found is none and @saved_earlier.is_unreadable)

pub live has_unsaved = @saved.has_failed and @stored != @saved.value

pub live can_undo = @history.can_undo()
pub live can_redo = @history.can_redo()

// A tab whose order is gone shows the newest, and has to stay on it when a newer one is added.
task hold_open_order {
  restart on @open_id, @chosen.value

  if @chosen.value != @open_id { open(@open_id) }
}

// Changes the open order, as one step that can be undone. A change that fails leaves it as it was,
// and so does one that its shipments rule out.
pub fn change<E>(make_change: fn(edit Order) fails E) fails E {
  var changed = copy @order
  make_change(edit changed)
  if changed == @order { return }
  _ = put(revised(@order, changed) catch refusal { return turn_down(explain(refusal)) })
}

// Says why an entry is refused, unless it's a draft, which may only be half typed.
pub fn turn_down(reason: Str) {
  if not @is_drafting { toasts.show(reason, kind: :error) }
}

// Saves the change that `enter` makes as a draft, in place of any earlier one.
pub fn draft(enter: fn()) {
  if not drop_draft() { return }
  @is_drafting = true
  enter()
  @is_drafting = false
}

// Returns false if another tab has saved over it.
pub fn drop_draft() -> Bool { keep(copy (@before_draft else return true)) }

// `seen` is the order that the counts were chosen for. Returns false if nothing was recorded.
pub fn record(seen: Order, counts: [Size], date: time.Date, reference: Str) -> Bool {
  is_still_open(seen) and put(with_shipment(seen, counts, date, reference))
}

// `seen` is the order as it was when the planner was asked to confirm.
pub fn take_back(seen: Order) {
  if is_still_open(seen) { _ = put(without_latest(seen)) }
}

fn is_still_open(seen: Order) -> Bool { seen == @order or refuse(:missed_save) }

fn put(changed: Order) -> Bool {
  id = @open_id
  take_step(book => book.put(id, changed))
}

pub fn explain(refusal: Refusal) -> Text {
  say(match refusal {
    :first_carton => :first_carton
    :color_removed(color, pairs) => :color_removed(color, pairs)
    :size_removed(size, shipped) => :size_removed(
      size,
      shipped.sum(((_, pairs)) => pairs),
      shipped.map(((color, pairs)) => "{color}: {locale.number(pairs)}").join(", "),
    )
    :too_few_finished(color, size, pairs) => :too_few_finished(color, size, pairs)
    :beyond_overage(color, size, pairs) => :beyond_overage(color, size, pairs)
  })
}

pub fn open(id: Int) { @chosen.set(id) }

pub fn add(added: Order) {
  id = @saved.value.next_id
  if take_step(book => _ = book.add(added)) { open(id) }
}

// Returns false if it wasn't deleted.
pub fn delete() -> Bool {
  id = @open_id
  take_step(book => book.delete(id))
}

pub fn undo_change() {
  var step = current_step()
  if @history.undo(edit step) and not go_to(step) { @history.redo(edit step) }
}

pub fn redo_change() {
  var step = current_step()
  if @history.redo(edit step) and not go_to(step) { @history.undo(edit step) }
}

fn current_step() -> Step { Step { book: @saved.value, open_id: @open_id } }

fn take_step(make_change: fn(edit Book)) -> Bool {
  before = current_step()
  var book = copy before.book
  make_change(edit book)
  if not keep(book) { return false }
  if @is_drafting { @before_draft = before.book } else { @history.record(before) }
  true
}

fn forget_steps() {
  @history.clear()
  @before_draft = none
}

fn go_to(step: Step) -> Bool {
  is_kept = keep(step.book)
  if is_kept { open(step.open_id) }
  is_kept
}

// Returns false, and says why, if the change is refused. One that can't be saved is still kept,
// unless it would show a shipment that isn't in storage.
fn keep(changed: Book) -> Bool {
  before = copy @saved.value
  @before_draft = none
  if not save(changed) { return refuse(:missed_save) }
  if @saved.has_failed and not @stored.has_shipments_of(changed) {
    _ = save(before)
    return refuse(:unsaved_shipment)
  }

  true
}

fn refuse(reason: Say) -> Bool {
  toasts.show(say(reason), kind: :error)
  false
}

// A frozen tab can miss another's save, and so does one whose own has failed. It then catches up
// and returns false, rather than erase it.
fn save(changed: Book) -> Bool {
  text = Storage.get(:unsent, orders_key) else ""
  is_behind = @saved.has_failed and text != @earlier_text
  @earlier_text = text
  if is_behind {
    @saved.set(@stored)
    forget_steps()
    return false
  }

  seen = copy @saved.value
  @saved.change(book => {
    if book != seen { return false }
    book = copy changed
    true
  })
}
