// The page's state: the saved orders, the one that's open, and all that follows from it.
import storage
import extra/undo
import ./rules/book { Book, first_book }
import ./rules/order { Order }
import ./rules/outcome { work_out }

// Undo also goes back to the order that was changed, so that the planner sees it happen.
data Step { book: Book, open_id: Int }

var history = undo.History<Step>.new(max_steps: 200)

// Undo would erase what another tab has saved, so its history ends there.
live saved = storage.slot("size-run.orders", first_book(), on.outside_change: @history.clear())

// Each tab has its own open order.
live chosen = storage.slot("size-run.open", 1, area: :session)

live filed = @saved.value.find(@chosen.value)

pub live orders = @saved.value.orders
pub live open_id = @filed.id
pub live order = @filed.order
pub live outcome = work_out(@order)
pub live is_unreadable = @saved.is_unreadable
pub live can_undo = @history.can_undo()
pub live can_redo = @history.can_redo()

// A tab whose order is gone shows the newest, and has to stay on it when a newer one is added.
task hold_open_order {
  restart on @open_id, @chosen.value

  if @chosen.value != @open_id { open(@open_id) }
}

// Changes the open order, as one step that can be undone. A change that fails leaves it as it was.
pub fn change<E>(make_change: fn(edit Order) fails E) fails E {
  var changed = copy @order
  make_change(edit changed)
  if changed == @order { return }
  id = @open_id
  @history.record(current_step())
  @saved.change(book => book.put(id, changed))
}

pub fn open(id: Int) { @chosen.set(id) }

pub fn add(added: Order) {
  @history.record(current_step())
  open(@saved.change(book => book.add(added)))
}

pub fn delete() {
  id = @open_id
  @history.record(current_step())
  @saved.change(book => book.delete(id))
}

pub fn undo_change() {
  var step = current_step()
  if @history.undo(edit step) { go_to(step) }
}

pub fn redo_change() {
  var step = current_step()
  if @history.redo(edit step) { go_to(step) }
}

fn current_step() -> Step { Step { book: @saved.value, open_id: @open_id } }

fn go_to(step: Step) {
  @saved.set(step.book)
  open(step.open_id)
}
