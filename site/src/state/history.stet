// Undo and Redo.
import extra/undo
import ../rules/book { Book }
import ./refusals { Refused }
import ./store

// Undo also goes back to the order that was changed, so that the planner sees it happen.
data Step { book: Book, open_id: Int }

var steps = undo.History<Step>.new(max_steps: 200)

pub live can_undo = @steps.can_undo()
pub live can_redo = @steps.can_redo()

// Replaces the orders, as one step that can be undone.
pub fn take_step(changed: Book) fails Refused {
  before = current_step()
  store.replace_book(changed)
  @steps.record(before)
}

pub fn undo_step() {
  var step = current_step()
  if not @steps.undo(edit step) { return }
  go_to(step) catch refused {
    refusals.show(refused)
    _ = @steps.redo(edit step)
  }
}

pub fn redo_step() {
  var step = current_step()
  if not @steps.redo(edit step) { return }
  go_to(step) catch refused {
    refusals.show(refused)
    _ = @steps.undo(edit step)
  }
}

pub fn forget() { @steps.clear() }

fn current_step() -> Step { Step { book: store.book, open_id: store.open_id } }

fn go_to(step: Step) fails Refused {
  store.replace_book(step.book)
  store.open(step.open_id)
}
