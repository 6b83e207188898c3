// The one kind of text field outside a dialog. The page keeps what's typed in it until that's
// entered, by Enter or by moving on.
import browser
import ../desk

// Only the field that has the focus can have any.
data Typing { id: HtmlName, text: Text }

var typing: Typing? = none

// `text` is what the field has when nothing is being typed.
pub view Field(id: HtmlName, text: Str, on.enter: Text, ...input) {
  live typed: Text? = if @typing is some(it) and it.id == id { it.text } else { none }

  fn enter() {
    entered = copy (@typed else return)
    @typing = none
    on.enter(entered)
  }

  <input
    id={id}
    value={@typed else text}
    on.input={@typing = Typing { id, text: value }}
    on.keydown={if event.key == "Enter" { enter() }}
    on.blur={enter()}
    on.beforeinput={refuse_browsers_undo(event.handle)}
    ...
  />
}

// Returns false if there was none.
pub fn drop_typing() -> Bool { @typing.take() is not none }

// The browser keeps one list of the typing in all fields, and its menu would undo any of it.
fn refuse_browsers_undo(handle: EventHandle) {
  event = browser.event_of(handle)?.as<InputEvent>() else return
  if event.input_type.starts_with("history") { event.prevent_default() }
}

// As in a spreadsheet, typing replaces what's in a cell.
pub fn select_all(handle: EventHandle) {
  if browser.event_of(handle)?.target?.as<HTMLInputElement>() is some(field) { field.select() }
}

// Once a field has another text, it's as if the planner had just come to it.
pub action focus_again() {
  restart if running

  await next_draw()
  if document.active_element?.as<HTMLInputElement>() is some(field) {
    field.blur()
    field.focus()
  }
}
