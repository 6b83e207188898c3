// The one kind of text field outside a dialog. What's typed in it is entered by Enter, or by moving
// on. Until then typing.stet holds it.
import browser
import ../rules/order { Order }
import ../state/desk
import ../state/refusals { Refused }
import ../state/typing

// The id of the field that has kept the focus while the planner looks elsewhere.
var waiting: Text? = none

task leave_moved_field {
  restart on typing.layout

  if typing.end_if_moved() {
    focused()?.blur()
    @waiting = none
  }
}

// `text` is what the field has when nothing is being typed, and `change` puts what's typed in the
// open order. A field that's no part of an order changes nothing there, and hears `on.enter`.
pub view Field(
  id: HtmlName,
  text: Str,
  change: fn(edit Order, Str) fails Refused,
  on.enter: Text,
  ...input,
) {
  live typed = typing.text_in(id)

  fn enter() {
    entered = typing.finish(id) else return
    desk.change(order => change(edit order, entered))
    on.enter(entered)
  }

  // A reload or a closed tab doesn't take the focus from a field.
  task save_before_leaving {
    run while @typed is not none

    loop {
      await Window.wait_for(["beforeunload", "pagehide", "visibilitychange"])
      typing.save_draft(id, change)
    }
  }

  <input
    id={id}
    value={@typed else text}
    on.input={typing.set(id, value)}
    on.keydown={if event.key == "Enter" { enter() }}
    on.blur={if note_look_away(event.handle) { typing.save_draft(id, change) } else { enter() }}
    on.beforeinput={refuse_browsers_undo(event.handle)}
    ...
  />
}

// The browser keeps one list of the typing in all fields, and its menu would undo any of it.
fn refuse_browsers_undo(handle: EventHandle) {
  event = browser.event_of(handle)?.as<InputEvent>() else return
  if event.input_type.starts_with("history") { event.prevent_default() }
}

// Returns whether a blur is only of the window, in which the field still has the focus.
pub fn note_look_away(blur: EventHandle) -> Bool {
  id = target_of(blur)?.id
  @waiting = if focused()?.id == id { id } else { none }
  @waiting is not none
}

// As in a spreadsheet, typing replaces what's in a cell, unless the planner has only come back.
pub fn select_all(focus: EventHandle) {
  field = target_of(focus) else return
  if @waiting.take() != field.id { field.select() }
}

// Once a field has another text, it's as if the planner had just come to it.
pub action focus_again() {
  restart if running

  field = focused() else return
  field.blur()
  await next_draw()
  field.focus()
}

fn focused() -> HTMLInputElement? { document.active_element?.as<HTMLInputElement>() }

fn target_of(handle: EventHandle) -> HTMLInputElement? {
  browser.event_of(handle)?.target?.as<HTMLInputElement>()
}
