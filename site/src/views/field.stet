// The one kind of text field outside a dialog. The page keeps what's typed in it until that's
// entered, by Enter or by moving on. A look at another tab or window only saves it as a draft.
import browser
import ../desk

// The open order's id, and the names of its sizes, colors and assortments.
type Layout = (Int, List<Text>, List<Text>, List<Text>)

// Only the field that has the focus can have any. Its `id` goes by its place in the `layout`.
data Typing { id: HtmlName, layout: Layout, text: Text, is_drafted: Bool = false }

var typing: Typing? = none

// The id of the field that has kept the focus while the planner looks elsewhere.
var waiting: Text? = none

live layout: Layout = (
  desk.open_id,
  desk.order.sizes,
  desk.order.colors.map(color => color.name),
  desk.order.assortments.map(assortment => assortment.name),
)

// Another tab may put a different row or order in the field's place.
task leave_moved_field {
  restart on @layout

  if @typing is some(it) and it.layout != @layout {
    @typing = none
    focused()?.blur()
    @waiting = none
  }
}

// `text` is what the field has when nothing is being typed.
pub view Field(id: HtmlName, text: Str, is_saved: Bool = true, on.enter: Text, ...input) {
  live typed: Typing? = if @typing is some(it) and it.id == id { it } else { none }

  fn enter() {
    entered = copy (@typed else return)

    // Another tab's save makes a draft final, and may have changed the field since.
    is_final = entered.is_drafted and not desk.has_draft
    @typing = none
    if not is_final and desk.drop_draft() { on.enter(entered.text) }
  }

  fn save_draft() {
    draft = copy (@typed else return)
    if draft.is_drafted or not is_saved { return }
    desk.draft(() => on.enter(draft.text))
    if desk.has_draft {
      @typing = Typing { ..draft, layout: @layout, is_drafted: true }
    }
  }

  // A reload or a closed tab doesn't take the focus from a field.
  task save_before_leaving {
    run while @typed is not none

    loop {
      await Window.wait_for(["beforeunload", "pagehide", "visibilitychange"])
      save_draft()
    }
  }

  <input
    id={id}
    value={@typed?.text else text}
    on.input={@typing = Typing { id, layout: @layout, text: value }}
    on.keydown={if event.key == "Enter" { enter() }}
    on.blur={if note_look_away(event.handle) { save_draft() } else { enter() }}
    on.beforeinput={refuse_browsers_undo(event.handle)}
    ...
  />
}

// Returns false if there was none.
pub fn drop_typing() -> Bool {
  _ = desk.drop_draft()
  @typing.take() is not none
}

// The browser keeps one list of the typing in all fields, and its menu would undo any of it.
fn refuse_browsers_undo(handle: EventHandle) {
  event = browser.event_of(handle)?.as<InputEvent>() else return
  if event.input_type.starts_with("history") { event.prevent_default() }
}

// Returns whether a blur is only of the window, in which the field still has the focus.
pub fn note_look_away(blur: EventHandle) -> Bool {
  id = target_of(blur)?.id
  @waiting = if focused()?.id == id { id } else { none }
  @waiting is not none
}

// As in a spreadsheet, typing replaces what's in a cell, unless the planner has only come back.
pub fn select_all(focus: EventHandle) {
  field = target_of(focus) else return
  if @waiting.take() != field.id { field.select() }
}

// Once a field has another text, it's as if the planner had just come to it.
pub action focus_again() {
  restart if running

  field = focused() else return
  field.blur()
  await next_draw()
  field.focus()
}

fn focused() -> HTMLInputElement? { document.active_element?.as<HTMLInputElement>() }

fn target_of(handle: EventHandle) -> HTMLInputElement? {
  browser.event_of(handle)?.target?.as<HTMLInputElement>()
}
