// What's been typed in a field and isn't entered yet. During a look at another tab or window it's
// saved as a draft, in case the planner never comes back to it. A draft is no step to undo, and
// gives way to whatever they enter in the end. Any other save makes it final.
import ../rules/book { Book }
import ../rules/order { Order }
import ./desk
import ./refusals { Refused }
import ./store

// The open order's id, and the names of its sizes, colors and assortments.
type Layout = (Int, List<Text>, List<Text>, List<Text>)

// Only the field that has the focus can have any. Its `id` goes by its place in the `layout`.
data Typing { id: HtmlName, layout: Layout, text: Text, is_drafted: Bool = false }

// The orders as they were before the draft, and the store's version once that was saved.
data Draft { before: Book, version: Int }

var typing: Typing? = none
var draft: Draft? = none

live can_drop_draft = @draft?.version == store.version

pub live layout: Layout = (
  store.open_id,
  desk.order.sizes,
  desk.order.colors.map(color => color.name),
  desk.order.assortments.map(assortment => assortment.name),
)

pub fn text_in(id: HtmlName) -> Text? { typing_in(id)?.text }

pub fn set(id: HtmlName, text: Str) { @typing = Typing { id, layout: @layout, text } }

// Ends the field's typing, and returns it if it has to be entered.
pub fn finish(id: HtmlName) -> Text? {
  typed = try typing_in(id)
  @typing = none

  // Another tab's save makes a draft final, and may have changed the field since.
  if typed.is_drafted and not @can_drop_draft { return none }
  drop_draft() catch refused {
    refusals.show(refused)
    return none
  }

  typed.text
}

// Takes back the typing and its draft. Returns false if there was none.
pub fn cancel() -> Bool {
  drop_draft() catch refused { refusals.show(refused) }
  @typing.take() is not none
}

// Another tab may put a different row or order in the field's place. Returns whether one has.
pub fn end_if_moved() -> Bool {
  has_moved = @typing is some(typed) and typed.layout != @layout
  if has_moved { @typing = none }
  has_moved
}

// Saves what the field's typing would change, in place of any earlier draft.
pub fn save_draft(id: HtmlName, change: fn(edit Order, Str) fails Refused) {
  typed = typing_in(id) else return
  if typed.is_drafted { return }
  drop_draft() catch refused { return refusals.show(refused) }

  // It may only be half typed, so it isn't refused until it's entered.
  changed = (desk.book_after(order => change(edit order, typed.text)) catch _ { none }) else return
  before = copy store.book
  store.replace_book(changed) catch refused { return refusals.show(refused) }
  @draft = Draft { before, version: store.version }
  @typing = Typing { ..typed, layout: @layout, is_drafted: true }
}

fn typing_in(id: HtmlName) -> Typing? {
  if @typing is some(typed) and typed.id == id { typed } else { none }
}

fn drop_draft() fails Refused {
  if @draft.take() is some(dropped) and dropped.version == store.version {
    store.replace_book(dropped.before)
  }
}
