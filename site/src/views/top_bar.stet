// The bar along the top, for Undo and for choosing an order or a language.
import icons { Icon }
import locale
import messages
import widgets/menus
import widgets/toasts
import ../rules/book { blank_order }
import ../rules/example { example_order }
import ../rules/order { Order }
import ../state/desk
import ../state/history
import ../state/store

table Say              | text: Literal? {
  orders               | `Orders`
  untitled             | `Untitled order`
  new_order            | `New order`
  example              | `Add the example order`
  delete               | `Delete this order`
  deleted(title: Text) | `{title} was deleted. Undo brings it back.`
  undo                 | `Undo`
  redo                 | `Redo`
}

Say is translated

pub view TopBar() {
  <header class="top-bar">
    <h1><Icon name={icons.package_open}/><span class="wide-only">"Size Run"</span></h1>
    <OrderMenu/>
    <button
      class="ghost icon end"
      aria-label={say(:undo)}
      data-tip={say(:undo)}
      disabled={not history.can_undo}
      on.click={history.undo_step()}
    >
      <Icon name={icons.undo_2}/>
    </button>
    <button
      class="ghost icon"
      aria-label={say(:redo)}
      data-tip={say(:redo)}
      disabled={not history.can_redo}
      on.click={history.redo_step()}
    >
      <Icon name={icons.redo_2}/>
    </button>
    <LanguageLink/>
  </header>
}

// A plain host goes by the file in these links, and `stet run` by the query.
view LanguageLink() {
  if locale.language() == "vi" {
    <a class="button ghost" href="index.html?lang=en" lang="en">"English"</a>
  } else {
    <a class="button ghost" href="index.vi.html?lang=vi" lang="vi">"Tiếng Việt"</a>
  }
}

view OrderMenu() {
  fn delete() {
    title = title_of(desk.order)
    if desk.delete() { toasts.show(say(:deleted(title))) }
  }

  <menus.Menu class="ghost order-menu" aria-label="{say(:orders)}: {title_of(desk.order)}">
    view label() {
      <span>{title_of(desk.order)}</span><Icon name={icons.chevron_down}/>
    }
    for filed in store.book.orders key filed.id {
      <menus.RadioItem checked={filed.id == store.open_id} on.click={store.open(filed.id)}>
        {title_of(filed.order)}
      </menus.RadioItem>
    }
    <hr/>
    <menus.MenuItem on.click={desk.add(blank_order())}>{say(:new_order)}</menus.MenuItem>
    <menus.MenuItem on.click={desk.add(example_order())}>{say(:example)}</menus.MenuItem>
    <menus.MenuItem class="danger" on.click={delete()}>{say(:delete)}</menus.MenuItem>
  </menus.Menu>
}

pub fn title_of(order: Order) -> Text {
  parts = [order.heading.number, order.heading.style].filter(part => not part.is_blank())
  if parts.is_empty() { say(:untitled) } else { parts.join(" · ") }
}
