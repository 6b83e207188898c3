import messages
import site
import widgets/dialog
import widgets/shortcuts
import widgets/tabs
import widgets/toasts
import widgets/tooltips
import ./state/desk
import ./state/history
import ./state/store
import ./state/typing
import ./views/field
import ./views/list_screen { ListScreen }
import ./views/order_screen { OrderScreen }
import ./views/production_screen { ProductionScreen }
import ./views/top_bar { TopBar }

const config = site.Config { base: "./" }

table Say     | text: Literal? {
  steps       | `Steps`
  order       | `Order`
  production  | `Production`
  list        | `Packing list`
  purpose     | `Fit a shoe order into cartons, and see what can ship.`
  no_colors   | `This order has no colors yet.`
  go_to_order | `Enter the order`
  unsaved     | `Your latest changes couldn't be saved on this device, and will be lost when the page is closed or reloaded. Deleting old orders makes room.`
  unreadable  | `The orders that were saved in this browser couldn't be read, so the example is shown instead.`
}

Say is translated

table Step   | title: Say {
  order      | :order
  production | :production
  list       | :list
}

var step = Step.order

fn undo_by_key(key: KeyEvent) {
  // A dialog's keys don't come here, unless nothing in it has the focus.
  if shortcuts.keys_of(key) != "mod+z" or not Window.find("dialog[open]", "").is_empty() { return }
  key.prevent_default()
  if not typing.cancel() { history.undo_step() }
  field.focus_again()
}

view Page() {
  <div class.has-unsaved={store.has_unsaved} on.keydown={undo_by_key(event)}>
    <TopBar/>
    <main class="desk">
      if store.is_unreadable {
        <p class="alert danger" role="alert">{say(:unreadable)}</p>
      }
      <div class="step-bar">
        <tabs.Tabs
          id="steps"
          class="steps"
          aria-label={say(:steps)}
          items={Step.all}
          selected={@step}
          on.select={@step = value}
        >
          view label(item) { {say(item.title)} }
        </tabs.Tabs>
        <p class="muted">{say(:purpose)}</p>
      </div>
      // The key drops what's half typed in one order when another is opened.
      <tabs.Panel id="steps" class="panels" key={store.open_id}><Screen/></tabs.Panel>
      if store.has_unsaved {
        <p class="alert danger unsaved" role="alert">{say(:unsaved)}</p>
      }
    </main>
    <dialog.ConfirmDialog/>
    <toasts.ToastList/>
    <tooltips.Tooltips/>
  </div>
}

view Screen() {
  match @step {
    :order => <OrderScreen/>
    _ if desk.order.colors.is_empty() => <div class="panel empty">
      <p>{say(:no_colors)}</p>
      <button class="primary" on.click={@step = :order}>{say(:go_to_order)}</button>
    </div>
    :production => <ProductionScreen/>
    :list => <ListScreen/>
  }
}
