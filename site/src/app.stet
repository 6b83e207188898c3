import messages
import site
import widgets/toasts
import widgets/tooltips
import ./desk
import ./views/order_screen { OrderScreen }
import ./views/top_bar { TopBar }

const config = site.Config { base: "./" }

table Say    | text: Literal? {
  unreadable | `The orders that were saved in this browser couldn't be read, so the example is shown instead.`
}

Say is translated

view Page() {
  <TopBar/>

  // The key drops what's half typed in one order when another is opened.
  <main class="desk" key={desk.open_id}>
    if desk.is_unreadable {
      <p class="alert danger" role="alert">{say(:unreadable)}</p>
    }
    <OrderScreen/>
  </main>
  <toasts.ToastList/>
  <tooltips.Tooltips/>
}
