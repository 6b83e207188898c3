import widgets/toasts
import ./views/order_screen { OrderScreen }

view Page() {
  <main class="desk"><OrderScreen/></main>
  <toasts.ToastList/>
}
