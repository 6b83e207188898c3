// The page's state: the order that's open, and all that follows from it.
import ./rules/example { example_order }
import ./rules/order { Order }
import ./rules/outcome { work_out }

pub var order = example_order()
pub live outcome = work_out(@order)

pub fn change<E>(make_change: fn(edit Order) fails E) fails E { make_change(edit @order) }
