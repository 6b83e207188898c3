import ./order { Color, Order }
import ./outcome { work_out }
import ./samples { small_order }

fn runs(order: Order, scope: Scope) -> List<Text> {
  work_out(order).list(scope).lines.map(line => {
    "{line.first}-{line.last()} {order.colors[line.color].name}{if line.is_extra { " extra" } else { "" }}"
  })
}

fn black_and_red() -> Order {
  var order = small_order([23, 20, 10], [99, 7, 10], overage: 25)
  order.colors.push(Color { name: "Red", ordered: [0, 8, 8], finished: [0, 2, 8] })
  order.terms.first_carton = 101
  order
}

test "held cartons leave no gap in the numbers" {
  expect runs(black_and_red(), :ready_now)
    == ["101-103 Black", "104-105 Black", "106-106 Black extra", "107-107 Red"]
}

test "the whole order is numbered as it was planned" {
  expect runs(black_and_red(), :whole_order) == ["101-110 Black", "111-112 Black", "113-116 Red"]
}

test "with nothing finished, the list is empty" {
  expect runs(small_order([23, 20, 10], [0, 0, 0]), :ready_now).is_empty()
}
