import ./samples { small_order }

fn all_cartons(order: Order) -> List<Carton> {
  order.assorted_cartons(order.colors[0]) + order.single_cartons()
}

test "the allowance is rounded down to a whole pair" {
  expect Terms { overage: 3 }.allowed(100) == 103
  expect Terms { overage: 3 }.allowed(99) == 101
  expect Terms { overage: 3 }.allowed(33) == 33
  expect Terms { overage: 2.5 }.allowed(200) == 205
  expect Terms { overage: 100 }.allowed(0) == 0
}

test "a color has each assortment, and a carton for each size" {
  order = small_order([0, 0, 0], [0, 0, 0])
  found = all_cartons(order).map(carton => carton.pairs)
  expect found == [[1, 2, 1], [0, 2, 2], [6, 0, 0], [0, 6, 0], [0, 0, 6]]
}

test "a barred assortment and an empty one are left out" {
  var order = small_order([0, 0, 0], [0, 0, 0])
  order.colors[0].barred = [1]
  order.assortments.push(Assortment { id: 3, name: "C", mix: [0, 0, 0] })
  kinds = all_cartons(order).map(carton => carton.kind)
  expect kinds == [:assorted(1), :single(0), :single(1), :single(2)]
}
