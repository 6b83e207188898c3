import ./samples { small_order }

fn unfinished_order() -> Order { small_order([1, 2, 3], [0, 0, 0]) }

test "a new color and a new assortment get names that are free" {
  var order = unfinished_order()
  rename_color(edit order, 0, " color 2 ")
  add_color(edit order, "Color")
  expect color_names(order) == ["color 2", "Color 3"]
  remove_assortment(edit order, 1)
  add_assortment(edit order)
  add_assortment(edit order)
  expect order.assortments.map(it => (it.id, it.name)) == [(2, "B"), (3, "A"), (4, "C")]
  expect letter(27) == "B2"
}

test "a name can't be blank or another's, however its accents were typed" {
  var order = unfinished_order()
  rename_color(edit order, 0, "Đỏ")
  add_color(edit order, "Color")
  expect rename_color(edit order, 1, "đo\u{309}") fails BadName.taken("Đỏ")
  expect rename_color(edit order, 1, "  ") fails BadName.blank
  expect rename_assortment(edit order, 1, "a") fails BadName.taken("A")
  rename_color(edit order, 0, "ĐỎ")
  expect color_names(order) == ["ĐỎ", "Color 2"]
}

test "a new color isn't given an assortment that's only for some colors" {
  var order = unfinished_order()
  allow(edit order, 0, 2, false)
  add_color(edit order, "Color")
  expect order.colors[1].barred == [2]
}

test "a new assortment isn't barred because a removed one was" {
  var order = unfinished_order()
  allow(edit order, 0, 2, false)
  remove_assortment(edit order, 2)
  add_assortment(edit order)
  expect order.colors[0].barred.is_empty()
}
