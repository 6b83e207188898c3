import json
import ./book { read_book }
import ./editing { remove_color, rename_color }
import ./merging { with_ordered, with_sizes }
import ./pasted_grid { read_grid }
import ./samples { black_and_white, black_order, record_all, record_some }

fn try_change(before: Order, make_change: fn(edit Order)) -> Refusal? {
  var changed = copy before
  make_change(edit changed)
  expect (revised(before, changed) catch refusal { return refusal }) == changed
  none
}

test "finished pairs can be lowered to what has shipped, and no further" {
  order = record_all(black_and_white())
  expect try_change(order, it => it.colors[0].finished[1] = 29)
    == :too_few_finished("Black", "37", 30)
  expect try_change(order, it => it.colors[0].finished[0] = 15) is none
}

test "ordered pairs and the overage can be lowered for as long as they cover what has shipped" {
  order = record_all(black_and_white())
  expect try_change(order, it => it.colors[0].ordered[0] = 14) == :beyond_overage("Black", "36", 15)
  expect try_change(order, it => it.colors[0].ordered[0] = 15) is none
  over = record_all(black_order([60, 120, 60], overage: 25))
  expect try_change(over, it => it.terms.overage = 24.9) == :beyond_overage("Black", "36", 30)
}

test "a color or a size can only be removed if none of it has shipped" {
  var order = record_some(black_and_white(), [0, 0, 1])
  rename_color(edit order, 1, "Snow")
  expect try_change(order, it => remove_color(edit it, 1)) == :color_removed("Snow", 12)
  expect try_change(order, it => it = with_ordered(it, read_grid("36 37 38\nWhite 12 24 24")))
    == :color_removed("Snow", 12)
  expect try_change(order, it => it = with_sizes(it, ["36", "37"]))
    == :size_removed("38", [("Snow", 12)])
  expect try_change(order, it => remove_color(edit it, 0)) is none
  expect try_change(order, it => it = with_sizes(it, ["38"])) is none
}

test "the first carton number is fixed once anything has shipped" {
  expect try_change(record_all(black_and_white()), it => it.terms.first_carton = 101)
    == :first_carton
  expect try_change(black_and_white(), it => it.terms.first_carton = 101) is none
}

test "a saved order that disagrees with its shipments isn't read" {
  var order = record_all(black_and_white())
  way = each(0..5)
  match way {
    0 => {}
    1 => order.terms.first_carton = 2
    2 => order.colors[1].id = 9
    3 => order.sizes[0] = "35"
    else => order.colors[0].finished[1] = 29
  }

  text = `{"next_id":2,"orders":[{"id":1,"order":` + json.encode(order) + "}]}"
  expect (read_book(text) is none) == (way != 0)
}
