import ./pasted_grid { read_grid }
import ./samples { small_order }

fn sample() -> Order { small_order([10, 20, 30], [1, 2, 3]) }

test "numbers follow their sizes into a new order of columns" {
  order = with_sizes(sample(), ["41", "40", "39", "38"])
  expect order.colors[0].ordered == [0, 30, 20, 10] and order.colors[0].finished == [0, 3, 2, 1]
  expect order.assortments.map(it => it.mix) == [[0, 1, 2, 1], [0, 2, 2, 0]]
  expect losses(sample(), order) == Losses { assortments: [], finished_pairs: 0 }
}

test "an assortment that needs a missing size is dropped, and never altered" {
  order = with_sizes(sample(), ["39", "40"])
  expect order.assortments == [Assortment { id: 2, name: "B", mix: [2, 2] }]
  expect losses(sample(), order) == Losses { assortments: ["A"], finished_pairs: 1 }
}

test "a size is the same one in another case, and one with no pairs in a mix may go" {
  var order = sample()
  order.sizes = ["s", "m", "l"]
  resized = with_sizes(order, ["L", "M"])
  expect resized.assortments == [Assortment { id: 2, name: "B", mix: [2, 2] }]
  expect resized.colors[0].finished == [3, 2]
}

test "a revised order keeps the finished pairs of the colors that stay" {
  order = with_ordered(sample(), read_grid("38 39 40\nRed 4 5 6\nBLACK 7 8 9"))
  expect order.colors == [
    Color { name: "Red", ordered: [4, 5, 6], finished: [0, 0, 0] },
    Color { name: "BLACK", ordered: [7, 8, 9], finished: [1, 2, 3] },
  ]
  expect losses(sample(), with_ordered(sample(), read_grid("38 39 40\nRed 4 5 6"))).finished_pairs
    == 6
}

test "finished pairs replace the count so far, or add to it" {
  grid = read_grid("40 38\nblack 7 5")
  expect with_finished(sample(), grid, :so_far).colors[0].finished == [5, 2, 7]
  expect with_finished(sample(), grid, :since_last).colors[0].finished == [6, 2, 10]
}

test "finished pairs go by color, and leave the other colors alone" {
  order = with_ordered(sample(), read_grid("38 39 40\nRed 4 5 6\nBlack 7 8 9\nSand 1 1 1"))
  counted =
    with_finished(order, read_grid("40 39\nsand 7 5\nred 2 0"), each(Count.so_far, :since_last))
  expect counted.colors.map(color => color.finished) == [[0, 0, 2], [1, 2, 3], [0, 5, 7]]
}

test "finished pairs that the order has no place for are refused" {
  expect with_finished(sample(), read_grid("41\nBlack 1"), :so_far) fails Mismatch.unknown_size(
    "41"
  )
  expect with_finished(sample(), read_grid("40\nRed 1"), :so_far) fails Mismatch.unknown_color(
    "Red"
  )
  expect with_finished(
    sample(),
    read_grid("40\nBlack 999999"),
    :since_last,
  ) fails Mismatch.too_many("Black")
}

fn sample_with_white() -> Order {
  var order = with_ordered(sample(), read_grid("38 39 40\nBlack 4 5 6\nWhite 7 8 9"))
  editing.allow(edit order, 1, 2, false)
  order
}

test "a color that's dropped and pasted again isn't given an assortment that it was barred from" {
  without_white = with_ordered(sample_with_white(), read_grid("38 39 40\nBlack 4 5 6"))
  order = with_ordered(without_white, read_grid("38 39 40\nBlack 4 5 6\nWhite 7 8 9"))
  expect order.colors.map(color => color.barred) == [[], [2]]
}

test "a new assortment isn't barred because one that went with its size was" {
  var order = with_sizes(sample_with_white(), ["38", "39"])
  editing.add_assortment(edit order)
  editing.add_assortment(edit order)
  expect order.colors.all(color => color.barred.is_empty())
}

test "a barred color that comes back is still barred, though another was ticked meanwhile" {
  var order = with_ordered(sample_with_white(), read_grid("38 39 40\nBlack 4 5 6\nSand 1 2 3"))
  editing.allow(edit order, 1, 2, true)
  revised = with_ordered(order, read_grid("38 39 40\nBlack 4 5 6\nSand 1 2 3\nWhite 7 8 9"))
  expect revised.colors.map(color => color.barred) == [[], [], [2]]
}
