// The claims say nothing of a call that panics, or of a search that finds too little. So these try
// whole orders, with numbers of every magnitude.
import random
import ./cartons { cartons_in, positions }
import ./order { Assortment, Color, Pairs, PairsPerCarton, Percent, Terms }
import ./samples { Drawn, all_to_make }
import ./shortage { next_run, scarce_sizes }

type InMix = Int where 0 <= it <= 4

fn order_of(ordered: [Pairs], finished: [Pairs], mixes: [List<Pairs>], terms: Terms) -> Order {
  Order {
    sizes: positions(ordered.size).map(size => "{36 + size}"),
    colors: [Color { name: "Black", ordered, finished }],
    assortments: positions(mixes.size)
      .map(at => Assortment { id: at, name: "{at}", mix: mixes[at] }),
    terms,
  }
}

fn expect_nothing_left_unpacked(order: Order) {
  outcome = work_out(order)
  of_color = outcome.colors[0]
  for carton in order.assorted_cartons(order.colors[0]) + order.single_cartons() {
    expect carton.room_in(of_color.plan.packing.leftover, 1) == 0
  }

  for lot in of_color.held { expect lot.carton.room_in(of_color.leftover, lot.count) == 0 }

  expect scarce_sizes([of_color]).is_empty() == (cartons_in(of_color.held) == 0)
  expect next_run([of_color], Size(of_color.total_short())).freed == [cartons_in(of_color.held)]
}

test "no carton that could be filled is left unpacked" (
  ordered: [Pairs; 6],
  finished: [Pairs; 6],
  mixes: [[InMix; 6]; 4],
  terms: Terms,
) {
  expect_nothing_left_unpacked(
    order_of(ordered, finished, mixes.map(mix => mix.map(it => Pairs(it))), terms)
  )
}

test "nor is one when the mixes are absurd" (
  ordered: [Pairs; 4],
  finished: [Pairs; 4],
  mixes: [[Pairs; 4]; 4],
  terms: Terms,
) {
  expect_nothing_left_unpacked(
    order_of(ordered, finished, mixes.map(mix => mix.map(it => Pairs(it))), terms)
  )
}

// Generated values lean toward small ones, and it's numbers far apart that strain the search's
// floats.
test "nor when large and small numbers are mixed" {
  set_time_limit(120s)
  var rng = random.new(1)
  for _ in 0..200 {
    rows =
      List.filled_by(8, _ => List.filled_by(8, _ => Pairs(rng.below(Int(10).pow(rng.below(7))))))
    ordered = List.filled_by(8, _ => Pairs(rng.below(1_000_000)))
    finished = List.filled_by(8, _ => Pairs(rng.below(1_000_000)))
    expect_nothing_left_unpacked(order_of(ordered, finished, rows, Terms { overage: 10 }))
  }
}

test "an order with no sizes or no colors has no cartons" {
  expect work_out(Order {}).whole_order.lines.is_empty()
  expect work_out(order_of([], [], [[]], Terms {})).ready_now.lines.is_empty()
}

test "an order that's finished exactly has the same two lists, at any overage" (drawn: Drawn) {
  var order = drawn.order()
  for at, of_color in work_out(order).colors { order.colors[at].finished = all_to_make(of_color) }

  outcome = work_out(order)
  expect outcome.ready_now.lines == outcome.whole_order.lines
}
