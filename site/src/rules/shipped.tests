// What's ready and what's planned once some cartons have shipped.
import ./cartons { cartons_in }
import ./editing { remove_assortment, rename_color }
import ./merging { with_ordered, with_sizes }
import ./outcome { work_out }
import ./pasted_grid { read_grid }
import ./samples {
  black_and_white, black_order, outcomes_of, ready, record_all, record_some, whole,
}

// The cartons held, the pairs short and the pairs left over.
fn waiting(order: Order) -> (Int, Int, Int) {
  outcomes = outcomes_of(order)
  (
    outcomes.sum(it => cartons_in(it.held)),
    outcomes.sum(it => it.total_short()),
    outcomes.sum(it => it.leftover.sum()),
  )
}

test "what's ready is only of unshipped pairs, and is numbered on from the last shipped" {
  var order = record_all(black_and_white())
  expect ready(order).is_empty() and waiting(order) == (3, 18, 18)
  order.colors[0].finished[1] = 48
  expect ready(order) == ["11-13 Black 3/6/3"]
  expect whole(order)
    == ["1-5 Black 3/6/3", "6-9 White 3/6/3", "10-10 White 0/0/12", "11-13 Black 3/6/3"]
  expect work_out(order).whole_order.lines.map(line => line.shipment) == [1, 1, 1, none]
}

test "the cartons that a shipment didn't take are still ready" {
  order = record_some(black_and_white(), [2, 0, 1])
  expect ready(order) == ["4-6 Black 3/6/3", "7-10 White 3/6/3"] and waiting(order).0 == 3
}

test "the ordered pairs that remain after a revision are planned by today's rules" {
  var order = record_all(black_and_white())
  order.colors[0].ordered[0] = 15
  expect outcomes_of(order)[0].carried.left.to_plan == [0, 18, 9]
  expect whole(order)[3..] == ["11-11 Black 0/12/0"] and waiting(order) == (1, 12, 18)
}

test "a changed assortment and a new size only affect unshipped cartons" {
  var order = record_all(black_and_white())
  rename_color(edit order, 0, "Jet")
  order.assortments[0].mix = [4, 4, 4]
  order = with_sizes(order, ["36", "37", "38", "39"])
  expect whole(order)
    == ["1-5 Jet 3/6/3/0", "6-9 White 3/6/3/0", "10-10 White 0/0/12/0", "11-12 Jet 4/4/4/0"]
  expect waiting(order) == (2, 8, 18)
}

test "shipped cartons outlast their assortment and their size of carton" {
  var order = record_all(black_and_white())
  remove_assortment(edit order, 1)
  order.terms.single_size_pairs = 9
  expect whole(order)[2..]
    == ["10-10 White 0/0/12", "11-11 Black 9/0/0", "12-13 Black 0/9/0", "14-14 Black 0/0/9"]
  expect work_out(order).shipped.lines[0].lot.carton.kind == :former("A")
}

test "shipped pairs follow their color and size through a revision that reorders both" {
  var order = record_all(black_and_white())
  rename_color(edit order, 0, "Jet")
  order =
    with_ordered(order, read_grid("38 35 37 36\nBlack 0 0 0 0\nWHITE 24 0 24 12\nJet 24 0 48 24"))
  expect whole(order)
    == ["1-5 Jet 3/0/6/3", "6-9 WHITE 3/0/6/3", "10-10 WHITE 12/0/0/0", "11-13 Jet 3/0/6/3"]
  expect work_out(order).shipped.lines[2].lot.carton.kind == :single(0)
}

test "the overage is for all shipments together" {
  var order = black_order([27, 54, 27], overage: 25)
  expect ready(order) == ["1-8 Black 3/6/3", "9-9 Black 3/6/3 extra"]
  order = record_all(order)
  order.colors[0].finished = [60, 120, 60]
  expect ready(order) == ["10-10 Black 3/6/3 extra"]
  order = record_all(order)
  expect ready(order).is_empty() and waiting(order) == (0, 0, 120)
}

test "shipped extra pairs all count toward the order once a cut in the overage plans it afresh" {
  var order = record_all(black_order([36, 24, 24], overage: 50))
  expect whole(order) == ["1-4 Black 3/6/3", "5-5 Black 12/0/0 extra", "6-9 Black 3/6/3"]
  expect waiting(order) == (4, 24, 24)
  order.colors[0].finished[1] = 48
  expect ready(order) == ["6-9 Black 3/6/3"]
  order.terms.overage = 25
  expect outcomes_of(order)[0].carried.left.to_plan == [0, 24, 12]
  expect ready(order) == ["6-7 Black 0/12/0", "8-8 Black 0/0/12"]
}

test "a new mix or size of carton makes them count too, and they follow their size" {
  var order = record_all(black_order([36, 24, 24], overage: 50))
  if each(true, false) {
    order.assortments[0].mix = [0, 6, 3]
  } else {
    order.terms.single_size_pairs = 6
  }

  expect outcomes_of(order)[0].carried.left.to_plan == [0, 24, 12]
  order.colors[0].finished[1] = 48
  order = with_sizes(record_all(order), ["38", "35", "37", "36"])
  expect outcomes_of(order)[0].carried.counted == [0, 0, 0, 12]
}

test "an order that's cut to less than has shipped has nothing left to plan" {
  var order = record_all(black_order([24, 48, 24], overage: 25))
  order.colors[0].ordered = [20, 40, 20]
  expect whole(order) == ["1-8 Black 3/6/3"]
    and outcomes_of(order)[0].carried.left.to_plan == [0, 0, 0]
}
