import ./cartons { cartons_in, positions }
import ./document { shipment_document }
import ./example { example_order }
import ./merging { with_sizes }
import ./order { Order, Pairs, Percent, max_pairs }
import ./samples { Drawn, outcomes_of, ready, record_all, record_some, ticked, uneven_order, whole }
import ./shortage { Scarcity, next_run, scarce_sizes }

fn added(order: Order) -> List<Size> {
  positions(order.sizes.size).map(size => outcomes_of(order)[0].added(size))
}

fn remainder(order: Order) -> List<Size> { outcomes_of(order)[0].remainder }

fn without_mixes(take ordered: List<Pairs>, per_carton: Int, overage: Percent) -> Order {
  var order = ticked(uneven_order())
  order.colors[0].ordered = ordered
  order.assortments = []
  order.terms.single_size_pairs = per_carton
  order.terms.overage = overage
  order
}

const all_ten: List<Text> = ["1-8 Black 3/6/3", "9-9 Black 12/0/0", "10-10 Black 0/0/12"]

test "a remainder of half a carton or more is rounded up, but only if the box is ticked" {
  expect whole(uneven_order()) == ["1-8 Black 3/6/3"]
  expect remainder(uneven_order()) == [10, 5, 6] and added(uneven_order()) == [0, 0, 0]
  order = ticked(uneven_order())
  expect whole(order) == all_ten and remainder(order) == [0, 5, 0] and added(order) == [2, 0, 6]
}

test "a rounded-up carton is held, and counts in the shortage" {
  outcomes = outcomes_of(ticked(uneven_order(finished: [34, 53, 30])))
  expect (cartons_in(outcomes[0].lots()), cartons_in(outcomes[0].held)) == (8, 2)
  expect outcomes[0].leftover.sum() == 21
  expect scarce_sizes(outcomes) == [
    Scarcity { color: 0, size: 0, short: 2, holds_up: 1 },
    Scarcity { color: 0, size: 2, short: 6, holds_up: 1 },
  ]
  run = next_run(outcomes, 8)
  expect run.jobs.map(job => (job.size, job.pairs)) == [(0, 2), (2, 6)] and run.freed == [2]
}

test "it ships as a planned carton, and not as an extra one" {
  order = uneven_order(finished: [36, 53, 36])
  expect ready(ticked(order)) == all_ten and outcomes_of(ticked(order))[0].leftover.sum() == 5
  expect ready(order) == ["1-8 Black 3/6/3", "9-9 Black 12/0/0 extra", "10-10 Black 0/0/12 extra"]
}

test "it shares its size's line, and half of five is more than two" {
  order = without_mixes([22, 23, 25], 5, 25)
  expect whole(order) == ["1-4 Black 5/0/0", "5-9 Black 0/5/0", "10-14 Black 0/0/5"]
  expect added(order) == [0, 2, 0] and remainder(order) == [2, 0, 0]
}

// 20% of 30 is just the six pairs that size 38 lacks.
test "a size is only rounded up if the overage has room for the whole carton" {
  (overage, pairs): (Percent, List<Size>) = each((20, [2, 0, 6]), (19.9, [2, 0, 0]), (0, [0, 0, 0]))
  var order = ticked(uneven_order())
  order.terms.overage = overage
  expect added(order) == pairs
}

test "nothing is added to a size that has no remainder" {
  expect added(without_mixes([0, 1, 24], each(1, 12), 100)) == [0, 0, 0]
}

test "two more pairs of Navy 41 fill a carton in the example" {
  navy = outcomes_of(ticked(example_order()))[2]
  expect navy.plan.added[5] == 2 and navy.remainder[5] == 0
}

test "the largest quantity is rounded up, and a run can be worked out for it" {
  outcomes = outcomes_of(without_mixes([max_pairs, 0, 0], 10, 1))
  expect outcomes[0].plan.added == [1, 0, 0] and next_run(outcomes, 1_000_000).freed == [100_000]
}

test "ticking the box only adds a carton to the sizes that have half of one, and room for it" (
  drawn: Drawn,
) {
  order = ticked(drawn.order(), is_on: false)
  (per_carton, plain) = (order.terms.single_size_pairs, outcomes_of(order))
  for at, rounded in outcomes_of(ticked(order)) {
    var lots = copy plain[at].plan.packing.lots, left = copy plain[at].remainder
    for size, ordered in order.colors[at].ordered {
      if 2 * left[size] < per_carton { continue }
      total = ordered - left[size] + per_carton
      if total * 1000 > ordered * (1000 + order.terms.overage.units) { continue }
      lots[lots.size - left.size + size].count += 1
      left[size] = 0
    }

    expect rounded.plan.packing.lots == lots and rounded.remainder == left
    for size, ordered in order.colors[at].ordered {
      expect lots.sum(lot => lot.pairs_of(size)) + left[size] == ordered + rounded.plan.added[size]
    }
  }
}

// PO-2 has all ten cartons ready, and only that of size 36 has shipped.
fn after_one_carton() -> Order {
  record_some(ticked(uneven_order(finished: [36, 53, 36])), [0, 1, 0])
}

test "a rounded-up carton that ships first takes no pairs from the assorted ones" {
  order = after_one_carton()
  expect ready(order) == ["2-9 Black 3/6/3", "10-10 Black 0/0/12"]
  expect added(order) == [2, 0, 6] and remainder(order) == [0, 5, 0]
  unticked = ticked(order, is_on: false)
  expect whole(unticked) == ["1-1 Black 12/0/0", "2-9 Black 3/6/3"]
  expect remainder(unticked) == [0, 5, 6]
  expect added(with_sizes(order, ["38", "35", "37", "36"])) == [6, 0, 0, 2]
}

test "unticking the box after the last shipment leaves the remainder as it was" {
  order = record_all(after_one_carton())
  expect ready(order).is_empty() and whole(order).size == 3 and added(order) == [2, 0, 6]
  expect shipment_document(order.shipments, 1).cells().last()
    == ["", "Over or short", "2", "-5", "6", "3"]
  unticked = ticked(order, is_on: false)
  expect whole(unticked) == whole(order) and remainder(unticked) == [0, 5, 0]
}

test "ticking the box after a shipment rounds up what's left to plan" {
  order = record_all(uneven_order(finished: [24, 48, 24]))
  outcome = outcomes_of(ticked(order))[0]
  expect whole(ticked(order)) == all_ten
  expect (cartons_in(outcome.held), outcome.total_short()) == (2, 24)
  expect whole(order) == ["1-8 Black 3/6/3"] and remainder(order) == [10, 5, 6]
}

test "the rounded-up carton is the last of its line to ship" {
  var order = without_mixes([0, 23, 0], 5, 25)
  order.colors[0].finished[1] = 25
  expect remainder(ticked(record_some(order, [4]), is_on: false)) == [0, 3, 0]
  expect remainder(ticked(record_some(order, [5]), is_on: false)) == [0, 0, 0]
}

test "shipped extra cartons can leave the overage no room for rounding" {
  order = ticked(record_all(uneven_order(finished: [36, 53, 36])))
  expect added(order) == [0, 0, 0] and whole(order).size == 3
}

// Size 36 has a remainder of seven, and 1.5% has room for an extra carton of A but not to round up.
test "a raised overage only rounds up what the extra cartons have left of a remainder" {
  (extra, pairs) = each((0, 5), (1, 0))
  var order = ticked(uneven_order(finished: [243, 486, 243]))
  order.colors[0].ordered = [247, 480, 240]
  order.terms.overage = 1.5
  order = record_some(order, [80, extra])
  order.terms.overage = 50
  expect added(order)[0] == pairs
}

test "a change of overage after a shipment decides what's rounded up" {
  var order = record_all(ticked(uneven_order(finished: [24, 48, 24])))
  order.terms.overage = 10
  expect added(order) == [2, 0, 0] and remainder(order) == [0, 5, 6]
}

test "a color that's planned afresh counts all of a shipped carton toward its order" {
  var order = after_one_carton()
  order.colors[0].ordered[1] = 54
  expect outcomes_of(order)[0].carried.left.to_plan == [22, 54, 30]
  expect added(order) == [0, 0, 3] and remainder(order) == [1, 0, 0]
}

// Twelve pairs each of 36 and 38 fill one carton of A, or both of the rounded-up ones.
test "what's ready is chosen again once rounding has changed the plan" {
  order = record_some(uneven_order(finished: [15, 12, 15]), [1])
  expect ready(order) == ["2-2 Black 3/6/3"]
  expect ready(ticked(order)) == ["2-2 Black 12/0/0", "3-3 Black 0/0/12"]
}
