import ./order { Color }
import ./samples { small_order }
import ./shipment { ship }

type Some = Int where 0 <= it <= 40

fn run_of(order: Order, capacity: Size) -> Run { next_run(order, ship(order), capacity) }

// Black is planned as ten of A and two cartons of size 38, and Red as four of B.
fn two_colors() -> Order {
  var order = small_order([23, 20, 10], [15, 7, 10])
  order.colors.push(Color { name: "Red", ordered: [0, 8, 8], finished: [0, 8, 3] })
  order
}

test "sizes are ranked by the cartons that they hold up, and not by their missing pairs" {
  expect scarce_sizes(ship(two_colors())) == [
    Scarcity { color: 0, size: 1, short: 13, holds_up: 7 },
    Scarcity { color: 1, size: 2, short: 5, holds_up: 3 },
    Scarcity { color: 0, size: 0, short: 7, holds_up: 2 },
  ]
}

test "a size that only lacks its remainder isn't scarce" {
  expect scarce_sizes(ship(small_order([23, 20, 10], [22, 20, 10]))).is_empty()
}

test "the cartons that lack the fewest pairs are completed first, in any color" {
  // Red's next carton lacks one pair of size 40, and Black's a pair each of 38 and 39.
  run = run_of(two_colors(), 3)
  expect run.jobs.map(job => (job.color, job.size, job.pairs)) == [(1, 2, 1), (0, 0, 1), (0, 1, 1)]
  expect run.freed == [1, 1]
}

test "no pairs are made for a carton that would still be held" {
  expect run_of(small_order([23, 20, 10], [0, 0, 0]), 3) == Run { jobs: [], freed: [0] }
}

test "a run is within its capacity, and only makes what's short" (
  ordered: [Some; 3],
  finished: [Some; 3],
  capacity: Some,
) {
  order = small_order(ordered.map(pairs => Pairs(pairs)), finished.map(pairs => Pairs(pairs)))
  shipment = ship(order)[0]
  run = run_of(order, Size(capacity))
  expect run.jobs.sum(job => job.pairs) <= capacity
  expect run.jobs.all(job => 0 < job.pairs <= shipment.short(job.size))
  expect run.jobs.is_empty() == (run.freed == [0])

  whole = run_of(order, 1000)
  expect whole.freed == [cartons_in(shipment.held)]
  expect whole.jobs.sum(job => job.pairs)
    == scarce_sizes([shipment]).sum(scarcity => scarcity.short)
}

test "a size holds up as many cartons as wait when it alone is short" (
  ordered: [Some; 3],
  finished: [Some; 3],
) {
  pairs = ordered.map(count => Pairs(count))
  for scarcity in scarce_sizes(ship(small_order(pairs, finished.map(count => Pairs(count))))) {
    var others_complete = copy pairs
    others_complete[scarcity.size] = finished[scarcity.size]
    expect cartons_in(ship(small_order(pairs, others_complete))[0].held) == scarcity.holds_up
  }
}
