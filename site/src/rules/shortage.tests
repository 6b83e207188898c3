import ./color_outcome { work_out_color }
import ./order { Color, Order, Pairs }
import ./samples { Drawn, all_to_make, outcomes_of, small_order }
import ./shipped { Shipped }

type Some = Int where 0 <= it <= 40

fn run_of(order: Order, capacity: Size) -> Run { next_run(outcomes_of(order), capacity) }

// Black is planned as ten of A and two cartons of size 38, and Red as four of B.
fn two_colors() -> Order {
  var order = small_order([23, 20, 10], [15, 7, 10])
  order.colors.push(Color { name: "Red", ordered: [0, 8, 8], finished: [0, 8, 3] })
  order
}

test "sizes are ranked by the cartons that they hold up, and not by their missing pairs" {
  expect scarce_sizes(outcomes_of(two_colors())) == [
    Scarcity { color: 0, size: 1, short: 13, holds_up: 7 },
    Scarcity { color: 1, size: 2, short: 5, holds_up: 3 },
    Scarcity { color: 0, size: 0, short: 7, holds_up: 2 },
  ]
}

test "a size that only lacks its remainder isn't scarce" {
  expect scarce_sizes(outcomes_of(small_order([23, 20, 10], [22, 20, 10]))).is_empty()
}

test "the cartons that lack the fewest pairs are completed first, in any color" {
  // Red's next carton lacks one pair of size 40, and Black's a pair each of 38 and 39.
  run = run_of(two_colors(), 3)
  expect run.jobs.map(job => (job.color, job.size, job.pairs)) == [(1, 2, 1), (0, 0, 1), (0, 1, 1)]
  expect run.freed == [1, 1]
}

test "no pairs are made for a carton that would still be held" {
  expect run_of(small_order([23, 20, 10], [0, 0, 0]), 3) == Run { jobs: [], freed: [0] }
}

test "a run is within its capacity, and only makes what's short" (
  ordered: [Some; 3],
  finished: [Some; 3],
  capacity: Some,
) {
  order = small_order(ordered.map(pairs => Pairs(pairs)), finished.map(pairs => Pairs(pairs)))
  outcome = outcomes_of(order)[0]
  run = run_of(order, Size(capacity))
  expect run.jobs.sum(job => job.pairs) <= capacity
  expect run.jobs.all(job => 0 < job.pairs <= outcome.short(job.size))
  expect run.jobs.is_empty() == (run.freed == [0])

  whole = run_of(order, 1000)
  expect whole.freed == [cartons_in(outcome.held)]
  expect whole.jobs.sum(job => job.pairs) == scarce_sizes([outcome]).sum(scarcity => scarcity.short)
}

test "a size holds up as many cartons as wait when it alone is short" (
  ordered: [Some; 3],
  finished: [Some; 3],
) {
  pairs = ordered.map(count => Pairs(count))
  for scarcity in scarce_sizes(
    outcomes_of(small_order(pairs, finished.map(count => Pairs(count))))
  ) {
    var others_complete = copy pairs
    others_complete[scarcity.size] = finished[scarcity.size]
    expect cartons_in(outcomes_of(small_order(pairs, others_complete))[0].held) == scarcity.holds_up
  }
}

type Capacity = Int where 0 <= it <= 200

fn after_making(order: Order, jobs: [Job]) -> Order {
  var colors = copy order.colors
  for job in jobs { colors[job.color].finished[job.size] += job.pairs }

  Order { ..order, colors }
}

test "in any color, a run frees what it promised" (drawn: Drawn, capacity: Capacity) {
  order = drawn.order()
  (before, run) = (outcomes_of(order), run_of(order, Size(capacity)))
  for color, after in outcomes_of(after_making(order, run.jobs)) {
    expect run.freed[color] == cartons_in(before[color].held) - cartons_in(after.held)
    expect (run.freed[color] > 0) == run.jobs.any(job => job.color == color)
  }
}

test "a run that's as large as the shortage ends it in every color" (drawn: Drawn) {
  order = drawn.order()
  short = outcomes_of(order).sum(outcome => outcome.total_short())
  jobs = run_of(order, Size(short)).jobs
  expect jobs.sum(job => job.pairs) == short
  expect outcomes_of(after_making(order, jobs)).all(outcome => cartons_in(outcome.held) == 0)
}

// Completes one carton at a time, always one that lacks the fewest pairs. It has no answer if two
// different cartons of one color tie for that, since either may then be taken.
fn plain_run(outcomes: [ColorOutcome], capacity: Int) -> Map<(Size, Size), Int>? {
  var stock = outcomes.map(outcome => outcome.leftover.map(pairs => Int(pairs)))
  var waiting = List<(Size, List<Size>)>(), made = Map<(Size, Size), Int>()
  for color, outcome in outcomes {
    for lot in outcome.held {
      waiting.append(List.filled(lot.count, (color, lot.carton.pairs)))
    }
  }

  while not waiting.is_empty() {
    waiting.sort_by(((color, mix)) => (missing(stock[color], mix).sum(), color))
    (color, mix) = waiting.remove(0)
    lacks = missing(stock[color], mix)
    if made.values().sum() + lacks.sum() > capacity { break }
    for (its_color, other) in waiting {
      is_rival = its_color == color and other != mix
      if is_rival and missing(stock[color], other).sum() == lacks.sum() { return none }
    }

    for size, pairs in lacks {
      if pairs > 0 { made.get_or_insert((color, size), 0) += pairs }
      stock[color][size] += pairs - mix[size]
    }
  }

  made
}

fn missing(stock: [Int], mix: [Size]) -> List<Int> {
  List.filled_by(mix.size, size => max(0, mix[size] - stock[size]))
}

test "a run makes the same pairs as completing one carton at a time" (
  drawn: Drawn,
  capacity: Capacity,
) {
  order = drawn.order()
  made = plain_run(outcomes_of(order), capacity) else return
  expect run_of(order, Size(capacity)).jobs.map(job => ((job.color, job.size), Int(job.pairs)))
    == made.map((place, pairs) => (place, pairs))
}

test "in any color and mix, a size holds up what it alone would" (drawn: Drawn) {
  order = drawn.order()
  for it in scarce_sizes(outcomes_of(order)) {
    color = order.colors[it.color]
    var finished = all_to_make(outcomes_of(order)[it.color])
    finished[it.size] = color.finished[it.size]
    expect cartons_in(work_out_color(order, Color { ..color, finished }, Shipped {}).held)
      == it.holds_up
  }
}
