import ./cartons { Lot, cartons_in }
import ./editing { add_assortment, rename_assortment, rename_color }
import ./example { example_order }
import ./merging { with_sizes }
import ./order { Assortment, Pairs, Terms }
import ./outcome { work_out }
import ./recording { without_latest }
import ./samples { Drawn, in_short, outcomes_of, record_all, record_some, small_order, ticked }

// The mixes and counts of a color's lots, with a shipped lot added to the one that it came from.
fn tally(lots: [Lot]) -> Map<List<Size>, Int> {
  var counts = Map<List<Size>, Int>()
  for lot in lots {
    if lot.count > 0 { counts.get_or_insert(lot.carton.pairs, 0) += lot.count }
  }

  counts
}

fn expect_only_recorded(before: Order, after: Order) {
  then = outcomes_of(before)
  for at, now in outcomes_of(after) {
    was = then[at]
    expect tally(now.shipped.planned + now.plan.packing.lots)
      == tally(was.shipped.planned + was.plan.packing.lots)
    expect tally(now.shipped.planned + now.ready) == tally(was.shipped.planned + was.ready)
    expect tally(now.shipped.extra + now.extra) == tally(was.shipped.extra + was.extra)
    expect now.remainder == was.remainder and now.held == was.held and now.leftover == was.leftover
    expect now.total_short() == was.total_short()
    for size in 0..now.remainder.size { expect now.added(size) == was.added(size) }

    expect now.plan.is_best == was.plan.is_best and now.is_best == was.is_best
  }
}

// Takes some of each ready line, unless that comes to nothing.
fn record_drawn(order: Order, picks: [u8]) -> Order? {
  lines = work_out(order).ready_now.lines
  counts =
    List.filled_by(lines.size, at => Size(picks[at % picks.size] % (lines[at].lot.count + 1)))
  if counts.sum() == 0 { none } else { record_some(order, counts) }
}

test "recording alone changes no plan, and no carton that's ready or held" (
  drawn: Drawn,
  picks: [[u8; 7]; 3],
  revised_overage: Bool,
  revised_rounding: Bool,
) {
  var order = each(drawn.order(), drawn.rounded_and_finished())
  for some_picks in picks {
    recorded = record_drawn(order, some_picks) else continue
    expect_only_recorded(order, recorded)
    expect work_out(without_latest(recorded)).ready_now == work_out(order).ready_now
    order = recorded

    // The next shipment starts from a revised order.
    order.colors[0].ordered[1] += 7
    order.colors[1].finished[2] += 9
    if revised_overage { order.terms.overage = 100 }
    if revised_rounding { order = ticked(order, is_on: not order.terms.rounds_up) }
  }
}

test "nor does it when the search stopped early" {
  mixes: List<List<Pairs>> = [[2, 0, 1, 0], [2, 0, 0, 0], [0, 2, 0, 1], [0, 2, 0, 0]]
  order = Order {
    sizes: ["36", "37", "38", "39"],
    colors: [
      Color { name: "Red", ordered: [4000, 4000, 1000, 1000], finished: [2001, 2001, 1000, 1000] },
    ],
    assortments: List.filled_by(4, at => Assortment { id: at, name: "{at}", mix: mixes[at] }),
    terms: Terms { overage: 100 },
  }

  expect not outcomes_of(order)[0].is_best
  expect_only_recorded(order, record_drawn(order, [200, 3]) else panic("nothing is ready"))
}

fn total_remainder(order: Order) -> Int { outcomes_of(order).sum(it => it.remainder.sum()) }

// White's extra cartons have five pairs of size 38, of which the overage only covers four.
test "pairs that an extra carton took from the remainder stay in it" {
  var order = record_all(example_order())
  expect_only_recorded(example_order(), order)
  expect total_remainder(order) == 92 and outcomes_of(order)[1].remainder[2] == 4
  order.terms.overage = 10
  expect total_remainder(order) == 92
}

// Size 38 has a remainder of one, and an extra carton of six. 30% of 23 covers six, and 22% five.
test "they count toward the order if a cut in the overage leaves them uncovered" {
  expect total_remainder(record_all(small_order([23, 20, 10], [99, 20, 10], overage: 22))) == 1
  var order = record_all(small_order([23, 20, 10], [99, 20, 10], overage: 30))
  order.terms.overage = 27
  expect total_remainder(order) == 1
  order.terms.overage = 22
  expect total_remainder(order) == 0
}

test "a change that has no bearing on a color's cartons doesn't reshuffle them" {
  recorded = record_drawn(example_order(), [3, 20, 11]) else panic("nothing is ready")
  var order = copy recorded
  order.heading.buyer = "Southwind"
  rename_color(edit order, 1, "Snow")
  rename_assortment(edit order, 0, "Z")
  add_assortment(edit order)
  order = with_sizes(with_sizes(order, order.sizes.reversed() + ["35"]), recorded.sizes)
  expect_only_recorded(recorded, order)
  order = with_sizes(order, ["35"] + order.sizes.reversed())
  expect total_remainder(order) == 92
  expect outcomes_of(order).map(it => it.held[..3].map(lot => lot.count))
    == outcomes_of(recorded).map(it => it.held[..3].map(lot => lot.count))
}

test "three more pairs of Black 39 add one carton to the example, and renumber none" {
  var order = record_all(example_order())
  order.colors[0].finished[3] = 175
  outcome = work_out(order)
  expect in_short(order.colors, outcome.ready_now.lines) == ["272-272 Black 1/2/3/3/2/1/0/0/0"]
  expect outcome.colors.sum(it => cartons_in(it.held)) == 41
}
