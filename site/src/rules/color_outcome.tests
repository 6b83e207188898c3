import ./cartons { cartons_in }
import ./order { Pairs, Percent }
import ./samples { outcomes_of, small_order }

type Some = Int where 0 <= it <= 40

fn outcome_of(
  take ordered: List<Pairs>,
  take finished: List<Pairs>,
  overage: Percent = 0,
) -> ColorOutcome {
  outcomes_of(small_order(ordered, finished, overage))[0]
}

fn lot_counts(lots: [Lot]) -> List<Size> { lots.map(lot => lot.count) }

// An order of 23, 20 and 10 is planned as ten of A and two cartons of size 38, with a pair over.
test "a finished order ships as it was planned" {
  outcome = outcome_of([23, 20, 10], [23, 20, 10])
  expect lot_counts(outcome.ready) == [10, 0, 2, 0, 0]
  expect cartons_in(outcome.held) == 0 and cartons_in(outcome.extra) == 0
  expect outcome.leftover == [1, 0, 0]
}

test "one scarce size holds up cartons, and strands the other sizes" {
  outcome = outcome_of([23, 20, 10], [23, 7, 10])
  expect lot_counts(outcome.ready) == [3, 0, 2, 0, 0]
  expect lot_counts(outcome.held) == [7, 0, 0, 0, 0]
  expect outcome.leftover == [8, 1, 7]
  expect [outcome.short(0), outcome.short(1), outcome.short(2)] == [0, 13, 0]
}

test "a scarce size goes where it fills the most cartons" {
  expect lot_counts(outcome_of([23, 20, 10], [12, 20, 10]).ready) == [10, 0, 0, 0, 0]
}

test "extra pairs ship up to the overage, and no further" {
  // Size 38 may reach 27 at 20%, and 28 at 22%. The planned cartons take 22.
  expect cartons_in(outcome_of([23, 20, 10], [99, 20, 10], overage: 20).extra) == 0
  outcome = outcome_of([23, 20, 10], [99, 20, 10], overage: 22)
  expect lot_counts(outcome.extra) == [0, 0, 1, 0, 0]
  expect outcome.leftover == [71, 0, 0]
}

test "pairs that a held carton is waiting with aren't shipped as overage" {
  outcome = outcome_of([23, 20, 10], [23, 0, 10], overage: 100)
  expect cartons_in(outcome.extra) == 0 and outcome.leftover == [11, 0, 10]
}

test "no other choice of planned cartons ships more" (ordered: [Some; 3], finished: [Some; 3]) {
  outcome = outcome_of(ordered.map(pairs => Pairs(pairs)), finished.map(pairs => Pairs(pairs)))
  planned = lot_counts(outcome.plan.packing.lots)
  var most = 0
  for a in 0..=planned[0] {
    for b in 0..=planned[1] {
      left = [finished[0] - a, finished[1] - 2 * a - 2 * b, finished[2] - a - 2 * b]
      if left.any(pairs => pairs < 0) { continue }
      singles = List.filled_by(3, size => min(left[size] / 6, planned[2 + size]))
      most = max(most, a + b + singles.sum())
    }
  }

  expect cartons_in(outcome.ready) == most
  expect cartons_in(outcome.extra) == 0
}
