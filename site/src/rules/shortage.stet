// What a shortage costs, and which pairs to make first.
import ./batches { Job, exceeds, has_no_repeats, jobs_for, makes, sorted_batches }
import ./cartons { Lot, cartons_in }
import ./color_outcome { ColorOutcome, short_in }
import ./order { as_stock }

// `holds_up` is how many planned cartons couldn't ship even if every other size were complete.
pub data Scarcity { color: Size, size: Size, short: Size, holds_up: Int }

// Each size that the planned cartons are short of, with the one that holds up the most first.
pub fn scarce_sizes(outcomes: [ColorOutcome]) -> List<Scarcity> {
  claim every it in result {
    it.short > 0 and it.short == short_in(outcomes, it.color, it.size)
  }

  claim every color, outcome in outcomes {
    every size in 0..outcome.leftover.size {
      short_in(outcomes, color, size) == 0
        or any it in result { it.color == color and it.size == size }
    }
  }

  claim every at in 1..result.size { result[at - 1].holds_up >= result[at].holds_up }

  var found = List<Scarcity>()
  for color, outcome in outcomes {
    for size in 0..outcome.leftover.size {
      short = outcome.short(size)
      if short == 0 { continue }
      holds_up = fewest_to_hold(outcome.plan.packing.lots, size, short)
      found.push(Scarcity { color, size, short, holds_up })
    }
  }

  found.sorted_by(scarcity => (-scarcity.holds_up, scarcity.short))
}

// The fewest cartons wait if those that use the most of the size are held back first.
fn fewest_to_hold(lots: [Lot], size: Size, short: Size) -> Int {
  var missing: Int = short, held = 0
  for lot in lots.sorted_by(lot => -lot.carton.pairs_of(size)) {
    if missing <= 0 { break }
    count = min(lot.count, missing.ceil_div(lot.carton.pairs_of(size)))
    held += count
    missing -= count * lot.carton.pairs_of(size)
  }

  held
}

// The jobs are in the order in which they're first needed. `freed` has, for each color, how many
// more cartons can ship once they're all done.
pub data Run { jobs: List<Job>, freed: List<Int> }

// Spends at most `capacity` pairs on the held cartons, starting with those that lack the fewest.
pub fn next_run(outcomes: [ColorOutcome], capacity: Size) -> Run {
  spec unspent = capacity - result.jobs.sum(job => job.pairs)
  claim unspent >= 0
  claim has_no_repeats(result.jobs) and result.freed.size == outcomes.size
  claim every job in result.jobs { 0 < job.pairs <= short_in(outcomes, job.color, job.size) }

  // It never has the factory make a pair that wasn't ordered, or added by rounding.
  claim every job in result.jobs {
    spec left = outcomes[job.color].carried.left
    job.size < left.to_plan.size
      and left.finished[job.size] + job.pairs
        <= left.to_plan[job.size] + outcomes[job.color].plan.added[job.size]
  }

  // It makes all that's short, unless the capacity that's left is less than some held carton.
  claim (any outcome in outcomes { exceeds(outcome.held, unspent) })
    or every color, outcome in outcomes {
      every size in 0..outcome.leftover.size {
        makes(result.jobs, color, size, short_in(outcomes, color, size))
      }
    }

  jobs = jobs_for(sorted_batches(outcomes), capacity)
  freed = List.filled_by(outcomes.size, color => {
    cartons_freed(outcomes[color], jobs.filter(job => job.color == color))
  })

  Run { jobs, freed }
}

// Fills the plan afresh, so that this is just what the page will show once the pairs are entered.
fn cartons_freed(outcome: ColorOutcome, jobs: [Job]) -> Int {
  if jobs.is_empty() { return 0 }
  var finished = as_stock(outcome.carried.left.finished)
  for job in jobs { finished[job.size] += job.pairs }

  outcome.ready_with(finished) - cartons_in(outcome.ready)
}
