// Works out what each held carton lacks, and which of those pairs a run can make.
import ./cartons { Carton, Lot, packed }
import ./color_outcome { ColorOutcome, short_in, shortfall }

pub data Job { color: Size, size: Size, pairs: Size }

// Some held cartons, each of which lacks the same pairs.
pub data Batch { color: Size, lacks: List<Size>, count: Size }

pub spec fn Batch.lacks_of(self, color: Int, size: Int) -> Int {
  if @color == color and 0 <= size < @lacks.size { @count * @lacks[size] } else { 0 }
}

// The pairs of one color and size that it takes to complete these batches.
pub spec fn lacked(batches: [Batch], color: Int, size: Int) -> Int {
  batches.sum(batch => batch.lacks_of(color, size))
}

pub spec fn has_no_repeats(jobs: [Job]) -> Bool {
  every at, job in jobs {
    every other in jobs[..at] { other.color != job.color or other.size != job.size }
  }
}

pub spec fn makes(jobs: [Job], color: Int, size: Int, pairs: Int) -> Bool {
  pairs == 0 or any job in jobs {
    job.color == color and job.size == size and job.pairs == pairs
  }
}

// Whether some held carton has more than this many pairs.
pub spec fn exceeds(held: [Lot], pairs: Int) -> Bool {
  any lot in held { lot.count > 0 and lot.carton.pairs.sum() > pairs }
}

// All the held cartons, starting with those that lack the fewest pairs.
pub fn sorted_batches(outcomes: [ColorOutcome]) -> List<Batch> {
  claim every color: Int, size: Int {
    lacked(result, color, size) == short_in(outcomes, color, size)
  }

  claim every batch in result {
    batch.color < outcomes.size and exceeds(outcomes[batch.color].held, batch.lacks.sum() - 1)
  }

  var batches = List<Batch>()
  for done, outcome in outcomes { batches.append(batches_of(done, outcome)) }

  batches.sorted_by(batch => batch.lacks.sum())
}

// Completes the batches' cartons in turn, for as long as the capacity lasts.
pub fn jobs_for(batches: [Batch], capacity: Size) -> List<Job> {
  spec left = capacity - result.sum(job => job.pairs)
  claim left >= 0 and has_no_repeats(result)
  claim every job in result { 0 < job.pairs <= lacked(batches, job.color, job.size) }
  claim (any batch in batches { batch.lacks.sum() > left })
    or every color: Size, size: Size { makes(result, color, size, lacked(batches, color, size)) }

  var to_make = Map<(Size, Size), Size>(), unspent: Int = capacity
  for done, batch in batches {
    invariant unspent >= 0 and unspent + to_make.values().sum() == capacity
    invariant every color: Size, size: Size {
      made(to_make, color, size) <= lacked(batches[..done], color, size)
    }

    invariant (any other in batches { other.lacks.sum() > unspent })
      or every color: Size, size: Size {
        made(to_make, color, size) == lacked(batches[..done], color, size)
      }

    count = min(batch.count, unspent / batch.lacks.sum())
    unspent -= count * batch.lacks.sum()
    if count > 0 {
      add_pairs(edit to_make, Batch { color: batch.color, lacks: copy batch.lacks, count })
    }
  }

  to_make.map(((color, size), pairs) => Job { color, size, pairs })
}

spec fn made(to_make: Map<(Size, Size), Size>, color: Size, size: Size) -> Int {
  to_make.get((color, size)) else 0
}

fn add_pairs(edit to_make: Map<(Size, Size), Size>, batch: Batch) {
  proved require batch.count > 0 and every _, pairs in to_make { pairs > 0 }
  claim every _, pairs in to_make { pairs > 0 }
  claim to_make.values().sum() == (old to_make).values().sum() + batch.count * batch.lacks.sum()
  claim every color: Size, size: Size {
    made(to_make, color, size) == made(old to_make, color, size) + batch.lacks_of(color, size)
  }

  for done, pairs in batch.lacks {
    invariant to_make.values().sum()
      == (old to_make).values().sum() + batch.count * batch.lacks[..done].sum()
    invariant every color: Size, size: Size {
      made(to_make, color, size)
        == made(old to_make, color, size)
          + if size < done { batch.lacks_of(color, size) } else { 0 }
    }

    if pairs > 0 {
      to_make.get_or_insert((batch.color, done), 0) += batch.count * pairs
    }
  }
}

// Goes through one color's held cartons, always taking the one that lacks the fewest pairs. The
// leftover pairs only dwindle, so no batch lacks fewer than the one before it.
fn batches_of(color: Size, outcome: ColorOutcome) -> List<Batch> {
  claim every batch in result {
    batch.color == color
      and batch.lacks.size == outcome.leftover.size
      and exceeds(outcome.held, batch.lacks.sum() - 1)
  }

  claim every other: Int, size: Int {
    lacked(result, other, size)
      == if other == color { shortfall(outcome.plan, outcome.carried.left, size) } else { 0 }
  }

  var held = outcome.held.filter(lot => lot.count > 0)
  var stock = copy outcome.leftover, batches = List<Batch>()
  while not held.is_empty() {
    invariant stock.size == outcome.leftover.size
    invariant every lot in held {
      lot.count > 0
        and lot.carton.pairs.size == stock.size
        and exceeds(outcome.held, lot.carton.pairs.sum() - 1)
    }

    invariant every batch in batches {
      batch.color == color
        and batch.lacks.size == outcome.leftover.size
        and exceeds(outcome.held, batch.lacks.sum() - 1)
    }

    // The batches so far, and the cartons that are still held, lack all that's short between them.
    invariant every size in 0..stock.size {
      lacked(batches, color, size) + max(0, packed(held, size) - stock[size])
        == shortfall(outcome.plan, outcome.carried.left, size)
    }

    held.sort_by(lot => lacking(stock, lot.carton).sum())
    carton = held[0].carton
    count = count_alike(stock, held[0])
    batches.push(Batch { color, lacks: lacking(stock, carton), count })
    stock =
      List.filled_by(stock.size, size => Size(max(0, stock[size] - count * carton.pairs_of(size))))
    spec before = held
    prove every size in 0..stock.size { count * carton.pairs_of(size) <= packed(before, size) } by {
      cartons.packed_has_each(before, size)
    }

    held[0].count -= count
    prove every size in 0..stock.size {
      packed(held, size) == packed(before, size) - count * carton.pairs_of(size)
    }

    spec between = held
    held.retain(lot => lot.count > 0)
    prove every size in 0..stock.size { packed(held, size) == packed(between, size) }
  }

  batches
}

fn lacking(stock: [Size], carton: Carton) -> List<Size> {
  claim result.size == stock.size
    and every size, pairs in stock { result[size] == max(0, carton.pairs_of(size) - pairs) }
  claim if carton.pairs.size == stock.size { result.sum() <= carton.pairs.sum() }

  List.filled_by(stock.size, size => Size(max(0, carton.pairs_of(size) - stock[size])))
}

// How many of the lot's cartons lack the same pairs as its first, which is until a size runs out.
fn count_alike(stock: [Size], lot: Lot) -> Size {
  claim result <= lot.count
  claim every size, pairs in stock {
    result * max(0, lot.carton.pairs_of(size) - pairs)
      == max(0, result * lot.carton.pairs_of(size) - pairs)
  }

  var count = lot.count
  for size, pairs in stock {
    needed = lot.carton.pairs_of(size)
    if needed > 0 and pairs > 0 { count = min(count, max(1, pairs / needed)) }
  }

  count
}
