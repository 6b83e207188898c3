// Works out which cartons a color's finished pairs can fill: the planned ones, and then extra ones.
import ./cartons { Counts, Lot, Packing, divides, lacks_pairs, pack_most, packed, pairs_in }
import ./order { max_pairs }
import ./search
import ./unshipped { Unshipped }

// It has a lot for each of the plan's. `is_best` is false if more cartons might have been filled.
pub data Filled { lots: List<Lot>, is_best: Bool }

// Fills as many of the planned cartons as it can. `kept` saves searching for their counts.
pub fn fill_planned(planned: [Lot], finished: [Size], kept: read Counts?) -> Filled {
  claim result.lots.size == planned.size and every at, lot in result.lots {
    lot.carton == planned[at].carton and lot.count <= planned[at].count
  }

  claim every size, pairs in finished { packed(result.lots, size) <= pairs }

  // A lot is only cut short by a size that the plan as a whole is short of.
  claim every at, lot in result.lots {
    lot.count == planned[at].count or any size, pairs in finished {
      pairs - packed(result.lots, size) < lot.carton.pairs_of(size)
        and pairs < packed(planned, size)
    }
  }

  stock = List.filled_by(finished.size, size => Size(min(finished[size], pairs_in(planned, size))))
  (ready, is_best) = most_cartons(stock, planned, kept)

  // Holding the stock to the plan's pairs never cuts a lot short, so only a shortage can.
  prove every at, lot in ready.lots {
    every size in 0..finished.size {
      lot.count == planned[at].count
        or packed(ready.lots, size) + lot.carton.pairs_of(size) <= packed(planned, size)
    }
  }

  Filled { lots: ready.lots, is_best }
}

// The planned cartons that aren't ready.
pub fn held_back(planned: [Lot], ready: [Lot]) -> List<Lot> {
  proved require ready.size == planned.size and every at, lot in ready {
    lot.carton == planned[at].carton and lot.count <= planned[at].count
  }

  claim divides(planned, ready, result)
  claim every size: Int {
    packed(ready, size) + packed(result, size) == packed(planned, size)
  }

  List.filled_by(planned.size, at => planned[at].with_count(planned[at].count - ready[at].count))
}

// Fills more cartons of the plan's kinds, from the pairs that are finished, within the overage and
// not needed by the plan.
pub fn fill_extra(planned: [Lot], left: Unshipped, kept: read Counts?) -> Filled {
  proved require every lot in planned { lot.carton.pairs.size == left.room.size }
  claim result.lots.size == planned.size
    and every at, lot in result.lots { lot.carton == planned[at].carton }
  claim every size in 0..left.room.size {
    0 <= packed(result.lots, size) <= spare(planned, left, size)
  }

  // It stops where those pairs run out.
  claim every lot in planned {
    not lot.carton.has_pairs() or any size in 0..left.room.size {
      packed(result.lots, size) + lot.carton.pairs_of(size) > spare(planned, left, size)
    }
  }

  stock = List.filled_by(left.room.size, size => {
    Size(max(0, min(left.finished[size], left.room[size]) - pairs_in(planned, size)))
  })

  (extra, is_best) = most_cartons(stock, planned.map(lot => lot.with_count(max_pairs)), kept)
  prove every lot in extra.lots {
    not lot.carton.has_pairs() or lacks_pairs(extra.leftover, lot.carton)
  } by {
    cartons.high_limit_is_no_limit(extra, lot, max_pairs)
  }

  Filled { lots: extra.lots, is_best }
}

pub spec fn spare(planned: [Lot], left: Unshipped, size: Int) -> Int {
  require 0 <= size < left.room.size

  max(0, min(left.finished[size], left.room[size]) - packed(planned, size))
}

// Also returns whether the search was sure that no more cartons can be filled.
fn most_cartons(stock: [Size], limits: [Lot], kept: read Counts?) -> (Packing, Bool) {
  claim result.0.available == stock and result.0.lots.size == limits.size
  claim every at, lot in result.0.lots {
    lot.carton == limits[at].carton and lot.count <= limits[at].count
  }

  claim every at, lot in result.0.lots {
    lot.count == limits[at].count or lacks_pairs(result.0.leftover, lot.carton)
  }

  if kept is some(it) { return (pack_most(stock, limits, it.counts), it.is_best) }
  proposal = search.propose(stock, limits, :most_cartons)
  (pack_most(stock, limits, proposal.lots.map(lot => lot.count)), proposal.is_best)
}
