// Cartons, and the one way to fill them from a stock of pairs. A list of pairs always has one
// number for each of the order's sizes, and a size is known by its position in that list.

// The assortment or the size that a carton is for, by its position in the order. A shipped
// carton's assortment may since have been changed or removed, and then only its name is known.
pub type Kind = assorted(Size) | single(Size) | former(Text)

pub data Carton { kind: Kind, pairs: List<Size> }

// Some cartons that are all alike.
pub data Lot { carton: Carton, count: Size }

// How many there are of each lot. `is_best` is false if the search for them stopped early.
pub data Counts { counts: List<Size>, is_best: Bool }

pub fn positions(count: Size) -> List<Size> { List.filled_by(count, at => Size(at)) }

pub fn Carton.pairs_of(self, size: Int) -> Size {
  claim result == if 0 <= size < @pairs.size { @pairs[size] } else { 0 }

  @pairs.get(size) else 0
}

pub fn Carton.total(self) -> Int { @pairs.sum() }

pub fn Lot.pairs_of(self, size: Int) -> Int { Int(@count) * @carton.pairs_of(size) }

pub fn Lot.with_count(self, count: Size) -> Lot { Lot { carton: @carton, count } }

pub fn Lot.is_assorted(self) -> Bool { @carton.kind is not :single(_) }

pub fn Lot.total(self) -> Int { @count * @carton.total() }

// What the claims mean by the pairs of one size that some lots hold.
pub spec fn packed(lots: [Lot], size: Int) -> Int {
  lots.sum(lot => lot.count * lot.carton.pairs_of(size))
}

// No lot holds more of a size than all of them do.
pub proof fn packed_has_each(lots: [Lot], size: Int) {
  claim packed(lots, size) >= 0
  claim every lot in lots { lot.count * lot.carton.pairs_of(size) <= packed(lots, size) }
}

// Whether each of the `whole` lots is shared out between a lot of `part` and a lot of `rest`.
pub spec fn divides(whole: [Lot], part: [Lot], rest: [Lot]) -> Bool {
  part.size == whole.size and rest.size == whole.size and every at, lot in whole {
    part[at].carton == lot.carton
      and rest[at].carton == lot.carton
      and part[at].count + rest[at].count == lot.count
  }
}

pub fn pairs_in(lots: [Lot], size: Int) -> Int {
  claim result == packed(lots, size)

  lots.sum(lot => lot.pairs_of(size))
}

pub fn total_pairs(lots: [Lot]) -> Int {
  claim result == lots.sum(lot => lot.count * lot.carton.pairs.sum())

  lots.sum(lot => lot.total())
}

pub fn cartons_in(lots: [Lot]) -> Int { lots.sum(lot => lot.count) }

// How many of this carton the stock can fill, up to `wanted`.
pub fn Carton.room_in(self, stock: [Size], wanted: Size) -> Size {
  claim result <= wanted
  claim every size in 0..stock.size { result * @pairs_of(size) <= stock[size] }
  claim result == wanted
    or any size in 0..stock.size { (result + 1) * @pairs_of(size) > stock[size] }

  var room = wanted
  for size, pairs in stock {
    needed = @pairs_of(size)
    if needed > 0 { room = min(room, pairs / needed) }
  }

  room
}

// One color's pairs, divided between full cartons and what's left over.
pub type Packing {
  pub readonly available: List<Size>,
  pub readonly lots: List<Lot>,
  pub readonly leftover: List<Size>,
}
  claim @leftover.size == @available.size
  // No pair is lost, invented or packed twice.
  claim every size in 0..@available.size {
    packed(@lots, size) + @leftover[size] == @available[size]
  }

// Fills the wanted lots in turn, each as far as the pairs allow. A search may want anything, since
// it's this function that decides what is packed.
pub fn pack(available: [Size], wanted: [Lot]) -> Packing {
  claim result.available == available
  claim result.lots.size == wanted.size
  claim every at, lot in result.lots {
    lot.carton == wanted[at].carton and lot.count <= wanted[at].count
  }

  // A lot is only cut short if what's left can't fill another of its cartons.
  claim every at, lot in result.lots {
    lot.count == wanted[at].count or lacks_pairs(result.leftover, lot.carton)
  }

  var lots = List<Lot>(), leftover: List<Size> = available
  for lot in wanted {
    // Each pair that leaves the stock arrives in a lot.
    invariant every size in 0..available.size {
      packed(lots, size) + leftover[size] == available[size]
    }

    filled = lot.with_count(lot.carton.room_in(leftover, lot.count))
    if filled.count > 0 { leftover = without(leftover, filled) }
    lots.push(filled)
  }

  Packing { available, lots, leftover }
}

// Fills the proposed count of each lot, and then any more cartons that the limits and the rest of
// the pairs allow. So however poor the proposal, no carton that could be filled is left empty.
pub fn pack_most(available: [Size], limits: [Lot], proposed: [Size]) -> Packing {
  require proposed.size == limits.size
  claim result.available == available and result.lots.size == limits.size
  claim every at, lot in result.lots {
    lot.carton == limits[at].carton and lot.count <= limits[at].count
  }

  claim every at, lot in result.lots {
    lot.count == limits[at].count or lacks_pairs(result.leftover, lot.carton)
  }

  start = pack(
    available,
    List.filled_by(limits.size, at => limits[at].with_count(min(limits[at].count, proposed[at]))),
  )

  var lots = copy start.lots, leftover = copy start.leftover
  for at, limit in limits {
    invariant leftover.size == available.size and lots.size == limits.size

    added = limit.with_count(limit.carton.room_in(leftover, limit.count - lots[at].count))
    if added.count > 0 { leftover = without(leftover, added) }
    lots[at].count += added.count
  }

  Packing { available, lots, leftover }
}

// Joins a packing to the one that was made from its leftover pairs.
pub fn Packing.followed_by(self, rest: Packing) -> Packing {
  require rest.available == @leftover
  claim result.available == @available and result.leftover == rest.leftover
  claim result.lots == @lots + rest.lots

  Packing { available: @available, lots: @lots + rest.lots, leftover: rest.leftover }
}

// Fills one more carton of a lot from the leftover pairs, and adds any that it lacks to the stock.
pub fn Packing.with_one_more(self, at: Size) -> Packing {
  carton = @lots[at].carton
  lacking = List.filled_by(@leftover.size, size => max(0, carton.pairs_of(size) - @leftover[size]))
  var lots = copy @lots
  lots[at].count += 1
  Packing {
    available: List.filled_by(lacking.size, size => Size(@available[size] + lacking[size])),
    lots,
    leftover: List.filled_by(lacking.size, size => {
      Size(@leftover[size] + lacking[size] - carton.pairs_of(size))
    }),
  }
}

pub spec fn lacks_pairs(stock: [Size], carton: Carton) -> Bool {
  any size in 0..stock.size { stock[size] < carton.pairs_of(size) }
}

pub spec fn Carton.has_pairs(self) -> Bool {
  any pairs in @pairs { pairs > 0 }
}

// A limit that's as large as any stock can only be reached by using up a size.
pub proof fn high_limit_is_no_limit(packing: Packing, lot: Lot, limit: Int) {
  require packing.lots.has(lot) and lot.carton.pairs.size == packing.available.size
  require every pairs in packing.available { pairs <= limit }
  claim if lot.count == limit and lot.carton.has_pairs() {
    lacks_pairs(packing.leftover, lot.carton)
  }
}

// What remains of the stock once the lot has been filled from it.
fn without(stock: [Size], lot: Lot) -> List<Size> {
  require every size in 0..stock.size { lot.count * lot.carton.pairs_of(size) <= stock[size] }

  List.filled_by(stock.size, size => Size(stock[size] - lot.pairs_of(size)))
}
