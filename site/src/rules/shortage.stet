// What a shortage costs, and which pairs to make first.
import ./cartons { Carton, Lot, cartons_in }
import ./order { Order, Pairs }
import ./shipment { Shipment, ship_color }

// `holds_up` is how many planned cartons couldn't ship even if every other size were complete.
pub data Scarcity { color: Size, size: Size, short: Size, holds_up: Int }

// Each size that the planned cartons are short of, with the one that holds up the most first.
pub fn scarce_sizes(shipments: [Shipment]) -> List<Scarcity> {
  var found = List<Scarcity>()
  for color, shipment in shipments {
    for size in 0..shipment.leftover.size {
      short = shipment.short(size)
      if short == 0 { continue }
      holds_up = fewest_to_hold(shipment.plan.packing.lots, size, short)
      found.push(Scarcity { color, size, short, holds_up })
    }
  }

  found.sorted_by(scarcity => (-scarcity.holds_up, scarcity.short))
}

// The fewest cartons wait if those that use the most of the size are held back first.
fn fewest_to_hold(lots: [Lot], size: Size, short: Size) -> Int {
  var missing: Int = short, held = 0
  for lot in lots.sorted_by(lot => -lot.carton.pairs_of(size)) {
    if missing <= 0 { break }
    count = min(lot.count, missing.ceil_div(lot.carton.pairs_of(size)))
    held += count
    missing -= count * lot.carton.pairs_of(size)
  }

  held
}

pub data Job { color: Size, size: Size, pairs: Size }

// The jobs are in the order in which they're first needed. `freed` has, for each color, how many
// more cartons can ship once they're all done.
pub data Run { jobs: List<Job>, freed: List<Int> }

// Some held cartons, each of which lacks the same pairs.
data Batch { color: Size, lacks: List<Size>, count: Size }

// Spends at most `capacity` pairs on the held cartons, starting with those that lack the fewest.
pub fn next_run(order: Order, shipments: [Shipment], capacity: Size) -> Run {
  var batches = List<Batch>()
  for color, shipment in shipments { batches.append(batches_of(color, shipment)) }

  var to_make = Map<(Size, Size), Size>(), unspent: Int = capacity
  for batch in batches.sorted_by(batch => batch.lacks.sum()) {
    count = min(batch.count, unspent / batch.lacks.sum())
    if count == 0 { break }
    unspent -= count * batch.lacks.sum()
    for size, pairs in batch.lacks {
      if pairs > 0 {
        to_make.get_or_insert((batch.color, size), 0) += count * pairs
      }
    }
  }

  jobs = to_make.map(((color, size), pairs) => Job { color, size, pairs })
  freed = List.filled_by(shipments.size, color => {
    cartons_freed(order, shipments[color], jobs.filter(job => job.color == color))
  })

  Run { jobs, freed }
}

// Goes through one color's held cartons, always taking the one that lacks the fewest pairs. The
// leftover pairs only dwindle, so no batch lacks fewer than the one before it.
fn batches_of(color: Size, shipment: Shipment) -> List<Batch> {
  var held = shipment.held.filter(lot => lot.count > 0)
  var stock = copy shipment.leftover, batches = List<Batch>()
  while not held.is_empty() {
    held.sort_by(lot => lacking(stock, lot.carton).sum())
    carton = held[0].carton
    count = count_alike(stock, held[0])
    batches.push(Batch { color, lacks: lacking(stock, carton), count })
    stock =
      List.filled_by(stock.size, size => Size(max(0, stock[size] - count * carton.pairs_of(size))))
    held[0].count -= count
    held.retain(lot => lot.count > 0)
  }

  batches
}

fn lacking(stock: [Size], carton: Carton) -> List<Size> {
  List.filled_by(stock.size, size => Size(max(0, carton.pairs_of(size) - stock[size])))
}

// How many of the lot's cartons lack the same pairs as its first, which is until a size runs out.
fn count_alike(stock: [Size], lot: Lot) -> Size {
  var count = lot.count
  for size, pairs in stock {
    needed = lot.carton.pairs_of(size)
    if needed > 0 and pairs > 0 { count = min(count, max(1, pairs / needed)) }
  }

  count
}

// Ships the color afresh, so that this is just what the page will show once the pairs are entered.
fn cartons_freed(order: Order, shipment: Shipment, jobs: [Job]) -> Int {
  if jobs.is_empty() { return 0 }
  var color = copy shipment.color
  for job in jobs {
    color.finished[job.size] = Pairs(color.finished[job.size] + job.pairs)
  }

  cartons_in(ship_color(order, color).ready) - cartons_in(shipment.ready)
}
