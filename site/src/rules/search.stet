// Looks for the best whole number of each carton, by branch and bound. Nothing here is trusted:
// its answer only says what `cartons.pack_most` is asked for.
import ./cartons { Carton, Lot, pack, pack_most, pairs_in, positions }
import ./simplex { Constraint }

// The search gives up after this many branches, so that a hard order can't freeze the page.
const max_branches = 400

const tolerance = 1e-6

pub type Goal = most_pairs | most_cartons

// `is_best` is false if the search gave up before it had ruled out every better answer.
pub data Proposal { lots: List<Lot>, is_best: Bool }

// The part of the search in which each lot's count is within these bounds.
data Branch { least: List<Size>, most: List<Size> }

type Search { stock: [Size], cartons: List<Carton>, worth: List<Int> }

// Returns the lots that best meet the goal, each with no more cartons than its limit has.
pub fn propose(
  stock: [Size],
  limits: [Lot],
  goal: Goal,
  branch_limit: Int = max_branches,
) -> Proposal {
  search = Search { stock, cartons: limits.map(lot => lot.carton), worth: worth_of(limits, goal) }
  most = limits.map(lot => lot.carton.room_in(stock, lot.count))
  nothing = List.filled(limits.size, Size(0))
  var best = search.topped_up(nothing, most)
  var open: List<Branch> = [Branch { least: nothing, most }]

  for _ in 0..branch_limit {
    branch = open.pop() else break
    amounts = search.relaxed(branch) else continue
    rounded = search.topped_up(amounts.map(whole_part), most)
    if search.worth_of(rounded) > search.worth_of(best) { best = rounded }
    if search.bound(amounts) > search.worth_of(best) { open.append(branch.split(amounts)) }
  }

  Proposal { lots: search.lots_of(best), is_best: open.is_empty() }
}

// Dividing by the common factor lets `bound` round down to a worth that whole cartons can have.
fn worth_of(lots: [Lot], goal: Goal) -> List<Int> {
  if goal is :most_cartons { return List.filled(lots.size, 1) }
  var factor = 0
  for lot in lots { factor = common_factor(factor, lot.carton.total()) }

  lots.map(lot => lot.carton.total() / max(factor, 1))
}

fn common_factor(a: Int, b: Int) -> Int {
  if b == 0 { a } else { common_factor(b, a % b) }
}

fn whole_part(amount: F64) -> Size {
  Size((amount + tolerance).floor().to_int_clamped(0, 1 << 50))
}

fn Search.lots_of(self, counts: [Size]) -> List<Lot> {
  List.filled_by(counts.size, at => Lot { carton: @cartons[at], count: counts[at] })
}

fn Search.worth_of(self, counts: [Size]) -> Int {
  var total = 0
  for at, count in counts { total += @worth[at] * count }

  total
}

// No whole number of cartons in the branch is worth more than its fractions are.
fn Search.bound(self, amounts: [F64]) -> Int {
  var total = 0.0
  for at, amount in amounts { total += F64(@worth[at]) * amount }

  whole_part(total)
}

// Packs these counts, and then any more cartons that the rest of the stock can fill.
fn Search.topped_up(self, counts: [Size], most: [Size]) -> List<Size> {
  pack_most(@stock, @lots_of(most), counts).lots.map(lot => lot.count)
}

// The best counts in the branch if cartons could be cut into fractions, or none if the stock can't
// fill even its least counts.
fn Search.relaxed(self, branch: Branch) -> List<F64>? {
  required = pack(@stock, @lots_of(branch.least))
  if required.lots.map(lot => lot.count) != branch.least { return none }

  // A lot whose count is already settled would only make the linear program larger.
  free = positions(@cartons.size).filter(at => branch.least[at] < branch.most[at])
  spans = free.map(at => Lot { carton: @cartons[at], count: branch.most[at] - branch.least[at] })
  added = simplex.maximize(free.map(at => F64(@worth[at])), constraints(required.leftover, spans))

  var amounts = branch.least.map(least => F64(least))
  for place, at in free { amounts[at] += added[place] }

  amounts
}

// Each lot is limited by its count, and each size that could run out by its stock.
fn constraints(stock: [Size], lots: [Lot]) -> List<Constraint> {
  var found = List<Constraint>()
  for size, pairs in stock {
    if pairs_in(lots, size) <= pairs { continue }
    found.push(Constraint {
      weights: lots.map(lot => F64(lot.carton.pairs_of(size))),
      limit: F64(pairs),
    })
  }

  for at, lot in lots {
    var weights = List.filled(lots.size, 0.0)
    weights[at] = 1.0
    found.push(Constraint { weights, limit: F64(lot.count) })
  }

  found
}

// Divides the branch at its first fraction, into the counts above it and those below it.
fn Branch.split(self, amounts: [F64]) -> List<Branch> {
  at = positions(amounts.size).first_where(at => {
    whole = whole_part(amounts[at])
    amounts[at] - F64(whole) > tolerance and @least[at] <= whole < @most[at]
  }) else return []

  var above = copy self, below = copy self
  below.most[at] = whole_part(amounts[at])
  above.least[at] = below.most[at] + 1
  [above, below]
}
