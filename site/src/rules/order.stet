// What the planner enters: the pairs ordered and finished, and how the buyer wants them packed.
import json { Json }
import ./cartons { Carton }
import ./shipment { Shipment }

pub const max_pairs = 999_999

pub type Pairs = Int where 0 <= it <= max_pairs
pub type PairsPerCarton = Int where 1 <= it <= 999
pub type CartonNumber = Int where 1 <= it <= 999_999
pub type Tenths = Decimal(1)
pub type Percent = Tenths where 0 <= it <= 100

// `barred` has the ids of the assortments that this color may not be packed in. The order's
// shipments know it by its `id`, whatever it's renamed to, and it has none until one is made.
pub data Color {
  name: Text,
  ordered: List<Pairs>,
  finished: List<Pairs>,
  barred: List<Int> = [],
  id: Int? = none,
}

// `stays_limited` remembers that it's only for some colors, even if none of the order's bars it.
pub data Assortment { id: Int, name: Text, mix: List<Pairs>, stays_limited: Bool = false }

// `times_ticked` is only for `carry_on.stays_rounded`.
pub data Terms {
  single_size_pairs: PairsPerCarton = 12,
  overage: Percent = 0,
  first_carton: CartonNumber = 1,
  rounds_up: Bool = false,
  times_ticked: Int = 0,
}

pub fn Terms.set_rounding(edit self, is_on: Bool) {
  if is_on and not @rounds_up { @times_ticked += 1 }
  @rounds_up = is_on
}

pub data Heading { number: Text = "", buyer: Text = "", style: Text = "" }

// `shipments` has those that have left, from the first to the latest.
pub data Order {
  heading: Heading = Heading {},
  sizes: List<Text> = [],
  colors: List<Color> = [],
  assortments: List<Assortment> = [],
  terms: Terms = Terms {},
  shipments: List<Shipment> = [],
}
  where colors.all(color => color.ordered.size == sizes.size and color.finished.size == sizes.size)
      and assortments.all(assortment => assortment.mix.size == sizes.size),
    "must have one number for each size in every row"

// Saved orders have always called their shipments "records".
pub Order is Json { shipments as "records" }

pub fn Order.ordered_pairs(self) -> Int { @colors.sum(color => color.ordered.sum()) }

pub fn Order.finished_pairs(self) -> Int { @colors.sum(color => color.finished.sum()) }

// Whether the buyer approved this assortment for only some colors.
pub fn Order.is_limited(self, assortment: Assortment) -> Bool {
  assortment.stays_limited or @colors.any(color => color.barred.has(assortment.id))
}

// The most pairs of one color and size that may be shipped. A part of a pair doesn't count.
pub fn Terms.allowed(self, ordered: Pairs) -> Size {
  claim result >= ordered
  claim (result - ordered) * 1000 <= ordered * @overage.units < (result + 1 - ordered) * 1000

  ordered + ordered * @overage.units / 1000
}

// A carton is approved if it holds exactly one of the color's assortments, or is a full carton of
// one size and nothing else. An assortment that has no pairs yet doesn't approve an empty carton.
pub spec fn Order.approves(self, color: Color, carton: Carton) -> Bool {
  carton.pairs.size == @sizes.size and match carton.kind {
    :assorted(at) => at < @assortments.size
      and not color.barred.has(@assortments[at].id)
      and carton.has_pairs()
      and every size in 0..@sizes.size { carton.pairs[size] == @assortments[at].mix[size] }
    :single(only) => only < @sizes.size and every size in 0..@sizes.size {
      carton.pairs[size] == if size == only { @terms.single_size_pairs } else { 0 }
    }
    :former(_) => false
  }
}

// The assorted cartons that a color may be packed in. An assortment that has no pairs yet isn't
// among them.
pub fn Order.assorted_cartons(self, color: Color) -> List<Carton> {
  claim every carton in result { @approves(color, carton) and carton.kind is :assorted(_) }
  claim every assortment in @assortments {
    if can_use(color, assortment) {
      any carton in result { carton.pairs == as_stock(assortment.mix) }
    }
  }

  var found = List<Carton>()
  for at, assortment in @assortments {
    if not color.may_use(assortment) { continue }
    found.push(Carton { kind: :assorted(at), pairs: as_stock(assortment.mix) })
  }

  found
}

pub fn Color.may_use(self, assortment: Assortment) -> Bool {
  not @barred.has(assortment.id) and assortment.mix.any(pairs => pairs > 0)
}

pub spec fn can_use(color: Color, assortment: Assortment) -> Bool {
  not color.barred.has(assortment.id) and any pairs in assortment.mix { pairs > 0 }
}

// A full carton of each size.
pub fn Order.single_cartons(self) -> List<Carton> {
  claim result.size == @sizes.size
  claim every only, carton in result {
    carton.kind == :single(only)
      and carton.pairs.size == @sizes.size
      and every size, pairs in carton.pairs {
        pairs == if size == only { @terms.single_size_pairs } else { 0 }
      }
  }

  List.filled_by(@sizes.size, only => Carton {
    kind: :single(only),
    pairs: List.filled_by(
      @sizes.size,
      size => Size(if size == only { @terms.single_size_pairs } else { 0 }),
    ),
  })
}

pub fn as_stock(pairs: [Pairs]) -> List<Size> {
  claim result.size == pairs.size and every size, count in pairs { result[size] == count }

  pairs.map(count => Size(count))
}
