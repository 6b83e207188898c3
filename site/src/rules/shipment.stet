// A shipment that has left. It keeps its own copy of the order as it stood, so that no later change
// can alter how it reads.
import time
import ./cartons { positions }
import ./order { Assortment, Color, Heading, Order, Terms }
import ./packing_list { Line, PackingList, runs_on }
import ./rest { Rest }

// The lines' colors, sizes and assortments are positions in the shipment's own lists. `rests` has
// what the shipment left of each color.
pub data Shipment {
  date: time.Date,
  reference: Text,
  heading: Heading,
  sizes: List<Text>,
  colors: List<Color>,
  assortments: List<Assortment>,
  terms: Terms,
  first: Int,
  lines: List<Line>,
  rests: List<Rest>,
}
  where colors.all(color => color.ordered.size == sizes.size and color.finished.size == sizes.size)
      and assortments.all(assortment => assortment.mix.size == sizes.size)
      and lines.all(line => is_within(line, colors.size, sizes.size, assortments.size))
      and runs_on(first, lines)
      and has_rests(rests, colors, sizes.size, assortments),
    "must have one number for each size in every row, and cartons that are numbered in order"

fn is_within(line: Line, colors: Int, sizes: Int, assortments: Int) -> Bool {
  0 <= line.color < colors and line.lot.carton.pairs.size == sizes and match line.lot.carton.kind {
    :assorted(at) => at < assortments
    :single(size) => size < sizes and line.lot.carton.pairs[size] > 0
    :former(_) => false
  }
}

fn has_rests(rests: [Rest], colors: [Color], sizes: Int, assortments: [Assortment]) -> Bool {
  rests.size == colors.size and positions(colors.size).all(at => {
    rests[at].has_sizes(sizes, assortments.count(it => colors[at].may_use(it)))
  })
}

// The order as it stood, without its earlier shipments.
pub fn Shipment.order(self) -> Order {
  Order {
    heading: @heading,
    sizes: @sizes,
    colors: @colors,
    assortments: @assortments,
    terms: @terms,
  }
}

pub fn Shipment.list(self) -> PackingList {
  claim result.first == @first and result.lines == @lines

  var list = PackingList(@first)
  for line in @lines { list.push(line) }

  list
}

pub fn Shipment.cartons(self) -> Int { @lines.sum(line => line.lot.count) }

// What the claims mean by how many cartons have shipped.
pub spec fn cartons_shipped(records: [Shipment]) -> Int {
  records.sum(record => record.lines.sum(line => line.lot.count))
}

pub fn Shipment.pairs(self) -> Int { @lines.sum(line => line.lot.total()) }

pub fn Shipment.last(self) -> Int { @first + @cartons() - 1 }
