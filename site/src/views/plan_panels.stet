// Shows how the order fits into cartons.
import messages
import ../rules/cartons { Carton, Lot, cartons_in, pairs_in, positions, total_pairs }
import ../rules/color_outcome { ColorOutcome }
import ../rules/order { Color, Order }
import ../state/desk
import ./carton_wall { CartonWall, Shelf, Stack }
import ./figures { Figure, Figures }
import ./sheet { Cell, Row, Sheet }

table Say                         | text: Literal? {
  ordered                         | `Pairs ordered`
  spread(colors: Int, sizes: Int) | `{colors, plural, one {# color} other {# colors}}, {sizes, plural, one {# size} other {# sizes}}`
  assorted                        | `Assorted cartons`
  single_cartons                  | `Single-size cartons`
  remainder                       | `Remainder`
  holding(pairs: Int)             | `{pairs, plural, one {# pair} other {# pairs}}`
  in_no_carton                    | `pairs that fill no carton`
  added                           | `Added by rounding`
  added_detail                    | `pairs beyond the order`
  plan                            | `Carton plan`
  plan_hint                       | `As many pairs as possible go in assorted cartons.`
  shelf(cartons: Int, over: Int)  | `{cartons, plural, one {# carton} other {# cartons}}, {over, plural, one {# pair} other {# pairs}} left over`
  single_size                     | `Single size`
  former_mixes                    | `Shipped in an earlier assortment`
  former(name: Text)              | `{name}, as shipped`
  counted                         | `Extra pairs that count toward the order`
  beyond                          | `Shipped beyond the order`
  unsure                          | `The search for this plan stopped early. It keeps every rule, but a few more pairs might fit in assorted cartons.`
  breakdown                       | `Where each pair goes`
  breakdown_hint                  | `In every size, the lines under a color add up to what was ordered.`
  rounded_hint                    | `In every size, the other lines under a color add up to what was ordered and what rounding adds.`
  color                           | `Color`
  cartons                         | `Cartons`
  pairs                           | `Pairs`
}

Say is translated

pub view PlanFigures() {
  lots = desk.outcome.colors.flat_map(color => color.planned())
  assorted = lots.filter(lot => lot.is_assorted())
  single = lots.filter(lot => not lot.is_assorted())
  remainder = desk.outcome.colors.sum(color => color.remainder.sum())

  <Figures
    figures={
      [
        Figure {
          label: say(:ordered),
          count: desk.order.ordered_pairs(),
          detail: say(:spread(desk.order.colors.size, desk.order.sizes.size)),
        },
        Figure {
          label: say(:assorted),
          count: cartons_in(assorted),
          detail: say(:holding(total_pairs(assorted))),
        },
        Figure {
          label: say(:single_cartons),
          count: cartons_in(single),
          detail: say(:holding(total_pairs(single))),
        },
        Figure {
          label: say(:remainder),
          count: remainder,
          detail: say(:in_no_carton),
          tone: :warning,
        },
      ] + added_figure(desk.order, desk.outcome.colors)
    }
  />
}

fn added_figure(order: Order, colors: [ColorOutcome]) -> List<Figure> {
  if not order.terms.rounds_up { return [] }
  count = colors.sum(color => added_pairs(order, color).sum())
  [Figure { label: say(:added), count, detail: say(:added_detail) }]
}

// Once the box is unticked, a rounded-up carton that has shipped is simply beyond the order.
fn added_pairs(order: Order, outcome: ColorOutcome) -> List<Int> {
  positions(order.sizes.size)
    .map(size => if order.terms.rounds_up { Int(outcome.added(size)) } else { 0 })
}

pub view PlanWall() {
  <section class="panel">
    <header><hgroup><h2>{say(:plan)}</h2><p>{say(:plan_hint)}</p></hgroup></header>
    <CartonWall shelves={desk.outcome.colors.map(color => shelf(desk.order, color))}/>
    if desk.outcome.colors.any(color => not color.plan.is_best) {
      <p class="alert warning">{say(:unsure)}</p>
    }
  </section>
}

fn shelf(order: Order, outcome: ColorOutcome) -> Shelf {
  lots = outcome.planned()
  var stacks = List<Stack>()
  for at, assortment in order.assortments {
    count = cartons_in(lots.filter(lot => lot.carton.kind == :assorted(at)))
    stacks.push(Stack { look: :mix(at), label: assortment.name, count })
  }

  former = cartons_in(lots.filter(lot => lot.carton.kind is :former(_)))
  stacks.push(Stack { look: :shipped, label: say(:former_mixes), count: former })
  singles = cartons_in(lots.filter(lot => not lot.is_assorted()))
  stacks.push(Stack { look: :single, label: say(:single_size), count: singles })
  Shelf {
    name: outcome.name,
    summary: say(:shelf(cartons_in(lots), outcome.remainder.sum())),
    stacks,
  }
}

pub view Breakdown() {
  live headings =
    [sheet.words(say(:color))] + sheet.figures(desk.order.sizes + [say(:pairs), say(:cartons)])
  live rows = positions(desk.order.colors.size).flat_map(at => {
    breakdown_rows(desk.order, desk.order.colors[at], desk.outcome.colors[at])
  })

  hint: Say = if desk.order.terms.rounds_up { :rounded_hint } else { :breakdown_hint }

  <section class="panel">
    <header><hgroup><h2>{say(:breakdown)}</h2><p>{say(hint)}</p></hgroup></header>
    <Sheet label={say(:breakdown)} headings={@headings} rows={@rows}/>
  </section>
}

fn breakdown_rows(order: Order, color: Color, outcome: ColorOutcome) -> List<Row> {
  (lots, sizes) = (outcome.planned().filter(lot => lot.count > 0), order.sizes.size)
  ordered = sheet.numbers(color.ordered.map(pairs => Int(pairs)))
  var rows: List<Row> = [
    Row {
      cells: [Cell { text: color.name }] + ordered + [sheet.number(cartons_in(lots))],
      role: :opens,
    },
  ]

  added = added_pairs(order, outcome)
  rows.append(gap_row(Cell { text: say(:added) }, added))
  for at, assortment in order.assortments {
    alike = lots.filter(lot => lot.carton.kind == :assorted(at))
    if not alike.is_empty() {
      rows.push(lots_row(Cell { text: assortment.name, look: :mix(at) }, alike, sizes))
    }
  }

  for carton in Set<Carton>.of(outcome.shipped.planned.map(lot => lot.carton)) {
    :former(name) = carton.kind else continue
    alike = lots.filter(lot => lot.carton == carton)
    rows.push(lots_row(Cell { text: say(:former(name)), look: :shipped }, alike, sizes))
  }

  singles = lots.filter(lot => not lot.is_assorted())
  if not singles.is_empty() {
    rows.push(lots_row(Cell { text: say(:single_size), look: :single }, singles, sizes))
  }

  // A revision can leave the plan with fewer pairs than are ordered, or more.
  gaps = positions(sizes)
    .map(size => color.ordered[size] + added[size] - pairs_in(lots, size) - outcome.remainder[size])
  rows.append(gap_row(Cell { text: say(:counted), look: :extra }, gaps.map(gap => max(gap, 0))))
  rows.append(gap_row(Cell { text: say(:beyond), look: :shipped }, gaps.map(gap => min(gap, 0))))
  remainder = sheet.numbers(outcome.remainder.map(pairs => Int(pairs)), :warning)
  rows + [Row { cells: [Cell { text: say(:remainder), look: :loose }] + remainder }]
}

fn gap_row(name: Cell, pairs: [Int]) -> List<Row> {
  if pairs.sum() == 0 { [] } else { [Row { cells: [name] + sheet.numbers(pairs) }] }
}

// A row of the pairs that some lots hold in each size, and then how many cartons they are.
pub fn lots_row(name: Cell, lots: [Lot], sizes: Size) -> Row {
  pairs = List.filled_by(sizes, size => pairs_in(lots, size))
  Row { cells: [name] + sheet.numbers(pairs) + [sheet.number(cartons_in(lots))] }
}
