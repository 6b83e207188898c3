// The second step: what's finished, and what can ship because of it.
import icons { Icon }
import messages
import ../rules/cartons { cartons_in, total_pairs }
import ../rules/color_outcome { ColorOutcome }
import ../rules/order { Color, Terms }
import ../state/desk
import ./carton_wall { CartonWall, Shelf, Stack }
import ./figures { Figure, Figures }
import ./pairs_grid { PairsGrid, PairsRow }
import ./paste_finished { PasteFinishedDialog }
import ./production_tables { Balance, HeldCartons }
import ./sheet { Cell }
import ./shortage_panels { MakeFirst, ScarceSizes }

table Say                         | text: Literal? {
  shipped_cartons                 | `Cartons shipped`
  shipped                         | `Shipped`
  shelf_done(shipped: Int)        | `{shipped, number} shipped`
  shelf_shipped(shipped: Int, ready: Int, planned: Int) | `{shipped, number} shipped, {ready, number} of {planned, number} more ready`
  can_ship                        | `Cartons that can ship now`
  holding(pairs: Int, extra: Int) | `{pairs, plural, one {# pair} other {# pairs}}{extra, plural, =0 {} one {, with # extra carton} other {, with # extra cartons}}`
  held_up                         | `Cartons held up`
  of_planned(cartons: Int)        | `of {cartons, number} planned`
  pairs_short                     | `Pairs short`
  to_fill                         | `to fill every planned carton`
  leftover                        | `Leftover pairs`
  of_finished(pairs: Int)         | `of {pairs, number} finished`
  finished_pairs                  | `Finished pairs`
  hint                            | `Enter all that has come off the line, including the pairs that have shipped. A size is red if planned cartons are waiting for it.`
  finished                        | `Finished`
  color                           | `Color`
  paste                           | `Paste finished pairs`
  short(pairs: Int)               | `{pairs, number} short`
  too_many(pairs: Int)            | `{pairs, number} too many`
  of_ordered(pairs: Int)          | `of {pairs, number}`
  wall                            | `What can ship`
  shelf(ready: Int, planned: Int) | `{ready, number} of {planned, number} ready`
  ready                           | `Ready`
  extra                           | `Extra, within the overage`
  next                            | `Freed by the next run`
  held                            | `Still held after it`
  unsure                          | `The search for these cartons stopped early. They keep every rule, but a few more might be possible.`
}

Say is translated

pub view ProductionScreen() {
  <ProductionFigures/>
  <div class="beside">
    <div class="panels"><FinishedPairs/><ScarceSizes/><HeldCartons/></div>
    <div class="panels"><ShippingWall/><MakeFirst/></div>
  </div>
  <Balance/>
}

view ProductionFigures() {
  colors = desk.outcome.colors
  leaving = colors.flat_map(color => color.lots())
  planned = colors.sum(color => cartons_in(color.planned()))
  held = colors.sum(color => cartons_in(color.held))
  extra = colors.sum(color => cartons_in(color.extra))
  short = colors.sum(color => color.total_short())
  leftover = colors.sum(color => color.leftover.sum())

  <Figures
    figures={
      shipped_figure(colors) + [
        Figure {
          label: say(:can_ship),
          count: cartons_in(leaving),
          detail: say(:holding(total_pairs(leaving), extra)),
          tone: :success,
        },
        Figure {
          label: say(:held_up),
          count: held,
          detail: say(:of_planned(planned)),
          tone: :danger,
        },
        Figure { label: say(:pairs_short), count: short, detail: say(:to_fill) },
        Figure {
          label: say(:leftover),
          count: leftover,
          detail: say(:of_finished(desk.order.finished_pairs())),
        },
      ]
    }
  />
}

fn shipped_figure(colors: [ColorOutcome]) -> List<Figure> {
  lots = colors.flat_map(color => color.shipped.lots())
  if lots.is_empty() { return [] }
  extra = colors.sum(color => cartons_in(color.shipped.extra))
  detail = say(:holding(total_pairs(lots), extra))
  [Figure { label: say(:shipped_cartons), count: cartons_in(lots), detail }]
}

view FinishedPairs() {
  var is_pasting = false
  live rows = List.filled_by(desk.order.colors.size, at => {
    finished_row(desk.order.colors[at], desk.order.terms, desk.outcome.colors[at])
  })

  <section class="panel">
    <header>
      <hgroup><h2>{say(:finished_pairs)}</h2><p>{say(:hint)}</p></hgroup>
      <button class="primary" on.click={@is_pasting = true}>
        <Icon name={icons.clipboard_paste}/>{say(:paste)}
      </button>
    </header>
    <PairsGrid
      id="finished"
      label={say(:finished)}
      corner={say(:color)}
      sizes={desk.order.sizes}
      rows={@rows}
      put={(order, entry) => order.colors[entry.row].finished[entry.size] = entry.pairs}
    />
    if @is_pasting {
      <PasteFinishedDialog on.close={@is_pasting = false}/>
    }
  </section>
}

fn finished_row(color: Color, terms: Terms, outcome: ColorOutcome) -> PairsRow {
  PairsRow {
    name: color.name,
    pairs: color.finished,
    marks: List.filled_by(color.finished.size, size => mark(color, terms, outcome, size)),
  }
}

fn mark(color: Color, terms: Terms, outcome: ColorOutcome, size: Size) -> Cell {
  ordered = color.ordered[size]
  short = outcome.short(size)
  too_many = Int(color.finished[size]) - terms.allowed(ordered)
  if short > 0 {
    return Cell { text: "", tone: :danger, note: say(:short(short)) }
  }

  if too_many > 0 {
    return Cell { text: "", tone: :warning, note: say(:too_many(too_many)) }
  }

  Cell { text: "", note: if ordered == 0 { "" } else { say(:of_ordered(ordered)) } }
}

view ShippingWall() {
  live colors = desk.outcome.colors
  live shelves =
    List.filled_by(@colors.size, at => shelf(@colors[at], shortage_panels.run.freed[at]))

  <section class="panel">
    <header><h2>{say(:wall)}</h2></header>
    <CartonWall shelves={@shelves}/>
    if @colors.any(color => not color.is_best) {
      <p class="alert warning">{say(:unsure)}</p>
    }
  </section>
}

fn shelf(outcome: ColorOutcome, freed: Int) -> Shelf {
  (ready, held) = (cartons_in(outcome.ready), cartons_in(outcome.held))
  shipped = cartons_in(outcome.shipped.lots())
  Shelf {
    name: outcome.name,
    summary: say(
      if shipped == 0 {
        :shelf(ready, ready + held)
      } else if ready + held == 0 {
        :shelf_done(shipped)
      } else {
        :shelf_shipped(shipped, ready, ready + held)
      }
    ),
    stacks: [
      Stack { look: :shipped, label: say(:shipped), count: shipped },
      Stack { look: :ready, label: say(:ready), count: ready },
      Stack { look: :next, label: say(:next), count: freed },
      Stack { look: :held, label: say(:held), count: held - freed },
      Stack { look: :extra, label: say(:extra), count: cartons_in(outcome.extra) },
    ],
  }
}
