// The first step: what the buyer ordered, and how it may be packed.
import messages
import ../desk
import ./pairs_grid { Entry, PairsGrid, PairsRow }
import ./plan_panels { Breakdown, PlanFigures, PlanWall }

table Say       | text: Literal? {
  ordered_pairs | `Ordered pairs`
  ordered       | `Ordered`
  color         | `Color`
}

Say is translated

pub view OrderScreen() {
  <PlanFigures/>
  <div class="beside">
    <div class="panels"><OrderedPairs/></div>
    <div class="panels"><PlanWall/></div>
  </div>
  <Breakdown/>
}

view OrderedPairs() {
  live rows = desk.order.colors.map(color => PairsRow { name: color.name, pairs: color.ordered })

  fn enter(entries: [Entry]) {
    desk.change(order => {
      for entry in entries { order.colors[entry.row].ordered[entry.size] = entry.pairs }
    })
  }

  <section class="panel">
    <header><h2>{say(:ordered_pairs)}</h2></header>
    <PairsGrid
      id="ordered"
      label={say(:ordered)}
      corner={say(:color)}
      sizes={desk.order.sizes}
      rows={@rows}
      on.enter={enter(value)}
    />
  </section>
}
