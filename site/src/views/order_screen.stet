// The first step: what the buyer ordered, and how it may be packed.
import icons { Icon }
import messages
import ../rules/editing
import ../state/desk
import ./assortments { Assortments }
import ./name_field { NameField }
import ./pairs_grid { PairsGrid, PairsRow }
import ./paste_order { PasteOrderDialog }
import ./plan_panels { Breakdown, PlanFigures, PlanWall }
import ./remove_button { RemoveButton }
import ./sizes_dialog { SizesDialog }
import ./terms { OrderDetails }

table Say              | text: Literal? {
  ordered_pairs        | `Ordered pairs`
  hint                 | `Paste the buyer's order, or type over any number.`
  empty                | `Paste the buyer's order to begin, or add a color and type it in.`
  paste                | `Paste order`
  sizes                | `Sizes`
  ordered              | `Ordered`
  color                | `Color`
  add_color            | `Add a color`
  name_of(color: Text) | `Name of the color {color}`
  remove(color: Text)  | `Remove the color {color}`
}

Say is translated

pub view OrderScreen() {
  has_colors = not desk.order.colors.is_empty()

  <PlanFigures/>
  <div class="beside">
    <div class="panels"><OrderedPairs/><Assortments/></div>
    if has_colors { <div class="panels"><PlanWall/></div> }
  </div>
  <OrderDetails/>
  if has_colors { <Breakdown/> }
}

view OrderedPairs() {
  var is_pasting = false
  var is_changing_sizes = false
  live rows = desk.order.colors.map(color => PairsRow { name: color.name, pairs: color.ordered })

  fn add_color() {
    desk.change(order => editing.add_color(edit order, say(:color)))
    Window.focus("color-{desk.order.colors.size - 1}")
  }

  <section class="panel">
    <header>
      <hgroup><h2>{say(:ordered_pairs)}</h2><p>{say(:hint)}</p></hgroup>
      <button class="ghost" on.click={@is_changing_sizes = true}>
        <Icon name={icons.ruler}/>{say(:sizes)}
      </button>
      <button class="ghost" on.click={add_color()}>
        <Icon name={icons.plus}/>{say(:add_color)}
      </button>
      <button class="primary" on.click={@is_pasting = true}>
        <Icon name={icons.clipboard_paste}/>{say(:paste)}
      </button>
    </header>
    if @rows.is_empty() {
      <p class="empty">{say(:empty)}</p>
    } else {
      <PairsGrid
        id="ordered"
        label={say(:ordered)}
        corner={say(:color)}
        sizes={desk.order.sizes}
        rows={@rows}
        tail_heading=""
        put={(order, entry) => order.colors[entry.row].ordered[entry.size] = entry.pairs}
      >
        view lead(at, name) {
          <NameField
            id="color-{at}"
            aria-label={say(:name_of(name))}
            name={name}
            named={:color(at)}
          />
        }
        view tail(at, name) {
          <RemoveButton
            label={say(:remove(name))}
            on.remove={desk.change(order => editing.remove_color(edit order, at))}
          />
        }
      </PairsGrid>
    }
    if @is_pasting { <PasteOrderDialog on.close={@is_pasting = false}/> }
    if @is_changing_sizes { <SizesDialog on.close={@is_changing_sizes = false}/> }
  </section>
}
