// The buyer's assortments, and the colors that each is approved for.
import icons { Icon }
import messages
import widgets/menus
import ../rules/editing
import ../rules/order { Assortment }
import ../state/desk
import ./carton_wall { CartonIcon }
import ./name_field { NameField }
import ./pairs_grid { PairsGrid, PairsRow }
import ./remove_button { RemoveButton }

table Say                            | text: Literal? {
  title                              | `Assortments`
  hint                               | `The pairs of each size in one assorted carton, as the buyer approved them.`
  empty                              | `There are no assortments yet, so every carton is of a single size.`
  assortment                         | `Assortment`
  add                                | `Add an assortment`
  name_of(name: Text)                | `Name of the assortment {name}`
  remove(name: Text)                 | `Remove the assortment {name}`
  colors                             | `Colors`
  colors_for(name: Text)             | `Colors for {name}`
  all                                | `All`
  allow_all                          | `Allow every color, even new ones`
  some_of(allowed: Int, colors: Int) | `{allowed} of {colors}`
}

Say is translated

pub view Assortments() {
  live rows = desk.order.assortments.map(it => PairsRow { name: it.name, pairs: it.mix })

  fn add() {
    desk.change(order => editing.add_assortment(edit order))
    Window.focus("mix-{desk.order.assortments.size - 1}-0")
  }

  <section class="panel">
    <header>
      <hgroup><h2>{say(:title)}</h2><p>{say(:hint)}</p></hgroup>
      <button class="ghost" on.click={add()}><Icon name={icons.plus}/>{say(:add)}</button>
    </header>
    if @rows.is_empty() {
      <p class="empty">{say(:empty)}</p>
    } else {
      <PairsGrid
        id="mix"
        label={say(:assortment)}
        corner={say(:assortment)}
        sizes={desk.order.sizes}
        rows={@rows}
        has_totals={false}
        tail_heading={say(:colors)}
        put={(order, entry) => order.assortments[entry.row].mix[entry.size] = entry.pairs}
      >
        view lead(at, name) {
          <div class="with-icon">
            <CartonIcon look={:mix(at)}/>
            <NameField
              id="assortment-{at}"
              aria-label={say(:name_of(name))}
              name={name}
              named={:assortment(at)}
            />
          </div>
        }
        view tail(at, _) {
          if desk.order.assortments.get(at) is some(assortment) {
            <Controls assortment={assortment}/>
          }
        }
      </PairsGrid>
    }
  </section>
}

view Controls(assortment: Assortment) {
  live colors = desk.order.colors
  live allowed = @colors.count(color => not color.barred.has(assortment.id))
  live is_limited = desk.order.is_limited(assortment)

  <div class="controls">
    <menus.Menu class="ghost small" aria-label={say(:colors_for(assortment.name))}>
      view label() {
        {if @is_limited { say(:some_of(@allowed, @colors.size)) } else { say(:all) }}
        <Icon name={icons.chevron_down}/>
      }
      for at, color in @colors key at {
        is_barred = color.barred.has(assortment.id)
        <menus.CheckboxItem
          checked={not is_barred}
          on.click={desk.change(order => editing.allow(edit order, at, assortment.id, is_barred))}
        >
          {color.name}
        </menus.CheckboxItem>
      }
      <hr/>
      <menus.MenuItem on.click={desk.change(order => editing.allow_all(edit order, assortment.id))}>
        {say(:allow_all)}
      </menus.MenuItem>
    </menus.Menu>
    <RemoveButton
      label={say(:remove(assortment.name))}
      on.remove={desk.change(order => editing.remove_assortment(edit order, assortment.id))}
    />
  </div>
}
