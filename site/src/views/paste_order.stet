// Takes a pasted order, which either revises the one that's open or starts a new one.
import messages
import ../rules/book { blank_order }
import ../rules/merging { with_ordered }
import ../rules/order { Order }
import ../rules/paste_choice { Choice, decide, offers_choice, picked_at_first }
import ../rules/pasted_grid { read_grid }
import ../state/desk
import ./preview_dialog { GridInput, Losses, OrderedPreview, PreviewDialog, read }
import ./top_bar

table Say                 | text: Literal? {
  ordered_title           | `Paste the order`
  open_order(title: Text) | `The order that's open is {title}. Revising keeps its assortments, terms and finished pairs.`
  must_pick               | `Pick one of these before the numbers can be used.`
  revise                  | `Revise the order that's open`
  start_new               | `Start a new order`
  tally(pairs: Int, colors: Int, sizes: Int, names: Text) | `Read as {pairs, plural, one {# pair} other {# pairs}}, {colors, plural, one {# color} other {# colors}} and {sizes, plural, one {# size} other {# sizes}}: {names}`
}

Say is translated

pub view PasteOrderDialog(on.close) {
  var text = ""
  var picked = picked_at_first(desk.order)

  live choice = decide(desk.order, @picked)
  live before = if @choice == :revise { desk.order } else { blank_order() }
  live reading = read(@before, @text, () => with_ordered(@before, read_grid(@text)))

  fn apply() {
    :good(changed) = @reading else return
    chosen = @choice else return
    on.close()
    match chosen {
      :revise => desk.change(order => order = copy changed)
      :start_new => desk.add(changed)
    }
  }

  <PreviewDialog
    title={say(:ordered_title)}
    reading={@reading}
    is_waiting={@choice is none}
    on.submit={apply()}
    on.close={on.close()}
  >
    view fields() {
      <GridInput text={edit @text}/>
      if offers_choice(desk.order) { <Choices picked={edit @picked}/> }
    }
    view preview(changed) {
      <Tally order={changed}/>
      <OrderedPreview order={changed}/>
      <Losses before={@before} changed={changed}/>
    }
  </PreviewDialog>
}

view Choices(edit picked: Choice?) {
  <div class="choice" role="radiogroup" aria-labelledby="open-order">
    <p id="open-order">{say(:open_order(top_bar.title_of(desk.order)))}</p>
    for choice in Choice.all {
      <label>
        <input type="radio" name="choice" checked={@picked == choice} on.change={@picked = choice}/>
        {say(if choice is :revise { :revise } else { :start_new })}
      </label>
    }
    if @picked is none { <p><b>{say(:must_pick)}</b></p> }
  </div>
}

// The preview's last columns may be out of sight, and one of them may not be a size at all.
view Tally(order: Order) {
  names = order.sizes.join(", ")

  <p class="tally">
    {say(:tally(order.ordered_pairs(), order.colors.size, order.sizes.size, names))}
  </p>
}
