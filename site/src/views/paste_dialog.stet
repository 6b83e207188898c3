// Takes a pasted grid, or a new list of sizes, and shows what it would do before it's used.
import locale
import messages
import widgets/dialog
import ../state/desk
import ../state/refusals
import ../rules/book { blank_order }
import ../rules/merging { Count, Mismatch }
import ../rules/order { Color, Order }
import ../rules/paste_choice { Choice, decide, offers_choice, picked_at_first }
import ../rules/paste_mistake { Mistake }
import ../rules/pasted_grid { read_grid }
import ../rules/revising
import ../rules/typed_sizes { read_sizes, sizes_line }
import ./sheet { Cell, Row, Sheet }
import ./top_bar

table Say                             | text: Literal? {
  ordered_title                       | `Paste the order`
  finished_title                      | `Paste finished pairs`
  sizes_title                         | `Sizes`
  grid_hint                           | `Copy the block from your spreadsheet, with its row of sizes and its column of colors.`
  sizes_hint                          | `Type the sizes in order, with spaces between them.`
  open_order(title: Text)             | `The order that's open is {title}. Revising keeps its assortments, terms and finished pairs.`
  must_pick                           | `Pick one of these before the numbers can be used.`
  revise                              | `Revise the order that's open`
  start_new                           | `Start a new order`
  so_far                              | `These are all the pairs finished so far`
  since_last                          | `Add these to the pairs already entered`
  tally(pairs: Int, colors: Int, sizes: Int, names: Text) | `Read as {pairs, plural, one {# pair} other {# pairs}}, {colors, plural, one {# color} other {# colors}} and {sizes, plural, one {# size} other {# sizes}}: {names}`
  preview                             | `How it will read`
  color                               | `Color`
  total                               | `Total`
  cancel                              | `Cancel`
  apply                               | `Use these numbers`
  apply_sizes                         | `Use these sizes`
  drops_assortments(names: Text)      | `These assortments need a size that's missing, and will be removed: {names}.`
  drops_finished(pairs: Int)          | `{pairs, plural, one {# finished pair is} other {# finished pairs are}} in a color or a size that's missing, and will be removed.`
  drops_ordered(pairs: Int)           | `{pairs, plural, one {# ordered pair is} other {# ordered pairs are}} in a size that's missing, and will be removed.`
  no_grid                             | `That needs a line of sizes, and then a line for each color.`
  no_size                             | `Each column needs a size.`
  no_color                            | `Each line needs a color's name at its start.`
  size_in_corner(size: Text)          | `{size} is above the colors' names, but looks like a size. Each line needs a color, and then one number for each size.`
  repeated(name: Text)                | `{name} is there twice.`
  repeated_headings                   | `The headings are there twice. Take the repeated line out, or paste one order at a time.`
  uneven(color: Text)                 | `The line “{color}” doesn't have one number for each size.`
  not_pairs(color: Text, typed: Text) | `“{typed}”, in {color}, isn't a whole number of pairs from 0 to 999,999.`
  wrong_total(name: Text, stated: Int, sum: Int) | `The total for {name} says {stated, number}, but its numbers add up to {sum, number}.`
  unknown_color(name: Text)           | `The order has no color called {name}.`
  unknown_size(name: Text)            | `The order has no size {name}.`
  too_many(name: Text)                | `{name} would have more than 999,999 pairs of one size.`
}

Say is translated

pub type Pasting = ordered | finished | sizes

type Reading = nothing | good(Order) | bad(Text)

const sample_grid = "\t36\t37\t38\t39\nBlack\t60\t120\t180\t240\nWhite\t50\t100\t150\t170"

pub view PasteDialog(pasting: Pasting, on.close) {
  var text = if pasting is :sizes { sizes_line(desk.order.sizes) } else { "" }
  var is_added = false
  var picked = picked_at_first(desk.order)

  live choice: Choice? = if pasting is :ordered { decide(desk.order, @picked) } else { :revise }
  live before = if @choice == :revise { desk.order } else { blank_order() }
  live reading = read(@before, pasting, @text, if @is_added { :since_last } else { :so_far })

  fn apply() {
    :good(changed) = @reading else return
    chosen = @choice else return
    on.close()
    match chosen {
      :revise => desk.change(order => order = copy changed)
      :start_new => desk.add(changed)
    }
  }

  <dialog.Dialog class="paste" aria-label={say(title_of(pasting))} on.close={on.close()}>
    <form on.submit={apply()}>
      <h2>{say(title_of(pasting))}</h2>
      if pasting is :sizes {
        <label>{say(:sizes_hint)}<input autofocus value={edit @text}/></label>
      } else {
        <label>
          {say(:grid_hint)}
          <textarea
            autofocus
            wrap="off"
            spellcheck="false"
            placeholder={sample_grid}
            value={edit @text}
          ></textarea>
        </label>
      }
      if pasting is :finished {
        <Either no={say(:so_far)} yes={say(:since_last)} is_yes={edit @is_added}/>
      } else if pasting is :ordered and offers_choice(desk.order) {
        <Choices picked={edit @picked}/>
      }
      match @reading {
        :nothing => {}
        :bad(reason) => <p class="alert danger" role="alert">{reason}</p>
        :good(changed) => <Preview before={@before} changed={changed} pasting={pasting}/>
      }
      <footer>
        <button type="button" on.click={on.close()}>{say(:cancel)}</button>
        <button class="primary" disabled={@reading is not :good(_) or @choice is none}>
          {say(if pasting is :sizes { :apply_sizes } else { :apply })}
        </button>
      </footer>
    </form>
  </dialog.Dialog>
}

view Either(no: Str, yes: Str, edit is_yes: Bool) {
  <div>
    <label>
      <input type="radio" name="either" checked={not @is_yes} on.change={@is_yes = false}/>{no}
    </label>
    <label>
      <input type="radio" name="either" checked={@is_yes} on.change={@is_yes = true}/>{yes}
    </label>
  </div>
}

view Choices(edit picked: Choice?) {
  <div class="choice" role="radiogroup" aria-labelledby="open-order">
    <p id="open-order">{say(:open_order(top_bar.title_of(desk.order)))}</p>
    for choice in Choice.all {
      <label>
        <input type="radio" name="choice" checked={@picked == choice} on.change={@picked = choice}/>
        {say(if choice is :revise { :revise } else { :start_new })}
      </label>
    }
    if @picked is none { <p><b>{say(:must_pick)}</b></p> }
  </div>
}

view Preview(before: Order, changed: Order, pasting: Pasting) {
  live losses = merging.losses(before, changed)
  live lost_ordered = before.ordered_pairs() - changed.ordered_pairs()
  live rows = changed.colors.map(color => preview_row(before, color, pasting))

  if pasting is :ordered { <Tally order={changed}/> }
  if not @rows.is_empty() {
    <Sheet
      label={say(:preview)}
      headings={[sheet.words(say(:color))] + sheet.figures(changed.sizes + [say(:total)])}
      rows={@rows}
    />
  }
  if not @losses.assortments.is_empty() {
    <p class="alert warning">{say(:drops_assortments(locale.list(@losses.assortments)))}</p>
  }
  if pasting is :sizes and @lost_ordered > 0 {
    <p class="alert warning">{say(:drops_ordered(@lost_ordered))}</p>
  }
  if pasting is not :finished and @losses.finished_pairs > 0 {
    <p class="alert warning">{say(:drops_finished(@losses.finished_pairs))}</p>
  }
}

// The preview's last columns may be out of sight, and one of them may not be a size at all.
view Tally(order: Order) {
  names = order.sizes.join(", ")

  <p class="tally">
    {say(:tally(order.ordered_pairs(), order.colors.size, order.sizes.size, names))}
  </p>
}

// Finished pairs that would change stand out, since a paste may cover only a few of them.
fn preview_row(before: Order, color: Color, pasting: Pasting) -> Row {
  pairs = if pasting is :finished { color.finished } else { color.ordered }
  var cells = sheet.numbers(pairs.map(count => Int(count)))
  if pasting is :finished and before.colors.first_where(it => it.name == color.name) is some(was) {
    for size, count in pairs {
      if was.finished.get(size) != count { cells[size].tone = :warning }
    }
  }

  Row { cells: [Cell { text: color.name }] + cells }
}

table title_of(pasting: Pasting) -> Say {
  :ordered  => :ordered_title
  :finished => :finished_title
  :sizes    => :sizes_title
}

fn read(order: Order, pasting: Pasting, text: Str, count: Count) -> Reading {
  if text.is_blank() { return :nothing }
  changed = change(order, pasting, text, count) catch problem {
    return :bad(say(match problem {
      Mistake(mistake) => explain_mistake(mistake)
      Mismatch(mismatch) => explain_mismatch(mismatch)
    }))
  }

  :good(revising.revised(order, changed) catch refusal { return :bad(refusals.explain(refusal)) })
}

fn change(order: Order, pasting: Pasting, text: Str, count: Count) -> Order {
  match pasting {
    :ordered => merging.with_ordered(order, read_grid(text))
    :finished => merging.with_finished(order, read_grid(text), count)
    :sizes => merging.with_sizes(order, read_sizes(text, known: order.sizes))
  }
}

fn explain_mistake(mistake: Mistake) -> Say {
  match mistake {
    :no_grid => :no_grid
    :no_size => :no_size
    :no_color => :no_color
    :size_in_corner(size) => :size_in_corner(size)
    :repeated(name) => :repeated(name)
    :repeated_headings => :repeated_headings
    :uneven(color) => :uneven(color)
    :not_pairs(color, typed) => :not_pairs(color, typed)
    :wrong_total(name, stated, sum) => :wrong_total(name, stated, sum)
  }
}

fn explain_mismatch(mismatch: Mismatch) -> Say {
  match mismatch {
    :unknown_color(name) => :unknown_color(name)
    :unknown_size(name) => :unknown_size(name)
    :too_many(name) => :too_many(name)
  }
}
