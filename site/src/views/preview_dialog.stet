// What the dialogs for a pasted grid and for sizes share. Each shows what its text would do to an
// order, or why it can't be used, before anything is changed.
import locale
import messages
import widgets/dialog
import ../rules/merging { Mismatch }
import ../rules/order { Order }
import ../rules/paste_mistake { Mistake }
import ../rules/revising { revised }
import ../state/refusals
import ./sheet { Cell, Row, Sheet }

table Say                             | text: Literal? {
  grid_hint                           | `Copy the block from your spreadsheet, with its row of sizes and its column of colors.`
  preview                             | `How it will read`
  color                               | `Color`
  total                               | `Total`
  cancel                              | `Cancel`
  apply                               | `Use these numbers`
  drops_assortments(names: Text)      | `These assortments need a size that's missing, and will be removed: {names}.`
  drops_finished(pairs: Int)          | `{pairs, plural, one {# finished pair is} other {# finished pairs are}} in a color or a size that's missing, and will be removed.`
  no_grid                             | `That needs a line of sizes, and then a line for each color.`
  no_size                             | `Each column needs a size.`
  no_color                            | `Each line needs a color's name at its start.`
  size_in_corner(size: Text)          | `{size} is above the colors' names, but looks like a size. Each line needs a color, and then one number for each size.`
  repeated(name: Text)                | `{name} is there twice.`
  repeated_headings                   | `The headings are there twice. Take the repeated line out, or paste one order at a time.`
  uneven(color: Text)                 | `The line “{color}” doesn't have one number for each size.`
  not_pairs(color: Text, typed: Text) | `“{typed}”, in {color}, isn't a whole number of pairs from 0 to 999,999.`
  wrong_total(name: Text, stated: Int, sum: Int) | `The total for {name} says {stated, number}, but its numbers add up to {sum, number}.`
  unknown_color(name: Text)           | `The order has no color called {name}.`
  unknown_size(name: Text)            | `The order has no size {name}.`
  too_many(name: Text)                | `{name} would have more than 999,999 pairs of one size.`
}

Say is translated

pub type Reading = nothing | good(Order) | bad(Text)

const sample_grid = "\t36\t37\t38\t39\nBlack\t60\t120\t180\t240\nWhite\t50\t100\t150\t170"

// `changed` returns the order that the text makes of the one `before`.
pub fn read(before: Order, text: Str, changed: fn() -> Order fails Mistake | Mismatch) -> Reading {
  if text.is_blank() { return :nothing }
  order = changed() catch problem {
    return :bad(say(match problem {
      Mistake(mistake) => explain_mistake(mistake)
      Mismatch(mismatch) => explain_mismatch(mismatch)
    }))
  }

  :good(revised(before, order) catch refusal { return :bad(refusals.explain(refusal)) })
}

// While it `is_waiting`, its button is disabled even for a good reading.
pub view PreviewDialog(
  title: Str,
  apply_label: Str? = none,
  reading: Reading,
  is_waiting: Bool = false,
  fields: view(),
  preview: view(Order),
  on.submit,
  on.close,
) {
  <dialog.Dialog class="paste" aria-label={title} on.close={on.close()}>
    <form on.submit={on.submit()}>
      <h2>{title}</h2>
      fields()
      match reading {
        :nothing => {}
        :bad(reason) => <p class="alert danger" role="alert">{reason}</p>
        :good(changed) => preview(changed)
      }
      <footer>
        <button type="button" on.click={on.close()}>{say(:cancel)}</button>
        <button class="primary" disabled={reading is not :good(_) or is_waiting}>
          {apply_label else say(:apply)}
        </button>
      </footer>
    </form>
  </dialog.Dialog>
}

pub view GridInput(edit text: Text) {
  <label>
    {say(:grid_hint)}
    <textarea
      autofocus
      wrap="off"
      spellcheck="false"
      placeholder={sample_grid}
      value={edit @text}
    ></textarea>
  </label>
}

pub view PreviewSheet(sizes: List<Text>, rows: List<Row>) {
  if not rows.is_empty() {
    <Sheet
      label={say(:preview)}
      headings={[sheet.words(say(:color))] + sheet.figures(sizes + [say(:total)])}
      rows={rows}
    />
  }
}

pub view OrderedPreview(order: Order) {
  live rows = order.colors.map(color => Row {
    cells: [Cell { text: color.name }] + sheet.numbers(color.ordered.map(count => Int(count))),
  })

  <PreviewSheet sizes={order.sizes} rows={@rows}/>
}

// Warns of the assortments and the finished pairs that would go, with any other warning between.
pub view Losses(before: Order, changed: Order, children: view()) {
  live losses = merging.losses(before, changed)

  if not @losses.assortments.is_empty() {
    <p class="alert warning">{say(:drops_assortments(locale.list(@losses.assortments)))}</p>
  }
  children()
  if @losses.finished_pairs > 0 {
    <p class="alert warning">{say(:drops_finished(@losses.finished_pairs))}</p>
  }
}

fn explain_mistake(mistake: Mistake) -> Say {
  match mistake {
    :no_grid => :no_grid
    :no_size => :no_size
    :no_color => :no_color
    :size_in_corner(size) => :size_in_corner(size)
    :repeated(name) => :repeated(name)
    :repeated_headings => :repeated_headings
    :uneven(color) => :uneven(color)
    :not_pairs(color, typed) => :not_pairs(color, typed)
    :wrong_total(name, stated, sum) => :wrong_total(name, stated, sum)
  }
}

fn explain_mismatch(mismatch: Mismatch) -> Say {
  match mismatch {
    :unknown_color(name) => :unknown_color(name)
    :unknown_size(name) => :unknown_size(name)
    :too_many(name) => :too_many(name)
  }
}
