// Takes a new line of sizes for the order that's open.
import messages
import ../rules/merging { with_sizes }
import ../rules/typed_sizes { read_sizes, sizes_line }
import ../state/desk
import ./preview_dialog { Losses, OrderedPreview, PreviewDialog, read }

table Say                   | text: Literal? {
  sizes_title               | `Sizes`
  sizes_hint                | `Type the sizes in order, with spaces between them.`
  apply_sizes               | `Use these sizes`
  drops_ordered(pairs: Int) | `{pairs, plural, one {# ordered pair is} other {# ordered pairs are}} in a size that's missing, and will be removed.`
}

Say is translated

pub view SizesDialog(on.close) {
  var text = sizes_line(desk.order.sizes)

  live reading = read(desk.order, @text, () => {
    with_sizes(desk.order, read_sizes(@text, known: desk.order.sizes))
  })

  fn apply() {
    :good(changed) = @reading else return
    on.close()
    desk.change(order => order = copy changed)
  }

  <PreviewDialog
    title={say(:sizes_title)}
    apply_label={say(:apply_sizes)}
    reading={@reading}
    on.submit={apply()}
    on.close={on.close()}
  >
    view fields() {
      <label>{say(:sizes_hint)}<input autofocus value={edit @text}/></label>
    }
    view preview(changed) {
      lost = desk.order.ordered_pairs() - changed.ordered_pairs()

      <OrderedPreview order={changed}/>
      <Losses before={desk.order} changed={changed}>
        if lost > 0 { <p class="alert warning">{say(:drops_ordered(lost))}</p> }
      </Losses>
    }
  </PreviewDialog>
}
