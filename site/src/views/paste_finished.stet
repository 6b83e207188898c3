// Takes pasted finished pairs, as all that's finished so far or as more to add.
import messages
import ../rules/merging { Count, with_finished }
import ../rules/order { Color, Order }
import ../rules/pasted_grid { read_grid }
import ../state/desk
import ./preview_dialog { GridInput, PreviewDialog, PreviewSheet, read }
import ./sheet { Cell, Row }

table Say        | text: Literal? {
  finished_title | `Paste finished pairs`
  so_far         | `These are all the pairs finished so far`
  since_last     | `Add these to the pairs already entered`
}

Say is translated

pub view PasteFinishedDialog(on.close) {
  var text = ""
  var count = Count.so_far

  live reading = read(desk.order, @text, () => with_finished(desk.order, read_grid(@text), @count))

  fn apply() {
    :good(changed) = @reading else return
    on.close()
    desk.change(order => order = copy changed)
  }

  <PreviewDialog
    title={say(:finished_title)}
    reading={@reading}
    on.submit={apply()}
    on.close={on.close()}
  >
    view fields() {
      <GridInput text={edit @text}/>
      <div>
        for way in Count.all {
          <label>
            <input type="radio" name="either" checked={@count == way} on.change={@count = way}/>
            {say(if way is :so_far { :so_far } else { :since_last })}
          </label>
        }
      </div>
    }
    view preview(changed) {
      <PreviewSheet
        sizes={changed.sizes}
        rows={changed.colors.map(color => preview_row(desk.order, color))}
      />
    }
  </PreviewDialog>
}

// Pairs that would change stand out, since a paste may cover only a few of them.
fn preview_row(before: Order, color: Color) -> Row {
  var cells = sheet.numbers(color.finished.map(count => Int(count)))
  if before.colors.first_where(it => it.name == color.name) is some(was) {
    for size, count in color.finished {
      if was.finished.get(size) != count { cells[size].tone = :warning }
    }
  }

  Row { cells: [Cell { text: color.name }] + cells }
}
