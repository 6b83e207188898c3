// Asks how many of the ready cartons are leaving, and records them as a shipment.
import locale
import messages
import widgets/dialog
import widgets/toasts
import ../rules/cartons { cartons_in, total_pairs }
import ../rules/order { Order }
import ../rules/packing_list { Line, PackingList }
import ../rules/quantity { read_pairs }
import ../rules/recording { load }
import ../state/desk
import ./carton_wall { look_of }
import ./field { note_look_away, select_all }
import ./production_tables { name_of }
import ./sheet { Cell, Content, Row, Sheet }

table Say                           | text: Literal? {
  title(number: Int)                | `Record shipment {number}`
  hint                              | `Lower any line that won't all go in this shipment.`
  date                              | `Date`
  reference                         | `Reference, if any`
  container                         | `Container number`
  lines                             | `Cartons to ship`
  carton                            | `Carton`
  extra(name: Text)                 | `{name}, extra`
  ready                             | `Ready`
  to_ship                           | `To ship`
  count_of(line: Text)              | `Cartons to ship: {line}`
  total(cartons: Int, pairs: Int)   | `This shipment has {cartons, plural, one {# carton} other {# cartons}} and {pairs, plural, one {# pair} other {# pairs}}.`
  bad_count(line: Text, ready: Int) | `{line} can have from 0 to {ready, plural, one {# carton} other {# cartons}}.`
  no_cartons                        | `A shipment needs at least one carton.`
  no_date                           | `A shipment needs a date.`
  cancel                            | `Cancel`
  record                            | `Record the shipment`
  changed                           | `Another tab has changed this order, so nothing was recorded. Check it, and try again.`
}

Say is translated

type Reading = good(counts: List<Size>, loaded: PackingList) | bad(Text)

pub view RecordDialog(on.record, on.close) {
  // The counts go by the lines' positions, so they're only good for the order as it was offered.
  var order = copy desk.order
  var ready = copy desk.outcome.ready_now
  var typed = desk.outcome.ready_now.lines.map(line => "{line.lot.count}")
  var date = locale.local_date(Clock.now())
  var reference = ""

  live reading = read(@order, @ready, @typed)

  task close_if_changed {
    restart on desk.order

    if desk.order != @order {
      toasts.show(say(:changed), kind: :error)
      on.close()
    }
  }

  fn record() {
    :good(counts, _) = @reading else return
    day = @date else return
    if desk.record(@order, counts, day, @reference.trim()) { on.record() }
    on.close()
  }

  <dialog.Dialog class="record" aria-labelledby="record-title" on.close={on.close()}>
    <form on.submit={record()}>
      <hgroup>
        <h2 id="record-title">{say(:title(@order.shipments.size + 1))}</h2>
        <p>{say(:hint)}</p>
      </hgroup>
      <div class="fields">
        <label>{say(:date)}<input type="date" required value={edit @date}/></label>
        <label>
          {say(:reference)}
          <input autocomplete="off" placeholder={say(:container)} value={edit @reference}/>
        </label>
      </div>
      <Lines order={@order} lines={@ready.lines} typed={edit @typed}/>
      match @reading {
        :bad(reason) => <p class="alert danger" role="alert">{reason}</p>
        :good(_, loaded) => <Total lines={loaded.lines}/>
      }
      if @date is none { <p class="alert danger" role="alert">{say(:no_date)}</p> }
      <footer>
        <button type="button" on.click={on.close()}>{say(:cancel)}</button>
        <button class="primary" disabled={@reading is :bad(_) or @date is none}>
          {say(:record)}
        </button>
      </footer>
    </form>
  </dialog.Dialog>
}

view Lines(order: Order, lines: List<Line>, edit typed: List<Text>) {
  live headings = [sheet.words(say(:carton))] + sheet.figures([say(:ready), say(:to_ship)])
  live rows = lines.map(line => Row {
    cells: [
      Cell { text: name_of_line(order, line), look: look_of(line.lot.carton.kind) },
      sheet.number(line.lot.count),
      Cell { text: "" },
    ],
  })

  <Sheet label={say(:lines)} headings={@headings} rows={@rows}>
    view cell(at, column, content) {
      if column < 2 {
        <Content cell={content}/>
      } else {
        // As in the grids, Enter goes down a line. It doesn't record a load that's half entered.
        <input
          id="load-{at}"
          aria-label={say(:count_of(name_of_line(order, lines[at])))}
          inputmode="numeric"
          autocomplete="off"
          placeholder="0"
          value={edit @typed[at]}
          on.focus={select_all(event.handle)}
          on.blur={_ = note_look_away(event.handle)}
          on.keydown.enter={
            event.prevent_default()
            Window.focus("load-{min(at + 1, lines.size - 1)}")
          }
        />
      }
    }
  </Sheet>
}

view Total(lines: List<Line>) {
  lots = lines.map(line => line.lot)

  <p class="tally" role="status">{say(:total(cartons_in(lots), total_pairs(lots)))}</p>
}

fn name_of_line(order: Order, line: Line) -> Text {
  name = "{order.colors[line.color].name}, {name_of(order, line.lot.carton.kind)}"
  if line.is_extra { say(:extra(name)) } else { name }
}

fn read(order: Order, ready: PackingList, typed: [Text]) -> Reading {
  var counts = List<Size>()
  for at, text in typed {
    counts.push(read_pairs(text) else return bad_count(order, ready.lines[at]))
  }

  loaded = load(ready, counts) catch problem {
    return match problem {
      :too_many(at) => bad_count(order, ready.lines[at])
      :no_cartons => :bad(say(:no_cartons))
    }
  }

  :good(counts, loaded)
}

fn bad_count(order: Order, line: Line) -> Reading {
  :bad(say(:bad_count(name_of_line(order, line), line.lot.count)))
}
