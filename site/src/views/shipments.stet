// The shipments that have left, each of which can be opened, and the latest taken back.
import icons { Icon }
import locale
import messages
import widgets/dialog
import ../rules/shipment { Shipment }
import ../state/desk
import ./record_dialog { RecordDialog }

table Say                                      | text: Literal? {
  title                                        | `Shipments`
  none_yet                                     | `Nothing has shipped yet. Record each shipment as it leaves, and the list carries on from it.`
  record                                       | `Record a shipment`
  numbered(number: Int)                        | `Shipment {number}`
  holding(first: Text, last: Text, pairs: Int) | `Cartons {first} to {last} · {pairs, plural, one {# pair} other {# pairs}}`
  open                                         | `Open`
  open_one(number: Int)                        | `Open shipment {number}`
  take_back                                    | `Take back`
  take_back_one(number: Int)                   | `Take back shipment {number}`
  confirm(number: Int)                         | `Take back shipment {number}?`
  frees(first: Text, last: Text, pairs: Int)   | `Its record is removed, which frees the carton numbers {first} to {last} and {pairs, plural, one {# pair} other {# pairs}}.`
  cancel                                       | `Cancel`
}

Say is translated

// `opened` is the position of the shipment whose list is shown, if one is.
pub view Shipments(edit opened: Size?) {
  var is_recording = false
  live shipments = desk.order.shipments

  action take_back() {
    skip if running

    order = copy desk.order
    latest = order.shipments.last() else return
    is_sure = await dialog.confirm(
      say(:confirm(order.shipments.size)),
      detail: say(:frees("{latest.first}", "{latest.last()}", latest.pairs())),
      accept: say(:take_back),
      decline: say(:cancel),
      is_destructive: true,
    )

    if is_sure { desk.take_back(order) }
  }

  <section class="panel records">
    <header>
      <hgroup>
        <h2>{say(:title)}</h2>
        if @shipments.is_empty() { <p>{say(:none_yet)}</p> }
      </hgroup>
      <button disabled={desk.outcome.ready_now.lines.is_empty()} on.click={@is_recording = true}>
        <Icon name={icons.truck}/>{say(:record)}
      </button>
    </header>
    if not @shipments.is_empty() {
      <ol class="list">
        for at, shipment in @shipments key at {
          <li>
            <div><b>{say(:numbered(at + 1))}</b>" "<small>{describe(shipment)}</small></div>
            if at + 1 == @shipments.size {
              <button
                class="ghost small"
                aria-label={say(:take_back_one(at + 1))}
                on.click={take_back()}
              >
                {say(:take_back)}
              </button>
            }
            <button
              class="small"
              aria-label={say(:open_one(at + 1))}
              aria-pressed={@opened == at}
              on.click={@opened = at}
            >
              {say(:open)}
            </button>
          </li>
        }
      </ol>
    }
    if @is_recording {
      <RecordDialog
        on.record={@opened = Size(@shipments.size - 1)}
        on.close={@is_recording = false}
      />
    }
  </section>
}

// As on the cartons themselves, their numbers have no commas.
fn describe(shipment: Shipment) -> Text {
  holding = say(:holding("{shipment.first}", "{shipment.last()}", shipment.pairs()))
  [locale.date(shipment.date), shipment.reference, holding]
    .filter(part => not part.is_empty())
    .join(" · ")
}
