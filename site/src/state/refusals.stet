// Why a change is refused, and how the planner is told.
import locale
import messages
import widgets/toasts
import ../rules/revising { Refusal }

table Say                                | text: Literal? {
  missed_save                            | `Another tab had changed the orders, so that wasn't saved. Check them, and try again.`
  unsaved_shipment                       | `The shipment couldn't be saved on this device, so it isn't recorded. Delete old orders to make room, and try again.`
  first_carton                           | `The first carton number can't be changed, since cartons have already shipped.`
  color_removed(color: Text, pairs: Int) | `{color} can't be removed, since {pairs, plural, one {# pair of it has} other {# pairs of it have}} shipped.`
  size_removed(size: Text, pairs: Int, colors: Text) | `Size {size} can't be removed, since {pairs, plural, one {# pair of it has} other {# pairs of it have}} shipped ({colors}).`
  too_few_finished(color: Text, size: Text, pairs: Int) | `{color}, size {size} has {pairs, plural, one {# pair} other {# pairs}} shipped, so it can't have fewer finished. Finished pairs include the shipped ones.`
  beyond_overage(color: Text, size: Text, pairs: Int) | `{color}, size {size} has {pairs, plural, one {# pair} other {# pairs}} shipped, which would be beyond the ordered pairs and their overage.`
}

Say is translated

// `bad_entry` has the reason in the words of the field that was typed in.
pub type Refused = bad_entry(Text) | by_shipments(Refusal) | missed_save | unsaved_shipment

pub fn show(refused: Refused) {
  reason = match refused {
    :bad_entry(reason) => reason
    :by_shipments(refusal) => explain(refusal)
    :missed_save => say(:missed_save)
    :unsaved_shipment => say(:unsaved_shipment)
  }

  toasts.show(reason, kind: :error)
}

pub fn explain(refusal: Refusal) -> Text {
  say(match refusal {
    :first_carton => :first_carton
    :color_removed(color, pairs) => :color_removed(color, pairs)
    :size_removed(size, shipped) => :size_removed(
      size,
      shipped.sum(((_, pairs)) => pairs),
      shipped.map(((color, pairs)) => "{color}: {locale.number(pairs)}").join(", "),
    )
    :too_few_finished(color, size, pairs) => :too_few_finished(color, size, pairs)
    :beyond_overage(color, size, pairs) => :beyond_overage(color, size, pairs)
  })
}
