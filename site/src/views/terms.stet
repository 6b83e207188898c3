// The order's heading, and the buyer's terms for packing it.
import locale
import messages
import ../rules/order { CartonNumber, Order, PairsPerCarton, Percent, Tenths }
import ../rules/quantity { read_pairs }
import ../state/desk
import ../state/refusals { Refused }
import ./field { Field }

table Say          | text: Literal? {
  title            | `Order details`
  number           | `Order number`
  buyer            | `Buyer`
  style            | `Style`
  single_size      | `Pairs in a single-size carton`
  bad_single_size  | `A carton holds from 1 to 999 pairs.`
  overage          | `Allowed overage, %`
  bad_overage      | `The overage is from 0 to 100, with at most one decimal.`
  first_carton     | `First carton number`
  bad_first_carton | `The first carton number is from 1 to 999,999.`
  rounds_up        | `Round up to full cartons`
  rounding_hint    | `A size whose remainder is at least half of a single-size carton gets one more carton, if the allowed overage has room for it.`
}

Say is translated

pub view OrderDetails() {
  live heading = desk.order.heading
  live terms = desk.order.terms

  <section class="panel">
    <header><h2>{say(:title)}</h2></header>
    <div class="fields">
      <label>
        {say(:number)}
        <Field
          id="order-number"
          text={@heading.number}
          change={(order, typed) => order.heading.number = typed.trim()}
        />
      </label>
      <label>
        {say(:buyer)}
        <Field
          id="buyer"
          text={@heading.buyer}
          change={(order, typed) => order.heading.buyer = typed.trim()}
        />
      </label>
      <label>
        {say(:style)}
        <Field
          id="style"
          text={@heading.style}
          change={(order, typed) => order.heading.style = typed.trim()}
        />
      </label>
      <label>
        {say(:single_size)}
        <Field
          id="single-size"
          inputmode="numeric"
          text="{@terms.single_size_pairs}"
          change={set_single_size}
        />
      </label>
      <label>
        {say(:overage)}
        <Field
          id="overage"
          inputmode="decimal"
          text={percent_text(@terms.overage)}
          change={set_overage}
        />
      </label>
      <label>
        {say(:first_carton)}
        <Field
          id="first-carton"
          inputmode="numeric"
          text="{@terms.first_carton}"
          change={set_first_carton}
        />
      </label>
    </div>
    <div class="rounding">
      <label>
        <input
          type="checkbox"
          aria-describedby="rounding-hint"
          checked={@terms.rounds_up}
          on.change={desk.change(order => order.terms.set_rounding(checked))}
        />
        {say(:rounds_up)}
      </label>
      <p id="rounding-hint" class="muted">{say(:rounding_hint)}</p>
    </div>
  </section>
}

pub fn percent_text(percent: Percent) -> Text { locale.number(percent) }

fn set_single_size(edit order: Order, typed: Str) {
  pairs = PairsPerCarton.of(read_pairs(typed) else 0)
  order.terms.single_size_pairs = pairs else fail Refused.bad_entry(say(:bad_single_size))
}

// The decimal mark is a comma in Vietnamese.
fn set_overage(edit order: Order, typed: Str) {
  number = Tenths.read(typed.replace(",", ".").replace("%", "").trim())
  overage = if number is some(tenths) { Percent.of(tenths) } else { none }
  order.terms.overage = overage else fail Refused.bad_entry(say(:bad_overage))
}

fn set_first_carton(edit order: Order, typed: Str) {
  number = CartonNumber.of(read_pairs(typed) else 0)
  order.terms.first_carton = number else fail Refused.bad_entry(say(:bad_first_carton))
}
