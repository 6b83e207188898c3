// The order's heading, and the buyer's terms for packing it.
import locale
import messages
import ../desk
import ../rules/order { CartonNumber, PairsPerCarton, Percent, Tenths }
import ../rules/quantity { read_pairs }
import ./field { Field }

table Say          | text: Literal? {
  title            | `Order details`
  number           | `Order number`
  buyer            | `Buyer`
  style            | `Style`
  single_size      | `Pairs in a single-size carton`
  bad_single_size  | `A carton holds from 1 to 999 pairs.`
  overage          | `Allowed overage, %`
  bad_overage      | `The overage is from 0 to 100, with at most one decimal.`
  first_carton     | `First carton number`
  bad_first_carton | `The first carton number is from 1 to 999,999.`
  rounds_up        | `Round up to full cartons`
  rounding_hint    | `A size whose remainder is at least half of a single-size carton gets one more carton, if the allowed overage has room for it.`
}

Say is translated

pub view OrderDetails() {
  live heading = desk.order.heading
  live terms = desk.order.terms

  <section class="panel">
    <header><h2>{say(:title)}</h2></header>
    <div class="fields">
      <label>
        {say(:number)}
        <Field
          id="order-number"
          text={@heading.number}
          on.enter={desk.change(order => order.heading.number = value.trim())}
        />
      </label>
      <label>
        {say(:buyer)}
        <Field
          id="buyer"
          text={@heading.buyer}
          on.enter={desk.change(order => order.heading.buyer = value.trim())}
        />
      </label>
      <label>
        {say(:style)}
        <Field
          id="style"
          text={@heading.style}
          on.enter={desk.change(order => order.heading.style = value.trim())}
        />
      </label>
      <label>
        {say(:single_size)}
        <Field
          id="single-size"
          inputmode="numeric"
          text="{@terms.single_size_pairs}"
          on.enter={set_single_size(value)}
        />
      </label>
      <label>
        {say(:overage)}
        <Field
          id="overage"
          inputmode="decimal"
          text={percent_text(@terms.overage)}
          on.enter={set_overage(value)}
        />
      </label>
      <label>
        {say(:first_carton)}
        <Field
          id="first-carton"
          inputmode="numeric"
          text="{@terms.first_carton}"
          on.enter={set_first_carton(value)}
        />
      </label>
    </div>
    <div class="rounding">
      <label>
        <input
          type="checkbox"
          aria-describedby="rounding-hint"
          checked={@terms.rounds_up}
          on.change={desk.change(order => order.terms.set_rounding(checked))}
        />
        {say(:rounds_up)}
      </label>
      <p id="rounding-hint" class="muted">{say(:rounding_hint)}</p>
    </div>
  </section>
}

pub fn percent_text(percent: Percent) -> Text { locale.number(percent) }

fn set_single_size(typed: Str) {
  pairs = PairsPerCarton.of(read_pairs(typed) else 0) else return refuse(:bad_single_size)
  desk.change(order => order.terms.single_size_pairs = pairs)
}

// The decimal mark is a comma in Vietnamese.
fn set_overage(typed: Str) {
  number =
    Tenths.read(typed.replace(",", ".").replace("%", "").trim()) else return refuse(:bad_overage)
  overage = Percent.of(number) else return refuse(:bad_overage)
  desk.change(order => order.terms.overage = overage)
}

fn set_first_carton(typed: Str) {
  number = CartonNumber.of(read_pairs(typed) else 0) else return refuse(:bad_first_carton)
  desk.change(order => order.terms.first_carton = number)
}

fn refuse(reason: Say) { desk.turn_down(say(reason)) }
