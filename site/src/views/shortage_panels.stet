// The sizes that hold up the most cartons, and the pairs to make first.
import icons { Icon }
import messages
import widgets/toasts
import ../rules/cartons { cartons_in }
import ../rules/order { Order, max_pairs }
import ../rules/quantity { read_pairs }
import ../rules/shortage { next_run, scarce_sizes }
import ../state/desk
import ./field { Field }
import ./sharing

table Say                                  | text: Literal? {
  scarce                                   | `Sizes that hold up the most`
  scarce_hint                              | `The cartons that would wait for each size, even if all the others were complete. One carton may wait for several.`
  color_size(color: Text, size: Text)      | `{color}, size {size}`
  cartons(cartons: Int)                    | `{cartons, plural, one {# carton} other {# cartons}}`
  short(pairs: Int)                        | `{pairs, plural, one {# pair} other {# pairs}} short`
  show_all(sizes: Int)                     | `Show all {sizes, number} sizes`
  make_first                               | `Make these first`
  capacity                                 | `Pairs that the next run can make`
  bad_capacity                             | `A run makes from 0 to 999,999 pairs.`
  capacity_slider                          | `Size of the next run`
  pairs(pairs: Int)                        | `{pairs, plural, one {# pair} other {# pairs}}`
  frees(pairs: Int, freed: Int, held: Int) | `Making {pairs, plural, one {# pair} other {# pairs}} frees {freed, number} of {held, plural, one {# held carton} other {# held cartons}}.`
  too_few                                  | `That's too few pairs to complete any carton.`
  complete                                 | `Every planned carton can be filled, so none is waiting for more pairs.`
  copy_list                                | `Copy`
}

Say is translated

// How many lines of each list are shown at first. They're all printed.
const short_list = 6

var capacity: Size = 60

pub live run = next_run(desk.outcome.colors, @capacity)

fn name_of(order: Order, color: Size, size: Size) -> Text {
  say(:color_size(order.colors[color].name, order.sizes[size]))
}

pub view ScarceSizes() {
  var shows_all = false
  live sizes = scarce_sizes(desk.outcome.colors)

  worst = @sizes.first() else return

  <section class="panel">
    <header><hgroup><h2>{say(:scarce)}</h2><p>{say(:scarce_hint)}</p></hgroup></header>
    <ol class="scarce">
      for at, it in @sizes key at {
        <li class.folded={not @shows_all and at >= short_list}>
          <b>{name_of(desk.order, it.color, it.size)}</b>
          <div class="bar"><div style.width="{it.holds_up * 100 / worst.holds_up}%"></div></div>
          <b>{say(:cartons(it.holds_up))}</b>
          <small>{say(:short(it.short))}</small>
        </li>
      }
    </ol>
    if not @shows_all and @sizes.size > short_list {
      <button class="ghost" on.click={@shows_all = true}>{say(:show_all(@sizes.size))}</button>
    }
  </section>
}

pub view MakeFirst() {
  var shows_all = false
  live short = desk.outcome.colors.sum(color => color.total_short())
  live held = desk.outcome.colors.sum(color => cartons_in(color.held))
  live summary = say(:frees(@run.jobs.sum(job => job.pairs), @run.freed.sum(), @held))

  fn copy_list() {
    lines =
      @run.jobs.map(job => "{name_of(desk.order, job.color, job.size)}: {say(:pairs(job.pairs))}")
    sharing.copy_text(([say(:make_first)] + lines + [@summary]).join("\n"))
  }

  <section class="panel">
    <header>
      <h2>{say(:make_first)}</h2>
      if not @run.jobs.is_empty() {
        <button class="ghost small" on.click={copy_list()}>
          <Icon name={icons.clipboard_copy}/>{say(:copy_list)}
        </button>
      }
    </header>
    if @short == 0 {
      <p class="alert success">{say(:complete)}</p>
    } else {
      <Capacity most={min(@short, max_pairs)}/>
      <ol class="jobs">
        for at, job in @run.jobs key at {
          <li class.folded={not @shows_all and at >= short_list}>
            <span>{name_of(desk.order, job.color, job.size)}</span><b>{say(:pairs(job.pairs))}</b>
          </li>
        }
      </ol>
      if not @shows_all and @run.jobs.size > short_list {
        <button class="ghost" on.click={@shows_all = true}>{say(:show_all(@run.jobs.size))}</button>
      }
      <p class="payoff" role="status">
        {if @run.jobs.is_empty() { say(:too_few) } else { @summary }}
      </p>
    }
  </section>
}

view Capacity(most: Int) {
  fn set(typed: Str) {
    @capacity = read_pairs(typed) else return toasts.show(say(:bad_capacity), kind: :error)
  }

  <div class="capacity">
    <label for="capacity">{say(:capacity)}</label>
    <Field
      id="capacity"
      inputmode="numeric"
      text="{@capacity}"
      change={(_, _) => {}}
      on.enter={set(value)}
    />
    <input
      type="range"
      aria-label={say(:capacity_slider)}
      min="0"
      max={most}
      value="{min(@capacity, most)}"
      on.input={set(value)}
    />
  </div>
}
