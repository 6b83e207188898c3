// Each claim is about one change. This makes many in a row, beside a model that knows every color
// and size by its name, and keeps the colors that an assortment is approved for.
import ./book { blank_order }
import ./editing
import ./example { example_order }
import ./merging { losses, with_finished, with_ordered, with_sizes }
import ./pasted_grid { read_grid }
import ./typed_sizes { read_sizes }

type Shade = black | white | navy
type Shoe = s | m | l
type Few = Int where 0 <= it <= 3

data Sheet { shades: List<Shade>, shoes: List<Shoe>, pairs: [[Few; 3]; 3], is_upper_case: Bool }

type Step =
  | resize(List<Shoe>)
  | revise(Sheet)
  | finish(Sheet, Count)
  | remove_color(Few)
  | add_assortment([Few; 3])
  | remove_assortment(Few)
  | tick(Few, Few, Bool)
  | allow_all(Few)

// `only` is none if it's approved for all colors.
data Approval { mix: Map<Shoe, Int>, only: Set<Shade>? = none }

data Model {
  shoes: List<Shoe> = [:s, :m, :l],
  shades: List<Shade> = [:black, :white],
  finished: Map<(Shade, Shoe), Int> = Map(),
  approvals: List<Approval> = [],
}

fn once_each<T: Equal + Copy>(items: [T], fallback: T) -> List<T> {
  var found = List<T>()
  for item in items {
    if not found.has(item) { found.push(item) }
  }

  if found.is_empty() { [fallback] } else { found }
}

fn Sheet.rows(self) -> List<Shade> { once_each(@shades, :black) }

fn Sheet.columns(self) -> List<Shoe> { once_each(@shoes, :m) }

fn Sheet.grid(self) -> PastedGrid {
  var text = @columns().map(shoe => "\t{shoe.name}").join("")
  for shade in @rows() {
    text += "\n{shade.name}" + @columns().map(shoe => "\t{@pairs[Int(shade)][Int(shoe)]}").join("")
  }

  read_grid(if @is_upper_case { text.upper_ascii() } else { text })
}

fn Model.keep_only(edit self, take shades: List<Shade>, take shoes: List<Shoe>) {
  @finished.retain(((shade, shoe), _) => shades.has(shade) and shoes.has(shoe))
  @approvals.retain(it => it.mix.all((shoe, pairs) => pairs == 0 or shoes.has(shoe)))
  for edit it in @approvals {
    it.only = it.only.map(only => Set.of(shades.filter(shade => only.has(shade))))
  }

  @shades = shades
  @shoes = shoes
}

fn take_step(edit order: Order, edit model: Model, step: Step) {
  match step {
    :resize(typed) => {
      shoes = once_each(typed, :m)
      order = with_sizes(order, read_sizes(shoes.map(shoe => Text(shoe.name)).join(" ")))
      model.keep_only(copy model.shades, shoes)
    }
    :revise(sheet) => {
      order = with_ordered(order, sheet.grid())
      model.keep_only(sheet.rows(), sheet.columns())
    }
    :finish(sheet, count) => {
      is_known = sheet.rows().all(it => model.shades.has(it))
        and sheet.columns().all(it => model.shoes.has(it))
      grid = sheet.grid()
      order = with_finished(order, grid, count) catch _ {
        expect not is_known
        return
      }

      expect is_known
      for shade in sheet.rows() {
        for shoe in sheet.columns() {
          if count is :so_far { model.finished[(shade, shoe)] = 0 }
          model.finished.get_or_insert((shade, shoe), 0) += sheet.pairs[Int(shade)][Int(shoe)]
        }
      }
    }
    :remove_color(at) => if model.shades.get(at) is some(gone) {
      editing.remove_color(edit order, at)
      model.keep_only(model.shades.filter(shade => shade != gone), copy model.shoes)
    }
    :add_assortment(mix) => {
      editing.add_assortment(edit order)
      order.assortments[model.approvals.size].mix = model.shoes.map(shoe => Pairs(mix[Int(shoe)]))
      model.approvals.push(Approval {
        mix: Map.of(model.shoes, shoe => (shoe, Int(mix[Int(shoe)]))),
      })
    }
    :remove_assortment(at) => if at < model.approvals.size {
      editing.remove_assortment(edit order, order.assortments[at].id)
      _ = model.approvals.remove(at)
    }
    :tick(at, color, is_allowed) => if at < model.approvals.size and color < model.shades.size {
      editing.allow(edit order, color, order.assortments[at].id, is_allowed)
      ticked = model.shades.filter(shade => {
        if shade == model.shades[color] { is_allowed } else { model.approvals[at].allows(shade) }
      })

      if not is_allowed or model.approvals[at].only is not none {
        model.approvals[at].only = Set.of(ticked)
      }
    }
    :allow_all(at) => if at < model.approvals.size {
      editing.allow_all(edit order, order.assortments[at].id)
      model.approvals[at].only = none
    }
  }
}

fn Approval.allows(self, shade: Shade) -> Bool { @only.map(only => only.has(shade)) else true }

test "through any changes, an order keeps its mixes, approvals and finished pairs" (
  steps: List<Step>,
) {
  var order = with_ordered(blank_order(), read_grid("\ts\tm\tl\nblack\t1\t2\t3\nwhite\t4\t5\t6"))
  var model = Model {}
  start: List<Step> = [:add_assortment([1, 2, 0]), :add_assortment([0, 2, 1]), :tick(1, 1, false)]
  for step in start + steps {
    (before, earlier) = (copy order, copy model)
    take_step(edit order, edit model, step)
    expect order.assortments.size == model.approvals.size
    for at, approval in model.approvals {
      assortment = order.assortments[at]
      expect assortment.mix == model.shoes.map(shoe => Pairs(approval.mix.get(shoe) else 0))
      expect order.colors.map(color => not color.barred.has(assortment.id))
        == model.shades.map(shade => approval.allows(shade))
      expect order.is_limited(assortment) == (approval.only is not none)
    }

    expect order.colors.map(color => color.finished) == model.shades.map(shade => {
      model.shoes.map(shoe => Pairs(model.finished.get((shade, shoe)) else 0))
    })

    if step is :resize(_) | :revise(_) {
      warning = losses(before, order)
      expect warning.finished_pairs
        == earlier.finished.values().sum() - model.finished.values().sum()
      expect warning.assortments.size == earlier.approvals.size - model.approvals.size
    }
  }
}

// The claims about changes suppose this of the order that they start from.
test "the orders to start from repeat no name and no id" {
  order = each(blank_order(), example_order())
  for names in [order.sizes, editing.color_names(order), order.assortments.map(it => "{it.id}")] {
    for at, name in names { expect editing.find_name(names, name) == at }
  }
}
