// Draws cartons as little boxes, on a shelf for each color.
import locale
import messages
import ../rules/cartons { Kind }

table Say             | text: Literal? {
  scale(cartons: Int) | `Each box stands for up to {cartons, number} cartons.`
}

Say is translated

// With more cartons than this, a box stands for several.
const max_boxes = 600

// An assortment's color goes by its position in the order. `loose` is for pairs in no carton.
pub type Look = mix(Size) | single | loose | ready | next | held | extra | shipped

pub fn look_of(kind: Kind) -> Look {
  match kind {
    :assorted(at) => :mix(at)
    :single(_) => :single
    :former(_) => :shipped
  }
}

pub view CartonIcon(look: Look) {
  match look {
    :mix(at) => <i class="carton mix-{at % 8}"></i>
    :single => <i class="carton single"></i>
    :loose => <i class="carton loose"></i>
    :ready => <i class="carton ready"></i>
    :next => <i class="carton next"></i>
    :held => <i class="carton held"></i>
    :extra => <i class="carton extra"></i>
    :shipped => <i class="carton shipped"></i>
  }
}

// Cartons that are drawn alike.
pub data Stack { look: Look, label: Text, count: Int }

// Every shelf has the same kinds of stack, in the same order.
pub data Shelf { name: Text, summary: Text, stacks: List<Stack> }

pub view CartonWall(shelves: List<Shelf>) {
  live scale =
    max(1, shelves.sum(shelf => shelf.stacks.sum(stack => stack.count)).ceil_div(max_boxes))

  <div class="wall">
    for at, shelf in shelves key at {
      <div class="shelf">
        <p><b>{shelf.name}</b>" "<span>{shelf.summary}</span></p>
        <div class="boxes" role="img" aria-label={describe(shelf)}>
          for place, stack in shelf.stacks key place {
            for _ in 0..stack.count.ceil_div(@scale) { <CartonIcon look={stack.look}/> }
          }
        </div>
      </div>
    }
    <ul class="legend">
      for at, stack in all_together(shelves) if stack.count > 0 key at {
        <li><CartonIcon look={stack.look}/>"{stack.label} "<b>{locale.number(stack.count)}</b></li>
      }
    </ul>
    if @scale > 1 { <small>{say(:scale(@scale))}</small> }
  </div>
}

fn describe(shelf: Shelf) -> Text {
  stacks = shelf.stacks.filter(stack => stack.count > 0)
  "{shelf.name}: {stacks.map(stack => "{stack.label} {stack.count}").join(", ")}"
}

fn all_together(shelves: [Shelf]) -> List<Stack> {
  first = shelves.first() else return []
  List.filled_by(first.stacks.size, at => Stack {
    ..first.stacks[at],
    count: shelves.sum(shelf => shelf.stacks[at].count),
  })
}
