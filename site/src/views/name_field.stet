// The field at the start of a grid's row, which renames its color or its assortment.
import messages
import ../desk
import ../rules/editing { BadName }
import ./field { Field, select_all }

table Say           | text: Literal? {
  blank             | `A name can't be blank.`
  taken(name: Text) | `There's already one called {name}.`
}

Say is translated

pub type Named = color(Size) | assortment(Size)

pub view NameField(id: HtmlName, named: Named, name: Str, ...input) {
  <Field
    id={id}
    class="name"
    autocomplete="off"
    text={name}
    on.focus={select_all(event.handle)}
    on.enter={rename(named, value)}
    ...
  />
}

fn rename(named: Named, typed: Str) {
  desk.change(order => match named {
    :color(at) => editing.rename_color(edit order, at, typed)
    :assortment(at) => editing.rename_assortment(edit order, at, typed)
  }) catch problem {
    desk.turn_down(explain(problem))
  }
}

fn explain(problem: BadName) -> Text {
  match problem {
    :blank => say(:blank)
    :taken(name) => say(:taken(name))
  }
}
