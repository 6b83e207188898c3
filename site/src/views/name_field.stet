// The field at the start of a grid's row, which renames its color or its assortment.
import messages
import ../rules/editing { BadName }
import ../rules/order { Order }
import ../state/refusals { Refused }
import ./field { Field, select_all }

table Say           | text: Literal? {
  blank             | `A name can't be blank.`
  taken(name: Text) | `There's already one called {name}.`
}

Say is translated

pub type Named = color(Size) | assortment(Size)

pub view NameField(id: HtmlName, named: Named, name: Str, ...input) {
  <Field
    id={id}
    class="name"
    autocomplete="off"
    text={name}
    on.focus={select_all(event.handle)}
    change={(order, typed) => rename(edit order, named, typed)}
    ...
  />
}

fn rename(edit order: Order, named: Named, typed: Str) {
  match named {
    :color(at) => editing.rename_color(edit order, at, typed)
    :assortment(at) => editing.rename_assortment(edit order, at, typed)
  } catch problem {
    fail Refused.bad_entry(explain(problem))
  }
}

fn explain(problem: BadName) -> Text {
  match problem {
    :blank => say(:blank)
    :taken(name) => say(:taken(name))
  }
}
