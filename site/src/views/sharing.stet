import messages
import widgets/toasts

table Say | text: Literal? {
  copied  | `Copied.`
  refused | `This browser wouldn't copy it.`
}

Say is translated

pub action copy_text(text: Text) {
  queue if running

  if await Clipboard.write(text) {
    toasts.show(say(:copied), kind: :success)
  } else {
    toasts.show(say(:refused), kind: :error)
  }
}
