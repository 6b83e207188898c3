// The × at the end of a grid's row.
import icons { Icon }

const double_tap_ms = 500.0

// Rows are drawn by their position, so the rest of a double click finds the next row in this
// button.
pub view RemoveButton(label: Str, on.remove) {
  var pressed_at: F64? = none

  fn press(event: PointerEvent) {
    // A browser counts the clicks in a row, but not always the taps.
    is_soon = @pressed_at is some(earlier) and event.time_stamp - earlier < double_tap_ms
    if event.click_count > 1 or (event.touch and is_soon) { return }
    @pressed_at = event.time_stamp
    on.remove()
  }

  <button class="ghost icon small" aria-label={label} on.click={press(event)}>
    <Icon name={icons.x}/>
  </button>
}
