// Ctrl+Z takes back a field's typing, or else does what Undo does.
import test_tabs { BrowserTab, css, role }
import ./steps { enter, open_step }

with test_tabs

const black_39 = "Finished: Black, size 39"
const navy_41 = "Finished: Navy, size 41"
const navy_42 = "Finished: Navy, size 42"

// Only Chromium has an undo of its own, and asking about the layout moves a test there.
fn open_in_chromium(step: Str) -> BrowserTab {
  tab = open_step(step)
  _ = tab.bounding_box(css("body"))
  tab
}

fn cells(tab: BrowserTab) -> List<Text> {
  [black_39, navy_41, navy_42].map(field => tab.value(field))
}

test "it takes back a paste, and then typing that isn't entered, and nothing else" {
  tab = open_in_chromium("Production")
  enter(tab, black_39, "240")
  if each(true, false) {
    tab.paste(navy_41, "180\t150")
  } else {
    tab.click("Paste finished pairs")
    tab.paste(css("textarea"), "\t41\t42\nNavy\t180\t150")
    tab.click("Use these numbers")
  }

  tab.press("ctrl+z")
  expect cells(tab) == ["240", "138", "131"]
  tab.click("Redo")
  expect cells(tab) == ["240", "180", "150"]
  tab.type(navy_41, "99")
  tab.press("ctrl+z")
  expect cells(tab) == ["240", "180", "150"]
  tab.reload()
  tab.click(role(:tab, "Production"))
  expect cells(tab) == ["240", "180", "150"]
}
