// Steps that the page tests share.
import test_tabs { BrowserTab, css, open_tab, role }

pub fn enter(tab: BrowserTab, field: Str, text: Str) {
  tab.type(field, text)
  tab.press("enter")
}

pub fn pick(tab: BrowserTab, item: Str) {
  tab.click(css(".order-menu"))
  tab.click(css("[role^=menuitem]", text: item))
}

pub fn open_step(step: Str) -> BrowserTab {
  tab = open_tab("/")
  tab.click(role(:tab, step))
  tab
}

// The rows of the table that has this label, without its headings.
pub fn rows_of(tab: BrowserTab, label: Str) -> List<Text> {
  tab.texts(css("[aria-label=\"{label}\"] tbody tr"))
}
