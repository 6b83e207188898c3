// A double click does what one click does.
import test_tabs { BrowserTab, css, open_tab, role, wait }
import ./steps { names, record_first, stored_text }

with test_tabs

test "a double click on a color's × removes only that color" {
  tab = open_tab("/")
  tab.double_click("Remove the color White")
  expect names(tab, "color") == ["Black", "Navy", "Coral"]
  tab.click("Undo")
  expect names(tab, "color") == ["Black", "White", "Navy", "Coral"] and tab.is_disabled("Undo")
}

test "nor does one remove a second assortment, though a later click does" {
  tab = open_tab("/")
  tab.double_click("Remove the assortment A")
  expect names(tab, "assortment") == ["B", "C"]
  wait(1s)
  tab.click("Remove the assortment B")
  expect names(tab, "assortment") == ["C"]
}

// Gets ready to press each of the controls that take something away or can't be pressed twice.
fn lead_up_to(tab: BrowserTab, control: Str) -> Text {
  match control {
    "Delete this order" => tab.click(css(".order-menu"))
    "Use these numbers" => {
      tab.click(role(:tab, "Production"))
      tab.click("Paste finished pairs")
      tab.type(css("textarea"), "36\nBlack 12")
      tab.click("Add these to the pairs already entered")
    }
    "Record the shipment" => {
      tab.click(role(:tab, "Packing list"))
      tab.click("Record a shipment")
    }
    "Take back" => {
      for _ in 0..2 { record_first(tab, 1) }

      tab.click("Take back shipment 2")
      return css("dialog button", text: control)
    }
    else => {}
  }

  control
}

test "on any such control, a double click or a double tap saves just what one click does" {
  set_time_limit(120s)
  control = each(
    "Remove the color Black",
    "Remove the color Navy",
    "Remove the color Coral",
    "Remove the assortment B",
    "Remove the assortment C",
    "Delete this order",
    "Use these numbers",
    "Record the shipment",
    "Take back",
  )
  (once, twice) = (open_tab("/", browser: "once"), open_tab("/", browser: "twice"))
  once.click(lead_up_to(once, control))
  target = lead_up_to(twice, control)

  // This moves the test to Chromium, where the second press lands on whatever is there by then.
  box = twice.bounding_box(target)
  if control.starts_with("Remove") and each(false, true) {
    page = twice.bounding_box(css("html"))
    for _ in 0..2 {
      twice.finger_down(
        css("html"),
        box.x + box.width / 2.0 - page.x,
        box.y + box.height / 2.0 - page.y,
      )
      twice.finger_up()
    }
  } else {
    twice.double_click(target)
  }

  expect stored_text(twice) == stored_text(once) and not stored_text(once).is_empty()
}

test "a tap a second later removes the next row" {
  tab = open_tab("/")
  for name in ["A", "B"] {
    tab.tap("Remove the assortment {name}")
    wait(1s)
  }

  expect names(tab, "assortment") == ["C"]
}
