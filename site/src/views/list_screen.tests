import csv
import test_tabs { BrowserTab, css, open_tab, role }
import ./steps { enter, open_step, pick, rows_of }

with test_tabs

// Red is planned as ten of A and a carton of size 37, and Sand as three cartons of size 36.
fn open_red_and_sand() -> BrowserTab {
  tab = open_tab("/")
  pick(tab, "New order")
  tab.click("Paste order")
  tab.type(css("textarea"), "36 37\nRed 20 55\nSand 40 0")
  tab.click("Use these numbers")
  tab.click("Add an assortment")
  tab.paste("Assortment: A, size 36", "2\t4")
  enter(tab, "Allowed overage, %", "20")
  enter(tab, "First carton number", "999")
  tab
}

test "an order goes from a paste to a numbered list" {
  tab = open_red_and_sand()
  tab.click(role(:tab, "Production"))
  tab.paste("Finished: Red, size 36", "13\t55\n60\t0")
  tab.click(role(:tab, "Packing list"))
  expect rows_of(tab, "Cartons") == [
    "999 1004 Red Assortment A 2 4 6 6 36",
    "1005 1005 Red Single size – 12 12 1 12",
    "1006 1008 Sand Single size 12 – 12 3 36",
    "1009 1009 Sand Single size, extra 12 – 12 1 12",
    "Total 60 36 11 96",
  ]
  expect rows_of(tab, "Summary") == [
    "Red Ordered 20 55 75",
    "On this list 12 36 48",
    "Over or short −8 −19 −27",
    "Sand Ordered 40 – 40",
    "On this list 48 – 48",
    "Over or short +8 – +8",
  ]
  expect tab.texts(css(".facts div")) == ["Carton numbers 999 to 1009"]
}

test "the order's details head the list" {
  tab = open_tab("/")
  for (field, text) in [("Order number", "PO 9"), ("Buyer", "Hà & Co"), ("Style", "S1")] {
    enter(tab, field, text)
  }

  tab.click(role(:tab, "Packing list"))
  expect tab.texts(css(".facts div"))
    == ["Order PO 9", "Buyer Hà & Co", "Style S1", "Carton numbers 1 to 271"]
}

test "with nothing finished, only the whole order can be listed" {
  tab = open_red_and_sand()
  tab.click(role(:tab, "Packing list"))
  expect tab.is_visible("No carton can ship yet. Enter the finished pairs under Production.")
  expect tab.is_disabled("Print") and tab.is_disabled("Download CSV")
  tab.click("Whole order, as planned")
  expect rows_of(tab, "Cartons") == [
    "999 1008 Red Assortment A 2 4 6 10 60",
    "1009 1009 Red Single size – 12 12 1 12",
    "1010 1012 Sand Single size 12 – 12 3 36",
    "Total 56 52 14 108",
  ]
}

test "what's downloaded or copied is the list that's shown" {
  tab = open_step("Packing list")
  tab.click("Download CSV")
  file = tab.downloads()[0]
  expect file.name == "Packing list Example 4471.csv" and file.text().contains(",271,3252\r\n")
  tab.click("Whole order, as planned")
  tab.click("Copy for Excel")
  expect (tab.copied() else "").contains("\t311\t3732")
}

test "each size's heading is above its figures" {
  tab = open_red_and_sand()
  tab.click(role(:tab, "Packing list"))
  tab.click("Whole order, as planned")
  expect tab.texts(css(".paper thead tr"))
    == ["From To Color Packing 36 37 Per carton Cartons Pairs", "Color Pairs 36 37 Total"]
}

test "either list is downloaded and copied whole, under its own title" {
  (choice, title, numbers) = each(
    ("Ready to ship now", "Packing list", "1 to 271"),
    ("Whole order, as planned", "Packing plan for the whole order", "1 to 311"),
  )
  tab = open_step("Packing list")
  tab.click(choice)
  tab.click("Download CSV")
  tab.click("Copy for Excel")
  expect tab.texts(css(".paper h2")) == [title]
  file = csv.rows(tab.downloads()[0].text(), ',')
  expect file[0] == [title] and file[4] == ["Carton numbers", numbers]
  expect filled(clipboard_text.read(tab.copied() else "")) == filled(file)

  // On the page a zero is a dash, and a figure has commas and a sign.
  shown = tab.texts(css(".paper tr")).map(row => {
    row.replace("–", "0").replace("−", "-").replace("+", "").replace(",", "")
  })

  expect filled(file[5..]).map(row => row.join(" ").replace(",", "")) == shown
}

fn filled(rows: [List<Text>]) -> List<List<Text>> {
  rows.map(row => row.filter(cell => not cell.is_empty())).filter(row => not row.is_empty())
}

test "a long list has all of its lines" {
  tab = open_tab("/")
  tab.click("Paste order")
  tab.type(css("textarea"), "1 2 3 4\n" + List.filled_by(30, at => "C{at} 12 12 12 12").join("\n"))
  tab.click("Use these numbers")
  tab.click(role(:tab, "Packing list"))
  tab.click("Whole order, as planned")
  expect rows_of(tab, "Cartons")[119..]
    == ["120 120 C29 Single size – – – 12 12 1 12", "Total 360 360 360 360 120 1,440"]
}

test "a list of 24 sizes fits the width of a printed sheet" {
  tab = open_tab("/")
  tab.click("Paste order")
  sizes = List.filled_by(24, at => "{at + 1}.5")
  tab.type(css("textarea"), "{sizes.join(" ")}\nDark olive{" 12000".repeat(24)}")
  tab.click("Use these numbers")
  tab.click(role(:tab, "Packing list"))
  tab.click("Whole order, as planned")

  // This is A4 on its side, less the margins.
  tab.resize(1032, 700)
  tab.set_printing(true)
  expect tab.bounding_boxes(css(".paper table")).map(box => box.x + box.width <= 1032.5)
    == [true, true]
  expect not tab.is_visible("Print")
}
