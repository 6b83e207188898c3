import test_tabs { css, open_tab, role }
import ./views/steps { counts, enter, rows_of }

with test_tabs

test "README.md's first order goes as it's shown there" {
  tab = open_tab("/")
  tab.click("Paste order")
  tab.paste(css("textarea"), "Color 36 37 38\nBlack 34 53 30\nWhite 12 24 24")
  tab.click("Use these numbers")
  tab.click("Add an assortment")
  for key in ["3", "tab", "6", "tab", "3", "tab"] { tab.press(key) }

  expect counts(tab, "Order") == ["177", "12", "1", "21"]
  tab.click(role(:tab, "Production"))
  tab.click("Paste finished pairs")
  tab.paste(css("textarea"), "Color 36 37 38\nBlack 24 30 24\nWhite 12 24 24")
  tab.click("Use these numbers")
  expect counts(tab, "Production")[..3] == ["10", "3", "18"]
  expect tab.texts(css(".scarce li")) == ["Black, size 37 3 cartons 18 pairs short"]
  tab.click(role(:tab, "Packing list"))
  expect rows_of(tab, "Cartons") == [
    "1 5 Black Assortment A 3 6 3 12 5 60",
    "6 9 White Assortment A 3 6 3 12 4 48",
    "10 10 White Single size – – 12 12 1 12",
    "Total 27 54 39 10 120",
  ]
  tab.click("Record a shipment")
  tab.click("Record the shipment")
  tab.click("Whole order, as planned")
  expect rows_of(tab, "Cartons")[3].starts_with("11 13 ")
}

test "the same orders are there in Vietnamese, and the packing list stays in English" {
  tab = open_tab("/")
  enter(tab, "Allowed overage, %", "3.5")
  tab.click("Tiếng Việt")
  expect tab.texts(css(".figures > div"))[0] == "Số đôi đặt hàng 3.824 4 màu, 9 size"
  expect tab.value("Dung sai giao thừa, %") == "3,5"
  tab.click(role(:tab, "Phiếu đóng gói"))
  expect rows_of(tab, "Summary")[0] == "Black Ordered 60 120 180 240 260 220 180 110 50 1,420"
  tab.click("English")
  expect tab.is_visible("Paste order")
}

test "a paste's choice, its tally and its repeated headings are in Vietnamese" {
  tab = open_tab("/")
  tab.click("Paste order")
  tab.type(css("textarea"), "36\nĐen 12")
  tab.click("Use these numbers")
  tab.click("Tiếng Việt")
  tab.click("Dán đơn hàng")
  tab.type(css("textarea"), "Màu 36 37\nĐen 1200 24")
  expect tab.texts(css("dialog p")) == [
    "Đơn hàng đang mở là Đơn hàng chưa đặt tên. Nếu cập nhật, các tỷ lệ phối size, điều kiện đóng thùng và số đôi thành phẩm của đơn này sẽ được giữ lại.",
    "Hãy chọn một trong hai cách trên thì mới dùng được số liệu.",
    "Đã đọc được 1.224 đôi, 1 màu và 2 size: 36, 37",
  ]
  tab.type(css("textarea"), "Màu 36\nĐen 12\nMÀU 36")
  expect tab.texts(role(:alert))
    == ["Dòng tiêu đề xuất hiện hai lần. Hãy bỏ dòng bị lặp, hoặc dán từng đơn hàng một."]
}

test "every step fits a phone" {
  tab = open_tab("/")
  tab.resize(360, 740)
  for step in ["Order", "Production", "Packing list"] {
    tab.click(role(:tab, step))
    expect not tab.overflows_horizontally(css("html"))
  }
}

test "nothing that's clicked or typed at random breaks the page" {
  set_time_limit(240s)
  open_tab("/").run_random_steps(80)
}
