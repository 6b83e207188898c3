import ./outcome { work_out }
import ./samples { small_order }

test "a spreadsheet gets every line, its totals and the summary" {
  var order = small_order([23, 20, 10], [99, 7, 10], overage: 25)
  order.heading.number = "PO 7"
  order.colors[0].name = "=Đen, bóng"
  file = document(order, work_out(order).ready_now, :ready_now).csv()
  expect file.starts_with("\u{feff}")
  expect csv.rows(file, ',').map(row => row.join("|")) == [
    "Packing list",
    "Order|PO 7",
    "Carton numbers|1 to 6",
    "",
    "From|To|Color|Packing|38|39|40|Per carton|Cartons|Pairs",
    "1|3|'=Đen, bóng|Assortment A|1|2|1|4|3|12",
    "4|5|'=Đen, bóng|Single size|6|0|0|6|2|12",
    "6|6|'=Đen, bóng|Single size, extra|6|0|0|6|1|6",
    "Total||||21|6|3||6|30",
    "",
    "Color|Pairs|38|39|40|Total",
    "'=Đen, bóng|Ordered|23|20|10|53",
    "|On this list|21|6|3|30",
    "|Over or short|-2|-14|-7|-23",
  ]
}
