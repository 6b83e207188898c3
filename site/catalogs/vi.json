{
  "table_search: Search": "Tìm kiếm",
  "table_filter: Filter by {column}": "Lọc theo {column}",
  "table_filter_in_use: Filter by {column} ({count, number})": "Lọc theo {column} ({count, number})",
  "table_yes: Yes": "Có",
  "table_no: No": "Không",
  "table_number: {n, number}": "{n, number}",
  "table_reset: Reset": "Đặt lại",
  "table_columns: Columns": "Cột",
  "table_resize: Resize {column}": "Đổi độ rộng cột {column}",
  "table_sort: Sort by": "Sắp xếp theo",
  "table_unsorted: Default order": "Thứ tự mặc định",
  "table_ascending: {column}, ascending": "{column}, tăng dần",
  "table_descending: {column}, descending": "{column}, giảm dần",
  "table_sort_rank: {column}, sort {rank, number}": "{column}, ưu tiên {rank, number}",
  "table_blank: (blank)": "(trống)",
  "table_loading: Loading…": "Đang tải…",
  "table_no_rows: Nothing here yet": "Chưa có gì",
  "table_no_matches: No results": "Không có kết quả",
  "table_no_matches_hint: Try other words, or fewer filters.": "Hãy thử từ khác hoặc bớt bộ lọc.",
  "table_clear_filters: Clear filters": "Xóa bộ lọc",
  "table_select_row: Select {row}": "Chọn {row}",
  "table_select_page: Select all rows shown": "Chọn mọi dòng đang hiện",
  "table_select_all: Select all {total, number}": "Chọn tất cả {total, number}",
  "table_selected: {count, number} of {total, number} selected": "Đã chọn {count, number} trên {total, number}",
  "table_clear_selection: Clear selection": "Bỏ chọn",
  "table_showing: {first, number}–{last, number} of {total, number}": "{first, number}–{last, number} trên {total, number}",
  "table_page_size: Rows per page": "Số dòng mỗi trang",
  "steps: Steps": "Các bước",
  "order: Order": "Đơn hàng",
  "production: Production": "Sản xuất",
  "list: Packing list": "Phiếu đóng gói",
  "purpose: Fit a shoe order into cartons, and see what can ship.": "Chia đơn hàng giày vào thùng, và xem xuất được bao nhiêu.",
  "no_colors: This order has no colors yet.": "Đơn hàng này chưa có màu nào.",
  "go_to_order: Enter the order": "Nhập đơn hàng",
  "unreadable: The orders that were saved in this browser couldn't be read, so the example is shown instead.": "Không đọc được các đơn hàng đã lưu trong trình duyệt này, nên trang đang hiện đơn hàng mẫu.",
  "unsaved: Your latest changes couldn't be saved on this device, and will be lost when the page is closed or reloaded. Deleting old orders makes room.": "Không lưu được các thay đổi mới nhất trên thiết bị này, nên chúng sẽ bị mất khi đóng hoặc tải lại trang. Xóa các đơn hàng cũ sẽ có thêm chỗ trống.",
  "unsaved_shipment: The shipment couldn't be saved on this device, so it isn't recorded. Delete old orders to make room, and try again.": "Không lưu được đợt xuất trên thiết bị này, nên đợt này chưa được ghi nhận. Hãy xóa các đơn hàng cũ để có thêm chỗ trống, rồi thử lại.",
  "missed_save: Another tab had changed the orders, so that wasn't saved. Check them, and try again.": "Đơn hàng đã được sửa ở một thẻ khác, nên thay đổi này chưa được lưu. Hãy kiểm tra rồi thử lại.",
  "title: Assortments": "Tỷ lệ phối size",
  "title: Order details": "Thông tin đơn hàng",
  "hint: The pairs of each size in one assorted carton, as the buyer approved them.": "Số đôi của từng size trong một thùng phối, theo tỷ lệ khách đã duyệt.",
  "hint: Paste the buyer's order, or type over any number.": "Dán đơn hàng của khách, hoặc gõ đè lên số bất kỳ.",
  "hint: Enter all that has come off the line, including the pairs that have shipped. A size is red if planned cartons are waiting for it.": "Nhập toàn bộ số đôi đã ra chuyền, kể cả số đã xuất. Size tô đỏ là size mà các thùng trong kế hoạch đang chờ.",
  "empty: There are no assortments yet, so every carton is of a single size.": "Chưa có tỷ lệ phối nào, nên mọi thùng đều là thùng một size.",
  "empty: Paste the buyer's order to begin, or add a color and type it in.": "Dán đơn hàng của khách để bắt đầu, hoặc thêm một màu rồi gõ số vào.",
  "assortment: Assortment": "Tỷ lệ",
  "assortment: Assortment {name}": "Tỷ lệ {name}",
  "add: Add an assortment": "Thêm tỷ lệ",
  "name_of: Name of the assortment {name}": "Tên của tỷ lệ {name}",
  "name_of: Name of the color {color}": "Tên của màu {color}",
  "remove: Remove the assortment {name}": "Xóa tỷ lệ {name}",
  "remove: Remove the color {color}": "Xóa màu {color}",
  "colors: Colors": "Màu",
  "colors_for: Colors for {name}": "Các màu dùng tỷ lệ {name}",
  "all: All": "Tất cả",
  "allow_all: Allow every color, even new ones": "Dùng cho mọi màu, kể cả màu thêm sau",
  "some_of: {allowed} of {colors}": "{allowed}/{colors}",
  "scale: Each box stands for up to {cartons, number} cartons.": "Mỗi ô ứng với tối đa {cartons, number} thùng.",
  "scope: Cartons to list": "Các thùng cần liệt kê",
  "ready_now: Ready to ship now": "Xuất được ngay",
  "whole_order: Whole order, as planned": "Cả đơn, theo kế hoạch",
  "copy_list: Copy for Excel": "Chép sang Excel",
  "copy_list: Copy": "Sao chép",
  "download: Download CSV": "Tải CSV",
  "print: Print": "In",
  "none_ready: No carton can ship yet. Enter the finished pairs under Production.": "Chưa xuất được thùng nào. Hãy nhập số đôi thành phẩm ở bước Sản xuất.",
  "none_planned: This order doesn't fill any carton yet.": "Đơn hàng này chưa đủ để đóng thùng nào.",
  "blank: A name can't be blank.": "Không được để trống tên.",
  "taken: There's already one called {name}.": "Tên {name} đã có rồi.",
  "ordered_pairs: Ordered pairs": "Số đôi đặt hàng",
  "paste: Paste order": "Dán đơn hàng",
  "paste: Paste finished pairs": "Dán số thành phẩm",
  "sizes: Sizes": "Dải size",
  "ordered: Ordered": "Đặt hàng",
  "ordered: Pairs ordered": "Số đôi đặt hàng",
  "color: Color": "Màu",
  "add_color: Add a color": "Thêm màu",
  "total: Total": "Tổng",
  "cell: {grid}: {row}, size {size}": "{grid}: {row}, size {size}",
  "not_pairs: “{typed}” isn't a whole number of pairs from 0 to 999,999, so nothing was changed.": "“{typed}” không phải là số đôi nguyên từ 0 đến 999.999, nên chưa có gì thay đổi.",
  "not_pairs: “{typed}”, in {color}, isn't a whole number of pairs from 0 to 999,999.": "“{typed}” ở màu {color} không phải là số đôi nguyên từ 0 đến 999.999.",
  "too_large: That block doesn't fit the grid from this cell, so nothing was pasted.": "Vùng vừa chép không vừa với bảng tính từ ô này, nên chưa dán gì cả.",
  "ordered_title: Paste the order": "Dán đơn hàng",
  "finished_title: Paste finished pairs": "Dán số đôi thành phẩm",
  "sizes_title: Sizes": "Dải size",
  "grid_hint: Copy the block from your spreadsheet, with its row of sizes and its column of colors.": "Chép vùng số liệu từ bảng tính, gồm cả dòng size và cột màu.",
  "sizes_hint: Type the sizes in order, with spaces between them.": "Gõ các size theo thứ tự, cách nhau bằng dấu cách.",
  "open_order: The order that's open is {title}. Revising keeps its assortments, terms and finished pairs.": "Đơn hàng đang mở là {title}. Nếu cập nhật, các tỷ lệ phối size, điều kiện đóng thùng và số đôi thành phẩm của đơn này sẽ được giữ lại.",
  "must_pick: Pick one of these before the numbers can be used.": "Hãy chọn một trong hai cách trên thì mới dùng được số liệu.",
  "revise: Revise the order that's open": "Cập nhật đơn hàng đang mở",
  "start_new: Start a new order": "Tạo đơn hàng mới",
  "so_far: These are all the pairs finished so far": "Đây là tổng số đôi đã hoàn thành đến nay",
  "since_last: Add these to the pairs already entered": "Cộng thêm vào số đôi đã nhập",
  "tally: Read as {pairs, plural, one {# pair} other {# pairs}}, {colors, plural, one {# color} other {# colors}} and {sizes, plural, one {# size} other {# sizes}}: {names}": "Đã đọc được {pairs, number} đôi, {colors, number} màu và {sizes, number} size: {names}",
  "preview: How it will read": "Xem trước",
  "cancel: Cancel": "Hủy",
  "apply: Use these numbers": "Dùng số liệu này",
  "apply_sizes: Use these sizes": "Dùng dải size này",
  "drops_assortments: These assortments need a size that's missing, and will be removed: {names}.": "Các tỷ lệ sau cần một size không còn nữa, nên sẽ bị xóa: {names}.",
  "drops_finished: {pairs, plural, one {# finished pair is} other {# finished pairs are}} in a color or a size that's missing, and will be removed.": "{pairs, number} đôi thành phẩm thuộc màu hoặc size không còn nữa, nên sẽ bị xóa.",
  "drops_ordered: {pairs, plural, one {# ordered pair is} other {# ordered pairs are}} in a size that's missing, and will be removed.": "{pairs, number} đôi đặt hàng thuộc size không còn nữa, nên sẽ bị xóa.",
  "no_grid: That needs a line of sizes, and then a line for each color.": "Cần một dòng size, rồi mỗi màu một dòng.",
  "no_size: Each column needs a size.": "Mỗi cột phải có một size.",
  "no_color: Each line needs a color's name at its start.": "Mỗi dòng phải bắt đầu bằng tên màu.",
  "size_in_corner: {size} is above the colors' names, but looks like a size. Each line needs a color, and then one number for each size.": "{size} nằm trên cột tên màu, nhưng có vẻ là một size. Mỗi dòng phải có tên màu, rồi một số cho mỗi size.",
  "repeated: {name} is there twice.": "{name} xuất hiện hai lần.",
  "repeated_headings: The headings are there twice. Take the repeated line out, or paste one order at a time.": "Dòng tiêu đề xuất hiện hai lần. Hãy bỏ dòng bị lặp, hoặc dán từng đơn hàng một.",
  "uneven: The line “{color}” doesn't have one number for each size.": "Dòng “{color}” không có đúng một số cho mỗi size.",
  "wrong_total: The total for {name} says {stated, number}, but its numbers add up to {sum, number}.": "Tổng của {name} ghi là {stated, number}, nhưng các số cộng lại là {sum, number}.",
  "unknown_color: The order has no color called {name}.": "Đơn hàng không có màu {name}.",
  "unknown_size: The order has no size {name}.": "Đơn hàng không có size {name}.",
  "too_many: {name} would have more than 999,999 pairs of one size.": "{name} sẽ có hơn 999.999 đôi trong một size.",
  "too_many: {pairs, number} too many": "vượt {pairs, number}",
  "spread: {colors, plural, one {# color} other {# colors}}, {sizes, plural, one {# size} other {# sizes}}": "{colors, number} màu, {sizes, number} size",
  "assorted: Assorted cartons": "Thùng phối size",
  "single_cartons: Single-size cartons": "Thùng một size",
  "remainder: Remainder": "Đôi lẻ",
  "holding: {pairs, plural, one {# pair} other {# pairs}}": "{pairs, number} đôi",
  "holding: {pairs, plural, one {# pair} other {# pairs}}{extra, plural, =0 {} one {, with # extra carton} other {, with # extra cartons}}": "{pairs, number} đôi{extra, plural, =0 {} other {, gồm # thùng giao thêm}}",
  "in_no_carton: pairs that fill no carton": "đôi không đủ đóng thùng",
  "added: Added by rounding": "Thêm do làm tròn",
  "added_detail: pairs beyond the order": "đôi vượt số đặt hàng",
  "plan: Carton plan": "Kế hoạch đóng thùng",
  "plan_hint: As many pairs as possible go in assorted cartons.": "Xếp nhiều đôi nhất có thể vào thùng phối size.",
  "shelf: {cartons, plural, one {# carton} other {# cartons}}, {over, plural, one {# pair} other {# pairs}} left over": "{cartons, number} thùng, lẻ {over, number} đôi",
  "shelf: {ready, number} of {planned, number} ready": "đã đủ {ready, number}/{planned, number} thùng",
  "single_size: Single size": "Một size",
  "single_size: Pairs in a single-size carton": "Số đôi mỗi thùng một size",
  "unsure: The search for this plan stopped early. It keeps every rule, but a few more pairs might fit in assorted cartons.": "Việc tìm kế hoạch đã dừng sớm. Kế hoạch vẫn đúng mọi quy tắc, nhưng có thể còn xếp thêm được ít đôi vào thùng phối size.",
  "unsure: The search for these cartons stopped early. They keep every rule, but a few more might be possible.": "Việc tìm cách đóng thùng đã dừng sớm. Các thùng vẫn đúng mọi quy tắc, nhưng có thể còn đóng thêm được vài thùng.",
  "breakdown: Where each pair goes": "Phân bổ từng đôi",
  "breakdown_hint: In every size, the lines under a color add up to what was ordered.": "Ở mỗi size, các dòng dưới một màu cộng lại đúng bằng số đặt hàng.",
  "rounded_hint: In every size, the other lines under a color add up to what was ordered and what rounding adds.": "Ở mỗi size, các dòng còn lại dưới một màu cộng lại đúng bằng số đặt hàng cộng số thêm do làm tròn.",
  "cartons: Cartons": "Số thùng",
  "cartons: {cartons, plural, one {# carton} other {# cartons}}": "{cartons, number} thùng",
  "pairs: Pairs": "Số đôi",
  "pairs: {pairs, plural, one {# pair} other {# pairs}}": "{pairs, number} đôi",
  "can_ship: Cartons that can ship now": "Thùng xuất được ngay",
  "held_up: Cartons held up": "Thùng đang chờ",
  "of_planned: of {cartons, number} planned": "trên {cartons, number} thùng kế hoạch",
  "pairs_short: Pairs short": "Số đôi còn thiếu",
  "to_fill: to fill every planned carton": "để đủ mọi thùng trong kế hoạch",
  "leftover: Leftover pairs": "Số đôi còn tồn",
  "leftover: Leftover": "Còn tồn",
  "of_finished: of {pairs, number} finished": "trên {pairs, number} đôi thành phẩm",
  "finished_pairs: Finished pairs": "Số đôi thành phẩm",
  "finished: Finished": "Thành phẩm",
  "short: {pairs, number} short": "thiếu {pairs, number}",
  "short: {pairs, plural, one {# pair} other {# pairs}} short": "thiếu {pairs, number} đôi",
  "of_ordered: of {pairs, number}": "/ {pairs, number}",
  "wall: What can ship": "Khả năng xuất hàng",
  "ready: Ready": "Đã đủ",
  "extra: Extra, within the overage": "Giao thêm, trong dung sai",
  "next: Freed by the next run": "Đủ sau đợt tới",
  "held: Still held after it": "Vẫn chờ sau đợt tới",
  "held: Held up": "Đang chờ",
  "copied: Copied.": "Đã sao chép.",
  "refused: This browser wouldn't copy it.": "Trình duyệt này không cho sao chép.",
  "held_title: Cartons that can't be filled yet": "Các thùng chưa đóng đủ",
  "carton: Carton": "Loại thùng",
  "single: Size {size} only": "Riêng size {size}",
  "waiting_for: Waiting for size": "Đang chờ size",
  "planned: Planned": "Kế hoạch",
  "balance: Where each finished pair goes": "Phân bổ từng đôi thành phẩm",
  "balance_hint: In every size, the packed and leftover pairs add up to what's finished.": "Ở mỗi size, số đã đóng thùng và số còn tồn cộng lại đúng bằng số thành phẩm.",
  "packed: Packed": "Đã đóng thùng",
  "scarce: Sizes that hold up the most": "Các size làm kẹt nhiều thùng nhất",
  "scarce_hint: The cartons that would wait for each size, even if all the others were complete. One carton may wait for several.": "Số thùng phải chờ từng size, kể cả khi mọi size khác đã đủ. Một thùng có thể chờ nhiều size.",
  "color_size: {color}, size {size}": "{color}, size {size}",
  "show_all: Show all {sizes, number} sizes": "Xem cả {sizes, number} size",
  "make_first: Make these first": "Ưu tiên sản xuất",
  "capacity: Pairs that the next run can make": "Số đôi làm được trong đợt tới",
  "bad_capacity: A run makes from 0 to 999,999 pairs.": "Mỗi đợt làm từ 0 đến 999.999 đôi.",
  "capacity_slider: Size of the next run": "Sản lượng đợt tới",
  "frees: Making {pairs, plural, one {# pair} other {# pairs}} frees {freed, number} of {held, plural, one {# held carton} other {# held cartons}}.": "Làm {pairs, number} đôi sẽ đóng đủ {freed, number} trong {held, number} thùng đang chờ.",
  "too_few: That's too few pairs to complete any carton.": "Số đôi này chưa đủ để hoàn tất thùng nào.",
  "complete: Every planned carton can be filled, so none is waiting for more pairs.": "Mọi thùng trong kế hoạch đều đã đủ hàng, không còn thùng nào phải chờ.",
  "number: Order number": "Số đơn hàng",
  "buyer: Buyer": "Khách hàng",
  "style: Style": "Mã hàng",
  "bad_single_size: A carton holds from 1 to 999 pairs.": "Mỗi thùng chứa từ 1 đến 999 đôi.",
  "overage: Allowed overage, %": "Dung sai giao thừa, %",
  "bad_overage: The overage is from 0 to 100, with at most one decimal.": "Dung sai từ 0 đến 100, tối đa một chữ số thập phân.",
  "first_carton: First carton number": "Số thứ tự thùng đầu",
  "bad_first_carton: The first carton number is from 1 to 999,999.": "Số thứ tự thùng đầu phải từ 1 đến 999.999.",
  "rounds_up: Round up to full cartons": "Làm tròn lên cho đủ thùng",
  "rounding_hint: A size whose remainder is at least half of a single-size carton gets one more carton, if the allowed overage has room for it.": "Size nào có số đôi lẻ từ nửa thùng một size trở lên sẽ được thêm một thùng, nếu vẫn nằm trong dung sai giao thừa.",
  "orders: Orders": "Đơn hàng",
  "untitled: Untitled order": "Đơn hàng chưa đặt tên",
  "new_order: New order": "Đơn hàng mới",
  "example: Add the example order": "Thêm đơn hàng mẫu",
  "delete: Delete this order": "Xóa đơn hàng này",
  "deleted: {title} was deleted. Undo brings it back.": "Đã xóa {title}. Bấm Hoàn tác để lấy lại.",
  "undo: Undo": "Hoàn tác",
  "redo: Redo": "Làm lại",
  "first_carton: The first carton number can't be changed, since cartons have already shipped.": "Không thể đổi số thứ tự thùng đầu, vì đã có thùng xuất đi.",
  "color_removed: {color} can't be removed, since {pairs, plural, one {# pair of it has} other {# pairs of it have}} shipped.": "Không thể xóa màu {color}, vì màu này đã xuất {pairs, number} đôi.",
  "size_removed: Size {size} can't be removed, since {pairs, plural, one {# pair of it has} other {# pairs of it have}} shipped ({colors}).": "Không thể xóa size {size}, vì size này đã xuất {pairs, number} đôi ({colors}).",
  "too_few_finished: {color}, size {size} has {pairs, plural, one {# pair} other {# pairs}} shipped, so it can't have fewer finished. Finished pairs include the shipped ones.": "{color}, size {size} đã xuất {pairs, number} đôi, nên số thành phẩm không thể ít hơn. Số đôi thành phẩm tính cả số đã xuất.",
  "beyond_overage: {color}, size {size} has {pairs, plural, one {# pair} other {# pairs}} shipped, which would be beyond the ordered pairs and their overage.": "{color}, size {size} đã xuất {pairs, number} đôi, nên sẽ vượt quá số đặt hàng cộng dung sai.",
  "former_mixes: Shipped in an earlier assortment": "Đã xuất theo tỷ lệ cũ",
  "former: {name}, as shipped": "{name}, như lúc xuất",
  "counted: Extra pairs that count toward the order": "Đôi giao thêm được tính vào đơn hàng",
  "beyond: Shipped beyond the order": "Đã xuất vượt số đặt hàng",
  "shipped_cartons: Cartons shipped": "Thùng đã xuất",
  "shipped: Shipped": "Đã xuất",
  "shelf_done: {shipped, number} shipped": "đã xuất {shipped, number} thùng",
  "shelf_shipped: {shipped, number} shipped, {ready, number} of {planned, number} more ready": "đã xuất {shipped, number}, đã đủ {ready, number}/{planned, number} thùng còn lại",
  "shipped_hint: In every size, the shipped, packed and leftover pairs add up to what's finished.": "Ở mỗi size, số đã xuất, số đã đóng thùng và số còn tồn cộng lại đúng bằng số thành phẩm.",
  "title: Record shipment {number}": "Ghi nhận đợt xuất {number}",
  "hint: Lower any line that won't all go in this shipment.": "Hãy giảm số thùng ở những dòng không xuất hết trong đợt này.",
  "date: Date": "Ngày",
  "reference: Reference, if any": "Số tham chiếu, nếu có",
  "container: Container number": "Số container",
  "lines: Cartons to ship": "Các thùng sẽ xuất",
  "extra: {name}, extra": "{name}, giao thêm",
  "to_ship: To ship": "Sẽ xuất",
  "count_of: Cartons to ship: {line}": "Số thùng sẽ xuất: {line}",
  "total: This shipment has {cartons, plural, one {# carton} other {# cartons}} and {pairs, plural, one {# pair} other {# pairs}}.": "Đợt này có {cartons, number} thùng và {pairs, number} đôi.",
  "bad_count: {line} can have from 0 to {ready, plural, one {# carton} other {# cartons}}.": "{line} chỉ xuất được từ 0 đến {ready, number} thùng.",
  "no_cartons: A shipment needs at least one carton.": "Mỗi đợt xuất phải có ít nhất một thùng.",
  "no_date: A shipment needs a date.": "Mỗi đợt xuất phải có ngày.",
  "record: Record the shipment": "Lưu đợt xuất",
  "changed: Another tab has changed this order, so nothing was recorded. Check it, and try again.": "Một thẻ khác đã thay đổi đơn hàng này, nên chưa ghi nhận gì cả. Hãy kiểm tra rồi thử lại.",
  "title: Shipments": "Các đợt xuất hàng",
  "none_yet: Nothing has shipped yet. Record each shipment as it leaves, and the list carries on from it.": "Chưa xuất đợt nào. Hãy ghi nhận từng đợt khi hàng đi, và phiếu đóng gói sẽ tiếp nối từ đó.",
  "record: Record a shipment": "Ghi nhận đợt xuất",
  "numbered: Shipment {number}": "Đợt {number}",
  "open: Open": "Mở",
  "open_one: Open shipment {number}": "Mở đợt xuất {number}",
  "take_back: Take back": "Thu hồi",
  "take_back_one: Take back shipment {number}": "Thu hồi đợt xuất {number}",
  "confirm: Take back shipment {number}?": "Thu hồi đợt xuất {number}?",
  "none_left: No more cartons can ship now.": "Hiện không còn thùng nào xuất được.",
  "holding: Cartons {first} to {last} · {pairs, plural, one {# pair} other {# pairs}}": "Thùng {first} đến {last} · {pairs, number} đôi",
  "frees: Its record is removed, which frees the carton numbers {first} to {last} and {pairs, plural, one {# pair} other {# pairs}}.": "Đợt này sẽ bị xóa. Các số thùng từ {first} đến {last} và {pairs, number} đôi sẽ dùng lại được.",
  "document: Size Run: shoe carton packing": "Size Run: đóng thùng giày theo size",
  "text: Your changes couldn't be saved on this device.": "Không lưu được thay đổi của bạn trên thiết bị này.",
  "text: A change wasn't kept, because its item has been closed, replaced or removed.": "Một thay đổi chưa được lưu, vì mục đó đã bị đóng, thay thế hoặc xóa.",
  "text: Dismiss": "Đóng",
  "text: This isn't valid.": "Giá trị này không hợp lệ.",
  "text: This page has changed, and your text may not have been saved. You had typed: “{text}”": "Trang đã thay đổi, và nội dung bạn gõ có thể chưa được lưu. Bạn đã gõ: “{text}”",
  "text: Something went wrong.": "Đã xảy ra lỗi.",
  "text: Notifications": "Thông báo",
  "text: This page did not load fully.": "Trang chưa tải xong.",
  "text: This browser is too old for this page, so parts of it may not work.": "Trình duyệt này quá cũ, nên một số phần của trang có thể không hoạt động.",
  "text: Reload": "Tải lại",
  "text: (what you haven't saved will be lost)": "(những gì chưa lưu sẽ bị mất)"
}
