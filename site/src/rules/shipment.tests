// Each claim is about one call. This records, revises and takes back many times in a row, beside a
// model that only keeps each shipment's spreadsheet cells, and counts the shipped pairs from those.
import json
import ./carry_on { keep_plan }
import ./color_outcome { ColorOutcome }
import ./document { shipment_document }
import ./editing { remove_color, rename_color }
import ./merging { with_sizes }
import ./order { Color, Order, Pairs, Percent }
import ./outcome { work_out }
import ./recording { without_latest }
import ./revising { fits_shipments, revised }
import ./samples { Drawn, number, outcomes_of, record_some, ticked }

type Place = Int where 0 <= it <= 3
type Some = Int where 0 <= it <= 60

type Change =
  | ordered(Place, Place, Some)
  | finished(Place, Place, Some)
  | overage(Percent)
  | mix(Place, Place, Place)
  | single_size(Place)
  | drop_color(Place)
  | drop_size(Place)
  | turn_round
  | renumber
  | rounding

type Step = ship_all | ship_some([u8; 5]) | take_back | rename(Place) | change(Change)

// A color is only ever renamed by adding marks to its name, so the model can leave those off.
fn plain(name: Str) -> Text { name.replace("*", "") }

// `first` and `last` are carton numbers, and `sent` has the pairs by color, size and being extra.
// `counting` has how many earlier papers' extra pairs counted toward each color's order.
data Paper {
  cells: List<List<Text>>,
  first: Int,
  last: Int,
  sent: Map<(Text, Text, Bool), Int>,
  counting: Map<Text, Int>,
}

fn read_paper(take cells: List<List<Text>>, take counting: Map<Text, Int>) -> Paper {
  top = cells.find_where(row => row[0] == "From") else panic("there are no headings")
  total = cells.find_where(row => row[0] == "Total") else panic("there are no totals")
  var sent = Map<(Text, Text, Bool), Int>()
  for row in cells[top + 1..total] {
    for column in 4..row.size - 3 {
      sent.get_or_insert(
        (plain(row[2]), cells[top][column], row[3].ends_with("extra")),
        0,
      ) += number(row[column]) * (number(row[1]) - number(row[0]) + 1)
    }
  }

  Paper {
    first: number(cells[top + 1][0]),
    last: number(cells[total - 1][1]),
    sent,
    cells,
    counting,
  }
}

fn sent_in(papers: [Paper], color: Str, size: Str, is_extra: Bool) -> Int {
  papers.sum(paper => paper.sent.get((plain(color), Text(size), is_extra)) else 0)
}

fn all_sent(papers: [Paper], color: Str, size: Str) -> Int {
  sent_in(papers, color, size, false) + sent_in(papers, color, size, true)
}

// A fresh plan counts the extra pairs of all the papers so far, and they go on counting.
fn papers_counted(order: Order, papers: [Paper], of_color: ColorOutcome, color: Color) -> Int {
  if keep_plan(order, color, of_color.shipped) is none { return papers.size }
  papers[papers.size - 1].counting[plain(color.name)]
}

fn is_allowed(order: Order, papers: [Paper]) -> Bool {
  if papers.first() is some(paper) and paper.first != order.terms.first_carton { return false }
  papers.all(paper => paper.sent.all(((name, size, _), pairs) => {
    if pairs == 0 { return true }
    color = order.colors.first_where(it => plain(it.name) == name) else return false
    at = order.sizes.find(size) else return false
    sent = all_sent(papers, name, size)
    sent <= color.finished[at]
      and sent * 1000 <= color.ordered[at] * (1000 + order.terms.overage.units)
  }))
}

fn changed(take order: Order, change: Change) -> Order {
  (colors, sizes) = (order.colors.size, order.sizes.size)
  match change {
    :ordered(color, size, pairs) => order.colors[color % colors].ordered[size % sizes] = pairs
    :finished(color, size, pairs) => order.colors[color % colors].finished[size % sizes] = pairs
    :overage(percent) => order.terms.overage = percent
    :mix(at, size, pairs) if at < order.assortments.size =>
      order.assortments[at].mix[size % sizes] = pairs
    :single_size(pairs) => order.terms.single_size_pairs = pairs + 1
    :drop_color(at) if colors > 1 => remove_color(edit order, at % colors)
    :drop_size(at) if sizes > 1 => {
      order = with_sizes(order, order.sizes.filter(size => size != order.sizes[at % sizes]))
    }
    :turn_round => {
      order = with_sizes(order, order.sizes.reversed())
      order.colors.reverse()
    }
    :renumber => order.terms.first_carton = 7
    :rounding => order = ticked(order, is_on: not order.terms.rounds_up)
    else => {}
  }

  order
}

fn take_step(edit order: Order, edit papers: List<Paper>, step: Step) {
  ready = work_out(order).ready_now.lines.map(line => line.lot.count)
  match step {
    :ship_all => ship(edit order, edit papers, ready)
    :ship_some(picks) => {
      counts = List.filled_by(ready.size, at => Size(picks[at % 5] % (ready[at] + 1)))
      ship(edit order, edit papers, counts)
    }
    :take_back => if papers.pop() is not none { order = without_latest(order) }
    :rename(place) => {
      at = place % order.colors.size
      name = "{order.colors[at].name}*"
      rename_color(edit order, at, name)
    }
    :change(change) => {
      wanted = changed(order, change)
      order = revised(order, wanted) catch _ {
        expect not is_allowed(wanted, papers)
        return
      }

      expect order == wanted and is_allowed(wanted, papers)
    }
  }
}

fn ship(edit order: Order, edit papers: List<Paper>, counts: [Size]) {
  if counts.sum() == 0 { return }
  var counting = Map<Text, Int>()
  for at, of_color in outcomes_of(order) {
    counting[plain(order.colors[at].name)] =
      papers_counted(order, papers, of_color, order.colors[at])
  }

  order = record_some(order, counts)
  papers.push(read_paper(shipment_document(order.shipments, papers.size).cells(), counting))
}

fn expect_rules_hold(order: Order, papers: [Paper]) {
  outcome = work_out(order)
  expect order.shipments.size == papers.size and fits_shipments(order)
  var next: Int = order.terms.first_carton
  for at, paper in papers {
    expect shipment_document(order.shipments, at).cells() == paper.cells and paper.first == next
    in_whole = outcome.whole_order.lines.filter(line => line.shipment == at + 1)
    expect in_whole.map(line => (line.first, line.lot.total()))
      == order.shipments[at].lines.map(line => (line.first, line.lot.total()))
    next = paper.last + 1
  }

  expect outcome.ready_now.first == next
  for at, color in order.colors {
    of_color = outcome.colors[at]
    counted = papers[..papers_counted(order, papers, of_color, color)]
    for size, name in order.sizes {
      (planned, extra) =
        (sent_in(papers, color.name, name, false), sent_in(papers, color.name, name, true))
      ready = of_color.lots().sum(lot => lot.pairs_of(size))
      overage = color.ordered[size] * order.terms.overage.units / 1000
      expect planned + extra + ready + of_color.leftover[size] == color.finished[size]
      expect planned + extra + ready <= color.ordered[size] + overage

      // The plan has all that's still owed, and no more.
      in_plan = of_color.plan.packing.lots.sum(lot => lot.pairs_of(size)) + of_color.remainder[size]
      owed = color.ordered[size] + of_color.added(size) - planned
      expect in_plan == max(0, owed - sent_in(counted, color.name, name, true))

      // Rounding adds to one carton in all, and to a shipped one only if it shipped while ticked.
      earlier = of_color.carried.added_earlier[size]
      expect 2 * of_color.added(size) <= order.terms.single_size_pairs and earlier <= planned
      expect earlier == 0 or of_color.plan.added[size] == 0
      expect earlier == 0 or order.shipments.any(record => record.terms.rounds_up)
    }
  }
}

// Ticking the box adds a carton to each size that has half of one in its remainder, less the extra
// pairs that don't count yet, and room for it beside all that has shipped. It changes nothing else
// in the plan.
fn expect_box_only_rounds(order: Order, papers: [Paper]) {
  unticked = ticked(order, is_on: false)
  (per_carton, plain) = (order.terms.single_size_pairs, outcomes_of(unticked))
  for at, rounded in outcomes_of(ticked(unticked)) {
    color = order.colors[at]
    uncounted = papers[papers_counted(order, papers, rounded, color)..]
    var lots = copy plain[at].plan.packing.lots, left = copy plain[at].remainder
    for size, name in order.sizes {
      in_plan = lots.sum(lot => lot.pairs_of(size))
      total = all_sent(papers, color.name, name) + in_plan + per_carton
      fits = total * 1000 <= color.ordered[size] * (1000 + order.terms.overage.units)
      rounds = 2 * (left[size] - sent_in(uncounted, color.name, name, true)) >= per_carton and fits
      expect plain[at].plan.added[size] == 0
      expect rounded.plan.added[size] == if rounds { per_carton - left[size] } else { 0 }
      if rounds {
        lots[lots.size - left.size + size].count += 1
        left[size] = 0
      }
    }

    expect rounded.plan.packing.lots == lots and rounded.remainder == left
  }
}

fn expect_run_keeps_rules(take order: Order, steps: [Step]) {
  var papers = List<Paper>()
  take_step(edit order, edit papers, :ship_some([1, 2, 3, 5, 8]))
  for step in steps {
    take_step(edit order, edit papers, step)
    expect_rules_hold(order, papers)
    expect_box_only_rounds(order, papers)
  }

  expect json.try_decode<Order>(json.encode(order)) == order
}

test "the rules hold through any run of shipments and changes" (drawn: Drawn, steps: [Step; 10]) {
  set_time_limit(120s)
  expect_run_keeps_rules(drawn.order(), steps)
}

test "they hold too when rounded-up cartons ship" (drawn: Drawn, steps: [Step; 10]) {
  set_time_limit(120s)
  expect_run_keeps_rules(drawn.rounded_and_finished(), steps)
}
