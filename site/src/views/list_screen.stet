// The third step: the numbered packing list, to print or to take to a spreadsheet.
import browser
import icons { Icon }
import messages
import extra/data_table/clipboard_text
import ../rules/document { Document, Grid, Value, document, shipment_document }
import ../rules/packing_list { Scope }
import ../state/desk
import ./sharing
import ./sheet { Cell, Heading, Role, Row, Sheet }
import ./shipments { Shipments }

table Say      | text: Literal? {
  scope        | `Cartons to list`
  ready_now    | `Ready to ship now`
  whole_order  | `Whole order, as planned`
  copy_list    | `Copy for Excel`
  download     | `Download CSV`
  print        | `Print`
  none_ready   | `No carton can ship yet. Enter the finished pairs under Production.`
  none_left    | `No more cartons can ship now.`
  none_planned | `This order doesn't fill any carton yet.`
}

Say is translated

var scope = Scope.ready_now

pub view ListScreen() {
  var opened: Size? = none

  // The shipment that was opened may since have been taken back.
  live shown: Size? = if @opened is some(at) and at < desk.order.shipments.size { at } else { none }
  live list = desk.outcome.list(@scope)
  live paper = match @shown {
    some(at) => shipment_document(desk.order.shipments, at)
    none => document(desk.order, @list, @scope)
  }

  live is_empty = @shown is none and @list.lines.is_empty()

  fn choose(chosen: Scope) {
    @scope = chosen
    @opened = none
  }

  fn download() {
    name: List<Text> = match @shown {
      some(at) => [@paper.title, desk.order.shipments[at].heading.number, "shipment {at + 1}"]
      none => [@paper.title, desk.order.heading.number]
    }

    Files.download(File([@paper.csv()], "{name.filter(part => not part.is_blank()).join(" ")}.csv"))
  }

  <Shipments opened={edit @opened}/>
  <div class="row tools">
    <div class="segmented" role="group" aria-label={say(:scope)}>
      <button aria-pressed={@shown is none and @scope is :ready_now} on.click={choose(:ready_now)}>
        {say(:ready_now)}
      </button>
      <button
        aria-pressed={@shown is none and @scope is :whole_order}
        on.click={choose(:whole_order)}
      >
        {say(:whole_order)}
      </button>
    </div>
    <button
      class="ghost end"
      disabled={@is_empty}
      on.click={sharing.copy_text(clipboard_text.write(@paper.cells()))}
    >
      <Icon name={icons.clipboard_copy}/>{say(:copy_list)}
    </button>
    <button class="ghost" disabled={@is_empty} on.click={download()}>
      <Icon name={icons.download}/>{say(:download)}
    </button>
    <button class="primary" disabled={@is_empty} on.click={Window.print()}>
      <Icon name={icons.printer}/>{say(:print)}
    </button>
  </div>
  if @is_empty {
    <p class="panel empty">{say(why_empty(@scope, not desk.order.shipments.is_empty()))}</p>
  } else {
    <Paper paper={@paper}/>
  }
}

table why_empty(chosen: Scope, has_shipped: Bool) -> Say {
  :ready_now   | false => :none_ready
  :ready_now   | true  => :none_left
  :whole_order | _     => :none_planned
}

view Paper(paper: Document) {
  last = paper.cartons.rows.size - 1

  <article class="panel paper" lang="en" style.--columns={paper.cartons.headings.size}>
    <h2>{paper.title}</h2>
    <dl class="facts">
      for (name, fact) in paper.facts key name { <div><dt>{name}</dt><dd>{fact}</dd></div> }
    </dl>
    <Sheet
      label="Cartons"
      headings={headings(paper.cartons)}
      rows={rows(paper.cartons, at => if at == last { :total } else { :plain })}
    />
    <small>
      "Each line gives the pairs of each size in one carton, and the total is of all the cartons."
    </small>
    <h3>"Summary"</h3>
    <Sheet
      label="Summary"
      headings={headings(paper.summary)}
      rows={rows(paper.summary, at => if paper.summary.rows[at][0] != :text("") {
        :opens
      } else {
        :plain
      })}
    />
  </article>
}

fn headings(grid: Grid) -> List<Heading> {
  List.filled_by(grid.headings.size, at => Heading {
    text: grid.headings[at],
    is_number: at >= grid.text_columns,
  })
}

fn rows(grid: Grid, role_at: fn(Size) -> Role) -> List<Row> {
  List.filled_by(grid.rows.size, at => Row { cells: grid.rows[at].map(cell), role: role_at(at) })
}

fn cell(value: Value) -> Cell {
  match value {
    :text(text) => Cell { text }
    :count(0) | :difference(0) => sheet.number(0)
    :count(number) => Cell { text: number.with_commas() }
    :difference(by) if by > 0 => Cell { text: "+{by.with_commas()}", tone: :success }
    :difference(by) => Cell { text: "−{(-by).with_commas()}", tone: :danger }
  }
}
