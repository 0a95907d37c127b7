// The tables under the drawings. A row selects its container.
import csv
import fields
import icons { Icon }
import extra/data_table { Column, DataTable, column }
import widgets/tabs
import ./desk
import ./reports
import ./tags_view { PortTag }
import ./wording { cover_advice, floor_example, totals_line }

pub table Report | title: Str {
  discharges     | "Coming off"
  extra_moves    | "Extra moves"
  problems       | "Problems"
}

var shown = Report.discharges

pub fn open_report(report: Report) {
  @shown = report
  Window.scroll_to("reports")
}

pub view Reports() {
  <section class="panel reports" id="reports" aria-label="Lists">
    <tabs.Tabs
      id="report"
      aria-label="Lists"
      items={Report.all}
      selected={@shown}
      on.select={@shown = value}
    >
      view label(report) { {report.title} }
    </tabs.Tabs>
    // A search or a filter that was left from another list would hide rows of this one.
    <tabs.Panel id="report" key={(desk.list, desk.call.index)}>
      match @shown {
        :discharges => <Discharges/>
        :extra_moves => <ExtraMoves/>
        :problems => <Problems/>
      }
    </tabs.Panel>
  </section>
}

view Discharges() {
  live columns = [
    column("container", "Container"),
    column("slot", "Slot", cell_class: "card-top"),
    column("feet", "Feet", cell_class: "wide-only"),
    column("above", "Lift first"),
    column("reloads", "Need reloading"),
  ]
  live rows = reports.discharges(desk.plan, desk.call)
  live table = data_table.table(@rows, row => "{row.id}", @columns, default_sort: "-reloads,-above")
  live totals = reports.totals(desk.plan, desk.call, @table.matching_rows())

  <p class="muted">
    "A box that blocks several of these shows against each, but is only one extra move."
  </p>

  // It's above the search, where a phone's keyboard can't cover it.
  <p class="totals" role="status">{totals_line(@totals)}</p>
  <DataTable table={@table} label="Coming off" empty="Nothing comes off at {desk.call.place.name}.">
    view cell(row, field) {
      match field {
        "container" => <RowLink id={row.id}/>
        "reloads" if row.reloads > 0 => <span>
          <span class="badge warning">"Buried"</span> " {row.reloads}"
        </span>
        else => "{@table.cell_text(row, field)}"
      }
    }
    view buttons() {
      <Download table={@table} name="coming off at {desk.call.place.name}"/>
    }
  </DataTable>
}

view ExtraMoves() {
  live columns = [
    column("container", "Container"),
    column("slot", "Slot", cell_class: "card-top"),
    column("feet", "Feet", cell_class: "wide-only"),
    column("destination", "Destination"),
    column("blocks", "Boxes it blocks"),
  ]
  live rows = reports.extra_moves(desk.plan, desk.call)
  live table = data_table.table(@rows, row => "{row.id}", @columns)

  if not desk.is_hold_covered {
    <p class="muted caution">
      "Where the list gives no hatch cover, only the boxes straight above are counted, though a cover may span more rows. {cover_advice}"
    </p>
  }
  <DataTable
    table={@table}
    label="Extra moves"
    empty="Nothing needs reloading at {desk.call.place.name}."
  >
    view cell(row, field) {
      match field {
        "container" => <RowLink id={row.id}/>
        "destination" => <PortTag id={row.id}/>
        else => "{@table.cell_text(row, field)}"
      }
    }
    view buttons() {
      <Download table={@table} name="extra moves at {desk.call.place.name}"/>
    }
  </DataTable>
}

view Problems() {
  live columns = [
    column("container", "Container"),
    column("slot", "Slot", cell_class: "card-top"),
    column("kind", "Problem", filter: true),
    column("detail", "Why", sortable: false, cell_class: "wrap"),
  ]
  live rows = reports.problems(desk.plan)
  live table =
    data_table.table(@rows, row => "{row.id} {row.kind}", @columns, default_sort: "kind,slot")

  if not desk.plan.manifest.floors.has_hold_floor() {
    <p class="muted caution">
      "The hold's floor is taken to be tier 02 throughout, so a box on a step in the hull shows as unsupported. To give a step, add a line such as “{floor_example}”."
    </p>
  }
  <DataTable table={@table} label="Problems" empty="No container has a problem.">
    view cell(row, field) {
      match field {
        "container" => <RowLink id={row.id}/>
        "kind" => <span class="badge danger">{row.kind}</span>
        else => "{@table.cell_text(row, field)}"
      }
    }
    view buttons() { <Download table={@table} name="problems"/> }
  </DataTable>
}

view RowLink(id: Size) {
  fn select() {
    desk.select_container(id)
    Window.scroll_into_view("inspector")
  }

  <button class="link row-link digits" aria-current={desk.selected.id == id} on.click={select()}>
    {desk.plan.stow.containers[id].number}
  </button>
}

// Saves the rows that match the table's search, from every page.
view Download<T: fields.Fields + Owned + Copy>(table: data_table.table<T>, name: Str) {
  fn download() {
    columns = table.visible_columns
    var sheet = csv.Writer.for_people(',', columns.map(_ => csv.ColumnFormat.words))
    sheet.write_row(columns.map(heading => heading.label))
    for row in table.matching_rows() { sheet.write_row(table.cell_texts(row, columns)) }
    Files.download(Files.from_bytes("{name}.csv", "text/csv", "\u{feff}{sheet.take_text()}"))
  }

  <button on.click={download()}><Icon name={icons.download}/>"Download"</button>
}
