// The plan as lists, under the drawings.
import browser
import icons { Icon }
import extra/data_table { Column, Footer, Table, column }
import widgets/tabs { Panel, Tabs }
import ./camera
import ./chainage
import ./cursors
import ./downloads { flows_as_csv, orders_as_csv }
import ./flow_list { flow_rows }
import ./ledger { Stretch }
import ./order_list { order_rows }
import ./orders { orders_of }
import ./routes { through_gates }
import ./state
import ./station_grid { StationGrid }
import ./survey_file { SurveyFile }
import ./words

table Tab  | title: Str {
  orders   | "Buy and dump"
  flows    | "Hauls"
  stations | "Stations"
}

pub view Tables() {
  var tab = Tab.orders

  <section class="sheet tables" aria-label="Lists">
    <Tabs id="lists" aria-label="Lists" items={Tab.all} selected={@tab} on.select={@tab = value}>
      view label(it) { {it.title} }
    </Tabs>
    <Panel id="lists">
      match @tab {
        :orders => <Orders/>
        :flows => <Flows/>
        :stations => <Stations/>
      }
    </Panel>
  </section>
}

view Orders() {
  live has_gates = not state.current.gates.is_empty()
  live orders = orders_of(
    state.entries, cursors.stretch, state.current.gravel_density, state.layers, state.rivers,
  )
  live rows = if @has_gates {
    order_rows(through_gates(@orders, state.current.gates, state.road, state.rivers))
  } else {
    order_rows(@orders)
  }

  live gate_columns: List<Column> = if @has_gates {
    [
      column("route.gate", "Gate", numeric: true),
      column("route.longest_haul", "Longest haul, m", numeric: true),
    ]
  } else {
    []
  }

  live columns = [
    column("stretch.from", "Where", cell_class: "place"),
    column("what", "What"),
    column("purchase.packed", "Buy, packed m³", numeric: true),
    column("purchase.tonnes", "Buy, tonnes", numeric: true),
    column("dumped", "Dump, m³ in the ground", numeric: true),
  ] + @gate_columns
  live table = data_table.table(@rows, row => "{row.stretch.from} {row.what}", @columns)

  <Caption on.download={download("buy-and-dump.csv", orders_as_csv(@rows, @has_gates))}>
    "Each place between the cursors where fill or a layer is bought, or earth is dumped."
  </Caption>
  <Table
    table={@table}
    label="Places to buy and dump"
    empty="There's nothing to buy or dump between the cursors."
  >
    view cell(row, field) {
      match field {
        "stretch.from" => <Locator stretch={row.stretch}/>
        "what" => <span class.buying={row.purchase is not none}>{row.what}</span>
        "purchase.packed" => "{figure(row.purchase?.packed)}"
        "purchase.tonnes" => "{figure(row.purchase?.tonnes)}"
        "dumped" => "{figure(row.dumped)}"
        "route.gate" => "{row.route.map(it => chainage.label(it.gate)) else "none"}"
        else => "{figure(row.route?.longest_haul)}"
      }
    }
  </Table>
  <Footer table={@table}/>
  if @has_gates and state.rivers.any(river => not river.has_bridge) {
    <p class="footnote">
      "No load crosses a river with no bridge, so each bank has its own rows and needs its own gate."
    </p>
  }
}

view Flows() {
  live rows = flow_rows(state.flows, cursors.stretch)
  live columns = [
    column("flow.source.from", "From cutting", cell_class: "place"),
    column("flow.target.from", "To embankment", cell_class: "place"),
    column("flow.dug", "Dug, m³", numeric: true),
    column("flow.packed", "Packed, m³", numeric: true),
    column("mean_distance", "Mean haul, m", numeric: true),
  ]
  live table = data_table.table(@rows, row => row.flow.name(), @columns)

  <Caption on.download={download("hauls.csv", flows_as_csv(@rows.map(row => row.flow)))}>
    "Each haul that starts or ends between the cursors, given in full."
  </Caption>
  <Table table={@table} label="Hauls between works" empty="Nothing is hauled to or from here.">
    view cell(row, field) {
      match field {
        "flow.source.from" => <span>
          <b>{row.flow.cutting}</b>" "<Locator stretch={row.flow.source}/>
        </span>
        "flow.target.from" => <span>
          <b>{row.flow.embankment}</b>" "<Locator stretch={row.flow.target}/>
        </span>
        "flow.dug" => "{figure(row.flow.dug)}"
        "flow.packed" => "{figure(row.flow.packed)}"
        else => "{figure(row.mean_distance)}"
      }
    }
  </Table>
  <Footer table={@table}/>
}

view Stations() {
  fn download_survey() {
    download("survey.csv", survey_file.write(SurveyFile {
      survey: state.survey,
      rivers: state.rivers,
    }))
  }

  <Caption on.download={download_survey()}>
    "The whole survey. Double-click a cell to correct it, or paste a block from a spreadsheet."
  </Caption>
  <StationGrid/>
}

view Caption(children: view(), on.download) {
  <div class="caption">
    <p>children()</p>
    <button class="small" on.click={on.download()}>
      <Icon name={icons.download}/>"Download CSV"
    </button>
  </div>
}

// Finds a stretch in the drawings. It leaves the cursors alone, since they choose the table's rows.
view Locator(stretch: Stretch) {
  <button
    class="link"
    on.click={
      camera.show(stretch)
      Window.scroll_into_view("plot")
    }
  >
    {words.extent(stretch)}
  </button>
}

fn figure(amount: Int?) -> Text { amount?.with_commas() else "" }

// Excel only reads the file as UTF-8 if it begins with this mark.
fn download(name: Str, text: Str) { Files.download(File(["\u{feff}{text}"], name)) }
