// The reports' tables. Each has one page, which is large enough for all of its rows.
import fields
import locale
import extra/data_table { Query, column }
import ../rules/figures { Share }
import ../rules/mileage { Totals }
import ../rules/states { State }
import ../store
import ../wording

pub data StateRow { state: Text, totals: Totals }
pub StateRow is fields.Fields

pub view StateTable(states: Map<State, Totals>) {
  var query = Query { page_size: State.all.size }
  live rows = states.map((state, totals) => StateRow { state: state.label, totals })
  live columns = [
    column("state", "State"),
    column("totals.distance", store.measure.label),
    column("totals.gallons", "Gallons"),
    column("totals.cost", "Paid"),
  ]
  live table = data_table.table(@rows, row => row.state, @columns, @query, on.query: @query = value)
  live total = mileage.grand_total(states)

  <data_table.Table
    table={@table}
    label="{store.measure.label} and fuel by state"
    class="by-state"
    cards={false}
    empty="There are no {store.measure.noun} yet."
  >
    view body() {
      for index, position in @table.positions key position {
        row = @table.row_at(position) else continue
        <data_table.TableRow table={@table} index={index} row={row} cell={StateCell}/>
      }
      <tr class="total">
        <th scope="row">"Total"</th>
        for figure in @columns[1..] key figure.field {
          <td><Figure totals={@total} field={figure.field}/></td>
        }
      </tr>
    }
  </data_table.Table>
  if @total.unpriced > 0 {
    <small class="muted">
      "“Paid” leaves out {@total.unpriced.with_noun("receipt", "receipts")} with no amount."
    </small>
  }
}

view StateCell(row: StateRow, field: Text) {
  if field == "state" { {row.state} } else { <Figure totals={row.totals} field={field}/> }
}

view Figure(totals: Totals, field: Str) {
  match field {
    "totals.gallons" => "{wording.gallons(totals.gallons)}"
    "totals.cost" => "{locale.money(totals.cost, "USD")}"
    else => {
      {totals.distance.with_commas()}
      if totals.unconfirmed > 0 {
        <small class="danger">" ({totals.unconfirmed.with_commas()} unconfirmed)"</small>
      }
    }
  }
}

pub data TripRow { trip: Text, driver: Text, distance: Text }
pub TripRow is fields.Fields

pub view TripTable(shares: List<Share>) {
  live rows = shares.map(share => TripRow {
    trip: wording.trip_number(share.trip_id),
    driver: share.driver,
    distance: share.distance.with_commas(),
  })

  live columns = [
    column("trip", "Trip", sortable: false),
    column("driver", "Driver", sortable: false, cell_class: "wrap"),
    column("distance", store.measure.label, sortable: false, numeric: true),
  ]
  live query = Query { page_size: max(1, @rows.size) }
  live table = data_table.table(@rows, row => row.trip, @columns, @query)

  <data_table.Table
    table={@table}
    label="Trips counted"
    class="by-trip"
    cards={false}
    empty="No trip counts yet."
  />
}

pub data PaperRow { id: Int, odometer: Text, date: Text, kind: Text, details: Text }
pub PaperRow is fields.Fields

pub view PaperTable() {
  live rows = store.route.entries.map(entry => PaperRow {
    id: entry.id,
    odometer: entry.odometer.with_commas(),
    date: entry.day.map(day => locale.date(day)) else "",
    kind: entry.kind().label,
    details: ([wording.title(entry)] + wording.particulars(entry)).join(" · "),
  })

  live reading = if store.measure == :miles { "Reading" } else { "Reading (miles)" }
  live columns = [
    column("odometer", @reading, sortable: false),
    column("date", "Date", sortable: false, cell_class: "card-top"),
    column("kind", "Paper", sortable: false, cell_class: "card-top"),
    column("details", "Details", sortable: false, cell_class: "wrap"),
  ]
  live query = Query { page_size: max(1, @rows.size) }
  live table = data_table.table(@rows, row => "{row.id}", @columns, @query)

  <data_table.Table
    table={@table}
    label="Papers in road order"
    class="log"
    empty="There are no papers yet."
  />
}
