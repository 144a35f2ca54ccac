// The table of trips.
import fields
import extra/data_table
import ../rules/network { Network, NodeId }
import ../rules/trip { Trip }
import ../rules/words { node_name }
import ../state/document
import ../state/tour

data TripRow {
  start: NodeId,
  end: NodeId,
  from: Text,
  to: Text,
  meters: Int?,
  guesses: Int?,
  is_signed_only_near_the_end: Bool,
}

TripRow is fields.Fields

fn row_for(network: Network, trip: Trip) -> TripRow {
  has_path = not trip.nodes.is_empty()
  TripRow {
    start: trip.from,
    end: trip.to,
    from: node_name(network, trip.from),
    to: node_name(network, trip.to),
    meters: if has_path { trip.meters.round().to_int() } else { none },
    guesses: if has_path { trip.guesses() } else { none },
    is_signed_only_near_the_end: trip.is_signed_only_near_the_end(),
  }
}

// The filters and the order outlast the table, which gives way to each walk.
var query = data_table.Query {}

pub view TripTable() {
  live rows = document.findings.trips.map(trip => row_for(document.current.network, trip))
  live columns = [
    data_table.column("from", "From", filter: true, width: 102),
    data_table.column("to", "To", filter: true, width: 102),
    data_table.column("meters", "m", width: 52),
    data_table.column("guesses", "Guesses", width: 92),
  ]
  live table = data_table.table(
    @rows,
    row => "{row.start}-{row.end}",
    @columns,
    @query,
    is_paged: false,
    on.query: @query = value,
  )

  <div class="row">
    <data_table.Filter table={@table} field="from"/>
    <data_table.Filter table={@table} field="to"/>
    <small class="muted end">"Pick a trip to walk it."</small>
  </div>
  <data_table.Table
    table={@table}
    label="Trips"
    empty="Mark two places to get a trip."
    cards={false}
  >
    view cell(row, field) {
      match (field, row.guesses) {
        ("from", some(_)) => <button
          class="link row-link"
          aria-label="Walk from {row.from} to {row.to}"
          on.click={tour.start(row.start, row.end)}
        >
          {row.from}
        </button>
        ("guesses", none) => <span class="badge warning">"No path"</span>
        ("guesses", _) if row.is_signed_only_near_the_end => <span class="badge near-end">
          "Signed only near the end"
        </span>
        ("guesses", some(0)) => <span class="badge success">"None"</span>
        ("guesses", some(count)) => <span class="badge danger">"{count}"</span>
        else => "{@table.cell_text(row, field)}"
      }
    }
  </data_table.Table>
}
