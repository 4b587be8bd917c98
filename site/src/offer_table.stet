// Every position that the search found, and not only the finalists.
import fields
import extra/data_table
import ./desk
import ./floor { RackId, rack_name }
import ./holds
import ./rack_dialog { inspect }
import ./ranking { Offer }
import ./wording

data Row {
  rank: Int,
  rack_id: RackId,
  rack: Text,
  slot: Int,
  slots: Text,
  strands: Int,
  gap: Int,
  spare_power: Int,
  cables: List<Text>,
}

Row is fields.Fields

fn Row.new(rank: Int, offer: Offer) -> Row {
  machine = offer.machine
  Row {
    rank,
    rack_id: machine.rack,
    rack: rack_name(machine.rack),
    slot: machine.slot,
    slots: wording.slots_of(machine),
    strands: offer.strands,
    gap: offer.gap_size,
    spare_power: holds.hall.spare_power(machine.rack) - machine.server.draw,
    cables: wording.cable_runs(machine),
  }
}

pub view OfferTable() {
  var query = data_table.Query { page_size: 10 }
  live rows = List.filled_by(desk.offers.size, at => Row(at + 1, desk.offers[at]))
  live columns = [
    data_table.column("rank", "Rank"),
    data_table.column("rack", "Rack", filter: true),
    data_table.column("slot", "Slots"),
    data_table.column("strands", "Stranding"),
    data_table.column("gap", "Gap"),
    data_table.column("spare_power", "Power left"),
    data_table.column("cables", "Cables", has_data: false),
    data_table.actions_column("Inspect", width: 96),
  ]
  live table = data_table.table(
    @rows,
    row => "{row.rack} {row.slots}",
    @columns,
    @query,
    default_sort: "rank",
    on.query: @query = value,
  )

  <section class="offer-table panel" aria-labelledby="table-title">
    <header>
      <h2 id="table-title">"Every position"</h2>
      <data_table.Filter table={@table} field="rack"/>
    </header>
    <data_table.Table table={@table} label="Every position" class="in-pane">
      view cell(row, field) { <Cell row={row} field={field}/> }
    </data_table.Table>
    <data_table.Footer table={@table}/>
  </section>
}

view Cell(row: Row, field: Str) {
  match field {
    "rank" => "{row.rank}"
    "rack" => <strong>{row.rack}</strong>
    "slot" => "{row.slots}"
    "strands" => "{wording.stranding(row.strands)}"
    "gap" => "{row.gap}U"
    "spare_power" => "{row.spare_power.with_commas()} W"
    "cables" => for line in row.cables { <div>{line}</div> }
    else => <button
      class="small ghost"
      aria-label="Inspect {row.rack} {row.slots}"
      on.click={inspect(row.rack_id, slot: row.slot)}
    >
      "Inspect"
    </button>
  }
}
