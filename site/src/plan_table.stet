// Each server of a plan, in the order in which they were placed.
import fields
import extra/data_table
import ./machine { Machine }
import ./order { max_count }
import ./plan { Plan }
import ./wording

data Row { turn: Int, name: Text, position: Text, cables: List<Text>, marks: Text }

Row is fields.Fields

fn Row.new(turn: Int, machine: Machine) -> Row {
  Row {
    turn,
    name: machine.server.name,
    position: wording.position_of(machine),
    cables: wording.cable_runs(machine),
    marks: machine.server.marks_on_others().join(", "),
  }
}

pub view PlanTable(plan: Plan) {
  var query = data_table.Query { page_size: max_count }
  live rows = List.filled_by(plan.placed.size, at => Row(at + 1, plan.placed[at]))
  live columns = [
    data_table.column("turn", "Turn"),
    data_table.column("name", "Server"),
    data_table.column("position", "Position"),
    data_table.column("cables", "Cables", has_data: false),
    data_table.column(
      "marks",
      "Apart from",
      sortable: false,
      hidden: @rows.all(it => it.marks.is_empty()),
    ),
  ]
  live table = data_table.table(
    @rows,
    row => row.name,
    @columns,
    @query,
    default_sort: "turn",
    on.query: @query = value,
  )

  <data_table.Table table={@table} label="The order's servers" class="in-pane">
    view cell(row, field) { <Cell row={row} field={field}/> }
  </data_table.Table>
}

view Cell(row: Row, field: Str) {
  match field {
    "turn" => "{row.turn}"
    "name" => <strong class="server">{row.name}</strong>
    "position" => <span class="place">{row.position}</span>
    "cables" => {
      for line in row.cables { <div class="cable-run">{line}</div> }
      if row.cables.is_empty() { "None needed" }
    }
    else => <span class="marks">{row.marks}</span>
  }
}
