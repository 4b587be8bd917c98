// The holds as a spreadsheet, for whoever will rack and cable them.
import csv
import ./floor { rack_name }
import ./machine { Machine }
import ./wording

pub fn work_order(holds: [Machine]) -> Text {
  var sheet = csv.Writer.for_people(',')
  sheet.write_row([
    "Name", "Rack", "Lowest slot", "Height (U)", "Depth (mm)", "Weight (kg)", "Draw (W)", "Cables",
    "Keep apart from", "Order",
  ])
  for hold in holds.sorted_by(it => (it.rack, it.slot)) {
    server = hold.server
    sheet.write_cell(server.name)
    sheet.write_cell(rack_name(hold.rack))
    figures: List<Int> = [hold.slot, server.height, server.depth, server.weight, server.draw]
    for figure in figures { sheet.write_cell("{figure}") }
    sheet.write_cell(wording.cable_runs(hold).join("; "))
    sheet.write_cell(server.apart_from.join("; "))
    sheet.write_cell(if hold.order is some(number) { "{number}" } else { "" })
    sheet.end_row()
  }

  sheet.take_text()
}
