// A rack drawn from the front, with its machines, its free slots and any proposed servers.
import ./desk
import ./holds
import ./floor { RackId, rack_name, slot_count }
import ./machine { Machine }
import ./server { Medium }
import ./space { Room, Run }
import ./wording

pub view Elevation(rack: RackId, proposed: [Machine]) {
  live room = room_after(rack, proposed)

  <div class="elevation" role="group" aria-label="Rack {rack_name(rack)} from the front">
    for slot in 1..=slot_count {
      is_taken = proposed.any(it => it.slot <= slot <= it.top())
      <span
        class="rail"
        class.lit={is_taken}
        aria-hidden="true"
        style.grid-row="{first_row(slot, 1)}"
      >
        "{slot}"
      </span>
    }
    for machine in holds.hall.machines_in(rack) key machine.slot {
      <Unit machine={machine} look={look_of(machine)}/>
    }
    for run in @room.runs() key run.gap.slot { <FreeRun run={run}/> }
    for machine in proposed key machine.slot {
      <Unit machine={machine} look={:proposed}/>
      for medium in Medium.all { <Lead machine={machine} medium={medium}/> }
    }
  </div>
}

fn room_after(rack: RackId, proposed: [Machine]) -> Room {
  var room = Room(holds.hall, rack)
  for machine in proposed { room = room.after(machine) }
  room
}

pub type Look = installed | switch | held | rival | proposed

pub fn look_of(machine: Machine) -> Look {
  if desk.server is some(wanted) and wanted.is_rival_of(machine.server) { return :rival }
  match machine.kind {
    :installed => :installed
    :switch => :switch
    :held => :held
  }
}

// The grid counts rows from the top, and a rack counts slots from the bottom.
fn first_row(slot: Int, height: Int) -> Int { slot_count - slot - height + 2 }

view Unit(machine: Machine, look: Look) {
  server = machine.server

  <div
    class="unit"
    data-look={look}
    style.grid-row="{first_row(machine.slot, server.height)} / span {server.height}"
    data-tip={wording.summary_of(server)}
  >
    <span>{server.name}</span>
  </div>
}

view FreeRun(run: Run) {
  (slot, size) = (run.gap.slot, run.gap.size)

  <div
    class="free"
    class.stranded={run.is_stranded}
    style.grid-row="{first_row(slot, size)} / span {size}"
  >
    <span>
      if run.is_stranded { "{size}U stranded" } else { "{size}U free" }
    </span>
  </div>
}

// A lead turns in to the rack's own switch, or runs out of the top on its way to another.
view Lead(machine: Machine, medium: Medium) {
  cables = machine.cables.filter(cable => cable.medium == medium)

  if not cables.is_empty() {
    <div
      class="lead"
      class.turns-in={cables.any(cable => cable.switch == machine.rack)}
      class.leaves={cables.any(cable => cable.switch != machine.rack)}
      data-medium={medium}
      style.grid-row="1 / span {first_row(machine.slot, 1)}"
    ></div>
  }
}
