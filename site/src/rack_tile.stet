// A rack on the floor plan: a small drawing of its slots, with room for a few words beside it.
import ./desk
import ./elevation { look_of }
import ./floor { RackId, rack_name, slot_count }
import ./holds
import ./rack_dialog { inspect }
import ./space { Room }

pub view RackTile(
  rack: RackId,
  is_dimmed: Bool = false,
  shows_proposal: Bool = true,
  children: view(),
) {
  <button id="rack-{rack}" class="plain tile" class.dimmed={is_dimmed} on.click={inspect(rack)}>
    <strong class="name">{rack_name(rack)}</strong>
    <MiniRack rack={rack} shows_proposal={shows_proposal}/>
    <span class="reading">children()</span>
  </button>
}

view MiniRack(rack: RackId, shows_proposal: Bool) {
  <svg class="mini" viewBox="0 0 10 {slot_count}" preserveAspectRatio="none" aria-hidden="true">
    for machine in holds.hall.machines_in(rack) key machine.slot {
      <Band slot={machine.slot} height={machine.server.height} data-look={look_of(machine)}/>
    }
    for run in Room(holds.hall, rack).runs() key run.gap.slot {
      if run.is_stranded {
        <Band slot={run.gap.slot} height={run.gap.size} class="stranded"/>
      }
    }
    if shows_proposal and desk.offers.first_where(it => it.machine.rack == rack) is some(best) {
      <Band slot={best.machine.slot} height={best.machine.server.height} data-look="proposed"/>
    }
    if shows_proposal {
      for machine in desk.planned_in(rack) key machine.slot {
        <Band slot={machine.slot} height={machine.server.height} data-look="proposed"/>
      }
    }
  </svg>
}

// A sliver is left between bands, so that neighboring machines can be told apart.
view Band(slot: Int, height: Int, ...rect) {
  <rect x="0" y="{slot_count - slot - height + 1}" width="10" height="{F64(height) - 0.25}" .../>
}
