// A close look at one rack: each check with its figures, and every position in it.
import icons { Icon }
import widgets/dialog { Dialog }
import ./check_list { CheckList }
import ./desk
import ./elevation { Elevation }
import ./floor { RackId, rack_name }
import ./gauges { Gauges }
import ./hold_button { HoldButton }
import ./holds
import ./machine { Cable }
import ./ranking { Offer }
import ./wording

var opened: RackId? = none
var chosen_slot: Int? = none

// Without a slot, the rack's best position is shown.
pub fn inspect(rack: RackId, slot: Int? = none) { (@opened, @chosen_slot) = (rack, slot) }

pub view RackDialog() {
  if @opened is some(rack) {
    <Dialog class="rack-dialog" aria-label="Rack {rack_name(rack)}" on.close={@opened = none}>
      <RackDetails rack={rack}/>
    </Dialog>
  }
}

view RackDetails(rack: RackId) {
  live offers = desk.offers.filter(it => it.machine.rack == rack)
  live offer = chosen_among(@offers, @chosen_slot)
  live proposed = if @offer is some(it) { [it.machine] } else { desk.planned_in(rack) }

  <div class="details">
    <header>
      <hgroup>
        <h2>"Rack {rack_name(rack)}"</h2>
        <p class="switch-ports">{describe_switch(rack)}</p>
      </hgroup>
      <button class="ghost icon" aria-label="Close" on.click={@opened = none}>
        <Icon name={icons.x}/>
      </button>
    </header>
    <Elevation rack={rack} proposed={@proposed}/>
    <div class="findings">
      if @offer is some(offer) { <PositionPicker offers={@offers} offer={offer}/> }
      if desk.diagnoses.get(rack) is some(found) {
        <h3>
          if found.first_failure() is not none {
            "Why {found.server.name} can't go here"
          } else {
            "Why {found.server.name} fits"
          }
        </h3>
        <CheckList found={found} checks={found.checks()}/>
      }
      <h3 class="load-title">
        match @proposed {
          [] => "Load now"
          [only] => "Load with {only.server.name}"
          else => "Load with {@proposed.size} new servers"
        }
      </h3>
      <dl class="facts"><Gauges rack={rack} added={@proposed}/></dl>
      <Contents rack={rack}/>
    </div>
  </div>
}

// What the drawing's tooltips say, for those who have no mouse.
view Contents(rack: RackId) {
  <details class="contents">
    <summary>"Machines in this rack"</summary>
    <ul>
      for machine in holds.hall.machines_in(rack).sorted_by(it => -it.slot) key machine.slot {
        <li>"{wording.slots_of(machine)} · {wording.summary_of(machine.server)}"</li>
      }
    </ul>
  </details>
}

// A hold in another tab may take the chosen slot while the dialog is open.
fn chosen_among(offers: [Offer], slot: Int?) -> Offer? {
  offers.first_where(it => it.machine.slot == slot) else try offers.first()
}

view PositionPicker(offers: [Offer], offer: Offer) {
  <div class="picker">
    <select aria-label="Position" value={Int(offer.machine.slot)} on.change={@chosen_slot = value}>
      for it in offers key it.machine.slot {
        <option value="{it.machine.slot}">
          "{wording.slots_of(it.machine)}: {wording.stranding(it.strands)}"
        </option>
      }
    </select>
    <HoldButton
      machine={offer.machine}
      aria-label="Hold here"
      class="primary"
      on.held={@opened = none}
    />
    <small class="muted cabling">{wording.cable_runs(offer.machine).join(" · ")}</small>
  </div>
}

fn describe_switch(rack: RackId) -> Text {
  if not holds.hall.racks[rack].has_switch() { return "It has no switch of its own." }
  copper = holds.hall.free_port_count(Cable { switch: rack, medium: :copper })
  fiber = holds.hall.free_port_count(Cable { switch: rack, medium: :fiber })
  "Its switch has {copper} copper and {fiber} fiber ports free."
}
