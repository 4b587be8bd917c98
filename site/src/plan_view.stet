// The plan for an order: what it comes to, where each server goes, and the racks that get them.
import ./desk
import ./elevation { Elevation }
import ./floor { RackId, rack_name }
import ./gauges { Gauges }
import ./order { dependents }
import ./plan { Plan }
import ./plan_table { PlanTable }
import ./rack_dialog { inspect }
import ./wording

pub view PlanView(plan: Plan) {
  if plan.placed.is_empty() { return }

  <section class="plan panel" aria-label="The plan">
    <header>
      <Totals plan={plan}/>
      // The next order's plan takes this one's place, so a double click's second click is ignored.
      <button
        class="primary"
        disabled={plan.unplaced is not none}
        on.click={if event.click_count <= 1 { desk.hold_order(plan) }}
      >
        "Hold order"
      </button>
    </header>
    <PlanTable plan={plan}/>
  </section>
  <ul class="rack-cards" aria-label="Racks that get the order's servers">
    for rack in plan.racks() { <PlannedRack rack={rack}/> }
  </ul>
}

view Totals(plan: Plan) {
  rack = plan.busiest_rack()
  most = dependents(plan.placed, rack)
  verb = if most == 1 { "depends" } else { "depend" }

  <dl class="facts totals">
    <div><dt>"Stranded space"</dt><dd>{wording.stranding(plan.strands)}</dd></div>
    <div>
      <dt>"The worst rack to lose"</dt>
      <dd>"{most} of the {plan.placed.size} {verb} on {rack_name(rack)}"</dd>
    </div>
  </dl>
}

view PlannedRack(rack: RackId) {
  live machines = desk.planned_in(rack)

  <li class="panel rack-card planned-rack">
    <header>
      <hgroup>
        <h3>"Rack {rack_name(rack)}"</h3>
        <p class="gets">{@machines.size.with_noun("new server", "new servers")}</p>
      </hgroup>
    </header>
    <Elevation rack={rack} proposed={@machines}/>
    <div class="side">
      <dl class="facts">
        <Gauges rack={rack} added={@machines}/>
        <div>
          <dt>"New here"</dt>
          for machine in @machines.sorted_by(it => -it.slot) key machine.slot {
            <dd class="newcomer">"{wording.slots_of(machine)} · {machine.server.name}"</dd>
          }
        </div>
      </dl>
      <button class="small" on.click={inspect(rack)}>"Inspect {rack_name(rack)}"</button>
    </div>
  </li>
}
