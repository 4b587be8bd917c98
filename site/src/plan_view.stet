// The plan for an order: what it comes to, and where each server goes.
import ./floor { rack_name }
import ./order { dependents }
import ./plan { Plan }
import ./plan_table { PlanTable }
import ./wording

pub view PlanView(plan: Plan) {
  if plan.placed.is_empty() { return }

  <section class="plan panel" aria-label="The plan">
    <header><Totals plan={plan}/></header>
    <PlanTable plan={plan}/>
  </section>
}

view Totals(plan: Plan) {
  rack = plan.busiest_rack()
  most = dependents(plan.placed, rack)
  verb = if most == 1 { "depends" } else { "depend" }

  <dl class="facts totals">
    <div><dt>"Stranded space"</dt><dd>{wording.stranding(plan.strands)}</dd></div>
    <div>
      <dt>"The worst rack to lose"</dt>
      <dd>"{most} of the {plan.placed.size} {verb} on {rack_name(rack)}"</dd>
    </div>
  </dl>
}
