// The answer to the search: how the hall was narrowed down, and what was left.
import icons { Icon }
import ./check_list { CheckList, icon_for }
import ./desk
import ./diagnosis { Stage, barred_by_limit, funnel, nearest_misses }
import ./finalists { Finalists }
import ./floor { rack_count, rack_name }
import ./plan { Plan }
import ./plan_view { PlanView }
import ./rack_dialog { inspect }
import ./ranking { finalist_count }
import ./server { Server }
import ./space { typical_draw, typical_height, typical_weight }
import ./unsaved_warning { UnsavedWarning }

pub view Results() {
  <section id="results" class="results" aria-label="Results" tabindex="-1">
    <header>
      <div role="status"><h2 class="headline">{headline()}</h2></div>
      <p class="muted">
        "Positions are ranked by how little they strand: free slots that a typical server "
        "({typical_height}U, {typical_draw} W, {typical_weight} kg) couldn't use."
      </p>
    </header>
    // The list of holds has this too, but is often out of view when Hold is pressed.
    <UnsavedWarning/>
    if desk.server is none {
      <p class="panel waiting">
        "Fix the fields that are marked, and the search will run by itself."
      </p>
    } else if desk.plan is some(plan) {
      if plan.unplaced is some(next) { <Shortfall plan={plan} next={next}/> }
      <p class="muted checked">"Racks left for {(plan.unplaced else plan.order.first).name}"</p>
      <Funnel/>
      if plan.unplaced is not none { <NearestMisses/> }
      <PlanView plan={plan}/>
    } else {
      <Funnel/>
      if desk.offers.is_empty() { <NearestMisses/> } else { <Finalists/> }
    }
  </section>
}

fn headline() -> Text {
  server = desk.server else return "Finish describing the server"
  if desk.plan is some(plan) {
    if plan.unplaced is none { return "The plan places all {plan.order.count} servers" }
    return "The plan places {plan.placed.size} of the {plan.order.count} servers"
  }

  if desk.offers.is_empty() { return "There's no room for {server.name}" }
  positions = desk.offers.size.with_noun("position", "positions")
  racks = Set.of(desk.offers.map(offer => offer.machine.rack)).size.with_noun("rack", "racks")
  "{server.name} fits in {positions}, in {racks}"
}

view Shortfall(plan: Plan, next: Server) {
  live barred = barred_by_limit(desk.diagnoses).size

  <div class="alert warning shortfall">
    <p>
      <strong>"This plan has no position for {next.name}, so it can't be held."</strong>
      if plan.order.limit is some(limit) and @barred > 0 {
        " The limit of {limit} is in the way: {@barred.with_noun("rack", "racks")} could otherwise take it."
      }
    </p>
    if not plan.placed.is_empty() {
      <p>"The servers are placed in turn, and another arrangement might fit more."</p>
      <button class="small" on.click={desk.set_how_many("{plan.placed.size}")}>
        "Lower “How many” to {plan.placed.size}"
      </button>
    }
  </div>
}

view Funnel() {
  <ol class="funnel panel" aria-label="Racks left after each check">
    for stage in funnel(desk.diagnoses) { <FunnelStage stage={stage}/> }
  </ol>
}

view FunnelStage(stage: Stage) {
  <li>
    <span class="label"><Icon name={icon_for(stage.check)}/>{stage.check.label}</span>
    <span class="figures">
      <strong class="left">"{stage.left}"</strong>
      <span class="muted">
        if stage.left == 1 { "rack" } else { "racks" }
      </span>
      if stage.lost > 0 { <span class="lost">"−{stage.lost}"</span> }
    </span>
    <span class="bar" aria-hidden="true">
      <i style.width="{F64(stage.left) * 100.0 / F64(rack_count)}%"></i>
      <i class="gone" style.width="{F64(stage.lost) * 100.0 / F64(rack_count)}%"></i>
    </span>
  </li>
}

view NearestMisses() {
  <p class="muted">"These racks came closest."</p>
  <ul class="misses">
    for miss in nearest_misses(desk.diagnoses, finalist_count) key miss.rack {
      <li class="panel miss">
        <h3>"Rack {rack_name(miss.rack)}"</h3>
        <CheckList found={miss} checks={miss.failures()}/>
        <button class="small" on.click={inspect(miss.rack)}>
          "Inspect {rack_name(miss.rack)}"
        </button>
      </li>
    }
  </ul>
}
