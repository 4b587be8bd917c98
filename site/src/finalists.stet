// The best position in each of the best racks, drawn with the figures that back it up.
import ./desk
import ./holds
import ./elevation { Elevation }
import ./floor { rack_name }
import ./gauges { Gauges }
import ./hold_button { HoldButton }
import ./rack_dialog { inspect }
import ./ranking { Offer }
import ./wording

pub view Finalists() {
  <ol class="rack-cards" aria-label="Finalists">
    for at, offer in desk.finalists key at { <Finalist rank={at + 1} offer={offer}/> }
  </ol>
}

view Finalist(rank: Int, offer: Offer) {
  machine = offer.machine

  <li class="panel rack-card finalist" class.best={rank == 1}>
    <header>
      <span class="rank">"{rank}"</span>
      <hgroup>
        <h3 class="position">{wording.position_of(machine)}</h3>
        <p class="cost" class.loses={offer.strands > 0}>{wording.stranding(offer.strands)}</p>
      </hgroup>
      <HoldButton
        machine={machine}
        aria-label="Hold {wording.position_of(machine)}"
        class.primary={rank == 1}
      />
    </header>
    <Elevation rack={machine.rack} proposed={[machine]}/>
    <div class="side">
      <OfferFacts offer={offer}/>
      <button class="small" on.click={inspect(machine.rack)}>
        "Inspect {rack_name(machine.rack)}"
      </button>
    </div>
  </li>
}

view OfferFacts(offer: Offer) {
  machine = offer.machine
  depth = holds.hall.racks[machine.rack].depth
  rivals = holds.hall.rivals_of(machine.server).map(it => it.server.name)

  <dl class="facts">
    <div><dt>"Space"</dt><dd>{wording.fit_of(offer)}</dd></div>
    <Gauges rack={machine.rack} added={[machine]}/>
    <div>
      <dt>"Depth"</dt><dd>"{machine.server.depth.with_commas()} of {depth.with_commas()} mm"</dd>
    </div>
    <div>
      <dt>"Cables"</dt>
      for line in wording.cable_runs(machine) { <dd class="cable-run">{line}</dd> }
      if machine.cables.is_empty() { <dd>"None needed"</dd> }
    </div>
    if not rivals.is_empty() {
      <div><dt>"Kept apart from"</dt><dd>{rivals.join(", ")}</dd></div>
    }
  </dl>
}
