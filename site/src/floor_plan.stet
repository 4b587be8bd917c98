// The whole hall from above. A lens chooses what's written beside each rack.
import widgets/tabs { Panel, Tabs }
import ./desk
import ./floor { RackId, column_of, rack_count, row_of }
import ./holds
import ./lenses { Lens, LensSummary, LensTile }
import ./machine { Machine }

pub view FloorPlan() {
  var lens = Lens.fit

  <section class="floor-plan panel" aria-labelledby="hall-title">
    <header>
      <h2 id="hall-title">"The hall"</h2>
      <Tabs
        id="lenses"
        aria-label="Show"
        items={Lens.all}
        selected={@lens}
        on.select={@lens = value}
      >
        view label(choice) { {choice.label} }
      </Tabs>
    </header>
    <Panel id="lenses" class="lens" data-lens={@lens}>
      <LensSummary lens={@lens}/>
      <div class="scroller">
        <div class="floor">
          for rack in 0..rack_count { <LensTile lens={@lens} rack={rack}/> }
          if @lens == :fit { <CableTrays/> }
        </div>
      </div>
      <Legend lens={@lens}/>
    </Panel>
  </section>
}

// Only the cables of holds, finalists and a plan are drawn, and only where they leave their rack.
view CableTrays() {
  <svg class="trays" viewBox="0 0 800 400" preserveAspectRatio="none" aria-hidden="true">
    for hold in holds.all key hold.server.name { <Routes machine={hold} is_held={true}/> }
    for offer in desk.finalists key offer.machine.rack {
      <Routes machine={offer.machine} is_held={false}/>
    }
    for machine in desk.planned key machine.server.name {
      <Routes machine={machine} is_held={false}/>
    }
  </svg>
}

view Routes(machine: Machine, is_held: Bool) {
  for switch in Set.of(machine.cables.map(cable => cable.switch)) {
    if switch != machine.rack {
      <path class.held={is_held} d={route(machine.rack, switch, is_held)}/>
    }
  }
}

// Each rack has a cell of 100 by 100, with its tray along the top. Holds have a lane of their own.
fn route(from: RackId, to: RackId, is_held: Bool) -> Text {
  lane = if is_held { 4 } else { 0 }
  (from_x, from_y) = (column_of(from) * 100 + 17 + lane, row_of(from) * 100)
  (to_x, to_y) = (column_of(to) * 100 + 17 + lane, row_of(to) * 100)
  crossing = if from_y == to_y { "" } else { " H{column_of(to) * 100 + 1} V{to_y + 5 + lane}" }
  "M{from_x} {from_y + 18} V{from_y + 5 + lane}{crossing} H{to_x} V{to_y + 18}"
}

view Legend(lens: Lens) {
  <ul class="legend">
    <li style.--swatch="var(--installed)">"Installed"</li>
    <li style.--swatch="var(--fiber)">"Switch"</li>
    <li style.--swatch="var(--held)">"Held"</li>
    <li style.--swatch="var(--rival)">"Kept apart"</li>
    if lens == :stranded { <li style.--swatch="var(--stranded)">"Stranded"</li> }
    if lens == :fit {
      <li style.--swatch="var(--new)">
        if desk.plan is none { "Best position" } else { "Planned" }
      </li>
      <li class="line">"Cables to another rack's switch"</li>
    }
  </ul>
}
