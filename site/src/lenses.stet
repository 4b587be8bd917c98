// The ways of looking at the floor plan. Each has a summary, and a tile for every rack.
import icons { Icon }
import ./check_list { icon_for }
import ./desk
import ./drill { Feed, Strain, strains }
import ./floor { RackId, rack_count, rack_name }
import ./holds
import ./rack_tile { RackTile }
import ./space { Room, Tally }

pub table Lens | label: Str {
  fit          | "This server"
  stranded     | "Stranded space"
  feed_a_fails | "Feed A fails"
  feed_b_fails | "Feed B fails"
}

live tallies = List.filled_by(rack_count, rack => Room(holds.hall, rack).tally())

pub view LensSummary(lens: Lens) {
  match lens {
    :fit => <p class="summary">
      if desk.plan is not none and desk.server is some(server) {
        "Each rack shows how many of the order it gets, and the first check that it fails for "
        "{server.name}, if any. Choose one to look inside."
      } else {
        "Each rack shows its positions, or the first check that it fails. Choose one to look inside."
      }
    </p>
    :stranded => <SpaceSummary tally={space.total(@tallies)}/>
    :feed_a_fails => <DrillSummary failed={:a}/>
    :feed_b_fails => <DrillSummary failed={:b}/>
  }
}

pub view LensTile(lens: Lens, rack: RackId) {
  match lens {
    :fit => <FitTile rack={rack}/>
    :stranded => <SpaceTile rack={rack} tally={@tallies[rack]}/>
    :feed_a_fails => <DrillTile strain={drill.strain_on(holds.hall, rack, :a)}/>
    :feed_b_fails => <DrillTile strain={drill.strain_on(holds.hall, rack, :b)}/>
  }
}

view FitTile(rack: RackId) {
  failure = desk.diagnoses.get(rack)?.first_failure()
  count = desk.offers.count(it => it.machine.rack == rack)
  planned = desk.planned_in(rack).size
  is_dimmed = if desk.plan is none { failure is not none } else { planned == 0 }

  <RackTile rack={rack} is_dimmed={is_dimmed}>
    if planned > 0 { <span class="planned">"{planned} new"</span> }
    if desk.finalists.find_where(it => it.machine.rack == rack) is some(at) {
      <span class="rank">"{at + 1}"</span>
    }
    if count > 0 {
      <span class="fits">{count.with_noun("position", "positions")}</span>
    }
    if failure is some(check) {
      <Icon name={icon_for(check)}/>
      <span class="failure">{check.failure}</span>
    }
  </RackTile>
}

view SpaceSummary(tally: Tally) {
  <p class="summary">
    "A spreadsheet would show {tally.free()}U free, but typical servers could use only "
    <strong>"{tally.usable}U"</strong>
    ". Of the rest, {tally.scattered}U is in odd slots, {tally.no_power}U has no power "
    "and {tally.no_weight}U can't bear the weight."
  </p>
}

view SpaceTile(rack: RackId, tally: Tally) {
  <RackTile rack={rack} shows_proposal={false}>
    <span class="usable">"{tally.usable}U usable"</span>
    <span class="wasted">"{tally.stranded()}U stranded"</span>
  </RackTile>
}

view DrillSummary(failed: Feed) {
  tightest = strains(holds.hall, failed).min_by(it => (it.spare(), -it.percent())) else return

  <p class="summary">
    "With feed {failed.label} down, every rack stays up on feed {failed.other().label}, holds included. "
    "The tightest is {rack_name(tightest.rack)}, with "
    <strong>"{tightest.spare().with_commas()} W"</strong>
    " to spare."
  </p>
}

view DrillTile(strain: Strain) {
  <RackTile rack={strain.rack} shows_proposal={false}>
    <span class="percent" class.tight={strain.is_tight()}>"{strain.percent()}%"</span>
    <span class="bar" class.tight={strain.is_tight()}>
      <i style.width="{strain.percent()}%"></i>
    </span>
    <span class="limit">"of {strain.limit.with_commas()} W"</span>
  </RackTile>
}
