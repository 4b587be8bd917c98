import icons { Icon }
import widgets/toasts { ToastList }
import widgets/tooltips { Tooltips }
import ./desk
import ./floor_plan { FloorPlan }
import ./hold_list { HoldList }
import ./holds
import ./marks
import ./offer_table { OfferTable }
import ./rack_dialog { RackDialog }
import ./results { Results }
import ./server_form { ServerForm }

// Whatever a handler does, the saved holds change only by holding, renaming, releasing or
// discarding.
claim never uses Storage.set except [
  holds.add,
  holds.add_order,
  holds.rename,
  holds.release,
  holds.release_order,
  holds.discard,
]

// Nothing is held until "Keep apart from" is understood.
claim before holds.add(_, _) { marks.is_understood returned true }

// The same goes for an order, and a plan that falls short is never held.
claim before holds.add_order(plan, _) {
  marks.is_understood returned true and plan.unplaced is none
}

// Only Undo brings back an earlier hold.
claim before holds.bring_back(_, _, _) { toasts.show_with_button(_, "Undo") returned true }

view Page() {
  <div class="page">
    <header class="masthead">
      <h1><Icon name={icons.server}/>"Room in the Racks"</h1>
      <p>
        "Find where a server really fits: space, depth, weight, ports, and power with one feed down."
      </p>
    </header>
    <aside>
      <ServerForm/>
      <HoldList/>
    </aside>
    <main>
      <Results/>
      <FloorPlan/>
      if not desk.offers.is_empty() { <OfferTable/> }
    </main>
    <RackDialog/>
    <Tooltips/>
    <ToastList class="notices"/>
  </div>
}
