import icons { Icon }
import widgets/toasts { ToastList }
import widgets/tooltips { Tooltips }
import ./desk
import ./finalists { Finalists }
import ./hold_list { HoldList }
import ./server_form { ServerForm }

view Page() {
  <div class="page">
    <header class="masthead">
      <h1><Icon name={icons.server}/>"Room in the Racks"</h1>
      <p>
        "Find where a server really fits: space, depth, weight, ports, and power with one feed down."
      </p>
    </header>
    <aside>
      <ServerForm/>
      <HoldList/>
    </aside>
    <main id="results">
      <h2 class="headline" role="status">{headline()}</h2>
      <Finalists/>
    </main>
    <Tooltips/>
    <ToastList/>
  </div>
}

fn headline() -> Text {
  server = desk.server else return "Finish describing the server"
  if desk.offers.is_empty() { return "There's no room for {server.name}" }
  racks = Set.of(desk.offers.map(offer => offer.machine.rack)).size
  "{server.name} fits in {desk.offers.size.with_noun("position", "positions")}, in {racks.with_noun("rack", "racks")}"
}
