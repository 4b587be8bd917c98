import icons { Icon }
import ./desk
import ./server_form { ServerForm }
import ./wording

view Page() {
  <div class="page">
    <header class="masthead">
      <h1><Icon name={icons.server}/>"Room in the Racks"</h1>
      <p>
        "Find where a server really fits: space, depth, weight, ports, and power with one feed down."
      </p>
    </header>
    <aside><ServerForm/></aside>
    <main>
      <h2 class="headline" role="status">{headline()}</h2>
      <ol>
        for offer in desk.finalists key offer.machine.rack {
          <li class="position">{wording.position_of(offer.machine)}</li>
        }
      </ol>
    </main>
  </div>
}

fn headline() -> Text {
  server = desk.server else return "Finish describing the server"
  if desk.offers.is_empty() { return "There's no room for {server.name}" }
  racks = Set.of(desk.offers.map(offer => offer.machine.rack)).size
  "{server.name} fits in {desk.offers.size.with_noun("position", "positions")}, in {racks.with_noun("rack", "racks")}"
}
