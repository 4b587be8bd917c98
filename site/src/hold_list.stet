// The holds so far, each of which can be renamed, released or given a twin.
import browser
import icons { Icon }
import ./desk
import ./groups { Group, groups }
import ./holds
import ./machine { Machine, OrderNumber }
import ./rename_field { RenameField }
import ./unsaved_warning { UnsavedWarning }
import ./wording
import ./work_order { work_order }

pub view HoldList() {
  <section class="hold-list" aria-labelledby="holds-title" tabindex="-1">
    <header>
      <h2 id="holds-title">"Holds"</h2>
      if holds.all.size > 1 {
        <button class="ghost small" on.click={holds.release(holds.all)}>"Release all"</button>
      }
    </header>
    <UnsavedWarning role="alert"/>
    if holds.is_unreadable {
      <p class="alert warning" role="alert">
        "The saved holds were damaged, so they've been left out."
      </p>
    }
    if not holds.left_out.is_empty() { <LeftOut lost={holds.left_out}/> }
    if holds.all.is_empty() {
      <p class="muted">
        "Hold a position, and the next search counts its slots, weight, power and ports as taken."
      </p>
    } else {
      <ul>
        for group in groups(holds.all) key key_of(group) {
          if group.order is some(number) {
            <OrderRows number={number} members={group.holds}/>
          } else {
            <HoldRow hold={group.holds[0]}/>
          }
        }
      </ul>
      <button
        class="small"
        on.click={Files.download(File([work_order(holds.all)], "work-order.csv"))}
      >
        <Icon name={icons.download}/>"Download work order"
      </button>
    }
  </section>
}

// A server's name has no spaces, so it's never taken for an order's.
fn key_of(group: Group) -> Text {
  if group.order is some(number) { "order {number}" } else { group.holds[0].server.name }
}

view OrderRows(number: OrderNumber, members: [Machine]) {
  <li class="order">
    <header>
      <h3 id="order-{number}">"Order {number}"</h3>
      <button
        class="ghost small"
        aria-describedby="order-{number}"
        on.click={holds.release_order(number, members)}
      >
        "Release order"
      </button>
    </header>
    <ul>
      for hold in members key hold.server.name { <HoldRow hold={hold}/> }
    </ul>
  </li>
}

view LeftOut(lost: List<Machine>) {
  <div class="alert warning left-out" role="alert">
    <p>"These saved holds broke one of the hall's rules, and no longer count."</p>
    <ul>
      for at, hold in lost key at {
        <li><span class="name">{hold.server.name}</span>" at {wording.position_of(hold)}"</li>
      }
    </ul>
    <button class="small" aria-label="Discard these holds" on.click={holds.discard(lost)}>
      "Discard"
    </button>
  </div>
}

view HoldRow(hold: Machine) {
  live is_renaming = rename_field.is_open_for(hold)

  <li class="hold">
    <strong class="name">{hold.server.name}</strong>
    <small class="muted">"{wording.position_of(hold)} · {hold.server.draw.with_commas()} W"</small>
    if not hold.server.apart_from.is_empty() {
      <small class="muted">
        "Apart from "
        for at, rival in hold.server.apart_from key at {
          if at > 0 { ", " }
          <span class="name">{rival}</span>
        }
      </small>
    }
    if @is_renaming { <RenameField hold={hold}/> } else { <HoldButtons hold={hold}/> }
  </li>
}

view HoldButtons(hold: Machine) {
  name = hold.server.name

  <div class="buttons">
    <button
      id={rename_field.button_id(hold)}
      class="ghost icon small"
      aria-label="Rename {name}"
      data-tip="Rename"
      on.click={rename_field.open(hold)}
    >
      <Icon name={icons.pencil}/>
    </button>
    <button
      class="ghost icon small"
      aria-label="Place a twin of {name}"
      data-tip="Place a twin, kept apart from this one"
      on.click={
        desk.start_twin_of(hold.server)
        Window.scroll_into_view("results")
      }
    >
      <Icon name={icons.copy_plus}/>
    </button>
    <button
      class="ghost icon small"
      aria-label="Release {name}"
      data-tip="Release"
      on.click={holds.release([hold])}
    >
      <Icon name={icons.x}/>
    </button>
  </div>
}
