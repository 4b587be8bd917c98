// The tentative holds, which are kept in the browser and shared by its tabs.
import storage
import widgets/toasts
import ./catch_up { as_new_holds }
import ./draft { Draft }
import ./groups { groups }
import ./machine { Machine, OrderNumber }
import ./plan { Plan }
import ./sample_hall { sample_hall }
import ./saved { Saved }
import ./wording

// The slot's own notice covers buttons, and doesn't come back once it's dismissed.
live store = storage.slot("holds", Saved {}, shows_notice: false)

// A change is made to the newest saved holds, which may have been renamed since this tab saw them.
pub live last_seen = @store.value

pub live hall = @store.value.placed_in(sample_hall)
pub live all = @hall.holds()
pub live left_out = @store.value.left_out(sample_hall)
pub live is_unreadable = @store.is_unreadable
pub live is_unsaved = @store.has_failed

// Returns false, and says so, if the position has gone.
pub fn add(machine: Machine, form: Draft) -> Bool {
  seen = @last_seen
  @store.change(saved => {
    machines = as_new_holds([machine], form, seen, edit saved, sample_hall)
    saved.hold(sample_hall, machines)
  }) catch refused {
    toasts.show(refusal(refused.machine), kind: :error)
    return false
  }

  true
}

// Returns none, and says so, if any of the plan's positions has gone.
pub fn add_order(plan: Plan, form: Draft) -> OrderNumber? {
  seen = @last_seen
  @store.change(saved => {
    machines = as_new_holds(plan.placed, form, seen, edit saved, sample_hall)
    saved.hold_order(sample_hall, machines)
  }) catch refused {
    toasts.show("None of the order was held. {refusal(refused.machine)}", kind: :error)
    return none
  }
}

fn refusal(machine: Machine) -> Text {
  "{machine.server.name} can't be held at {wording.position_of(machine)}, because the hall has changed."
}

pub fn rename(hold: Machine, typed: Text) {
  @store.change(saved => saved.rename(sample_hall, hold, typed))
}

pub action release(shown: List<Machine>) {
  overlap if running

  released = @store.change(saved => saved.release_shown(sample_hall, shown))
  what = if released is [only] { only.server.name } else { "{released.size} holds" }
  await report_release(released, what)
}

// If none of the order that was shown remains, its number may be another's, since numbering starts
// again when the saved holds are erased.
pub action release_order(number: OrderNumber, shown: List<Machine>) {
  overlap if running

  released = @store.change(saved => {
    if saved.has_any_of(shown) { saved.release_order(sample_hall, number) } else { [] }
  })

  await report_release(released, "order {number}")
}

fn report_release(released: [Machine], what: Str) {
  seen = @last_seen
  if released.is_empty() {
    toasts.show("Nothing was released, because what you chose had already gone.", kind: :error)
  } else if await toasts.show_with_button("Released {what}.", "Undo") {
    for group in groups(released) { bring_back(group.holds, released, seen) }
  }
}

// Brings back one hold, or several of an order together, unless any of their positions has gone.
fn bring_back(machines: [Machine], released: [Machine], seen: Saved) {
  @store.change(
    saved => saved.hold(sample_hall, saved.since(seen).with_marks_now(machines, released))
  ) catch refused {
    preface = match refused.machine.order {
      some(number) if machines.size > 1 => "None of order {number} came back. "
      else => ""
    }

    toasts.show("{preface}{refusal(refused.machine)}", kind: :error)
  }
}

pub fn discard(seen: List<Machine>) { @store.change(saved => saved.discard(sample_hall, seen)) }
