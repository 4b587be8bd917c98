// The tentative holds, which are kept in the browser and shared by its tabs.
import storage
import widgets/toasts
import ./groups { groups }
import ./machine { Machine, OrderNumber }
import ./plan { Plan }
import ./sample_hall { sample_hall }
import ./saved { Saved }
import ./wording

// The slot's own notice covers buttons, and doesn't come back once it's dismissed.
live store = storage.slot("holds", Saved {}, shows_notice: false)

// A change is made to the newest saved holds, which may have been renamed since this tab saw them.
pub live last_seen = @store.value

pub live hall = @store.value.placed_in(sample_hall)
pub live all = @hall.holds()
pub live left_out = @store.value.left_out(sample_hall)
pub live is_unreadable = @store.is_unreadable
pub live is_unsaved = @store.has_failed

// Holds one server, or brings back several of an order together. Returns false, and says so, if any
// of their positions has gone.
pub fn add(machines: [Machine]) -> ignorable Bool {
  seen = @last_seen
  @store.change(
    saved => saved.hold(sample_hall, saved.with_marks_now(machines, seen))
  ) catch refused {
    preface = match refused.machine.order {
      some(number) if machines.size > 1 => "None of order {number} came back. "
      else => ""
    }

    toasts.show("{preface}{refusal(refused.machine)}", kind: :error)
    return false
  }

  true
}

// Returns none, and says so, if any of the plan's positions has gone.
pub fn add_order(plan: Plan) -> OrderNumber? {
  seen = @last_seen
  @store.change(saved => {
    saved.hold_order(sample_hall, saved.with_marks_now(plan.placed, seen))
  }) catch refused {
    toasts.show("None of the order was held. {refusal(refused.machine)}", kind: :error)
    return none
  }
}

fn refusal(machine: Machine) -> Text {
  "{machine.server.name} can't be held at {wording.position_of(machine)}, because the hall has changed."
}

pub fn rename(hold: Machine, typed: Text) {
  @store.change(saved => saved.rename(sample_hall, hold, typed))
}

pub action release(names: List<Text>) {
  overlap if running

  seen = @last_seen
  released = @store.change(saved => saved.release(sample_hall, saved.names_now(names, seen)))
  what = match released {
    [] => return
    [only] => only.server.name
    else => "{released.size} holds"
  }

  await offer_undo(released, what)
}

pub action release_order(number: OrderNumber) {
  overlap if running

  released = @store.change(saved => saved.release_order(sample_hall, number))
  if not released.is_empty() { await offer_undo(released, "order {number}") }
}

fn offer_undo(released: [Machine], what: Str) {
  seen = @last_seen
  if await toasts.show_with_button("Released {what}.", "Undo") {
    for group in groups(released) { add(@last_seen.with_marks_now(group.holds, seen)) }
  }
}

pub fn discard(seen: List<Machine>) { @store.change(saved => saved.discard(sample_hall, seen)) }
