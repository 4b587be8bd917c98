// The server or the order that's being placed, and what the search makes of it.
import widgets/toasts
import ./catch_up { caught_up }
import ./diagnosis { diagnose }
import ./draft { Draft, Field }
import ./floor { RackId }
import ./holds
import ./machine { Machine }
import ./marks { Marks, is_understood }
import ./naming { free_name, host_name }
import ./plan { Plan }
import ./presets { Preset, first_example }
import ./ranking
import ./server { Server }
import ./wording

pub var draft = draft_like(first_example)

// What's in the "Keep apart from" field, and hasn't been picked from its list.
pub var rival_query = ""

// That field keeps its own copy of the text, and starts over empty whenever this changes.
pub var times_filled = 0

// The saved holds as they were when the form's marks were last brought up to date.
var marked_against = holds.last_seen

// The form stays apart from a hold that's renamed, and a twin's from each twin that appears,
// whichever tab it was done in.
task follow_holds {
  restart on holds.last_seen

  update_form()
}

fn update_form() {
  (now, before) = (holds.last_seen, @marked_against)
  @marked_against = now
  since = now.since(before)
  @draft = caught_up(@draft, since, holds.hall)

  // The field's own copy of its text can't be rewritten, so a name that was typed becomes a mark.
  typed = host_name(@rival_query)
  renamed = since.name_now(typed)
  if renamed != typed {
    fill_form(Draft { ..@draft, marks: @draft.marks.with_mark(renamed) })
  }
}

live order = @draft.with_typed_rival(@rival_query, holds.hall).order(holds.hall)

// An order of several servers has a plan, and no offers.
pub live plan = if @order is some(wanted) and wanted.count > 1 {
  Plan(holds.hall, wanted)
} else {
  none
}

// The server that the racks are checked for: the one that a plan stops at, or else the form's.
pub live server = if @plan?.unplaced is some(next) { some(next) } else { @order?.first }

pub live offers = if @order is some(wanted) and wanted.count == 1 {
  ranking.ranked_offers(holds.hall, wanted.first)
} else {
  []
}

pub live finalists = ranking.finalists(@offers)

// This has an entry for each rack, or none at all while the form is unfinished.
pub live diagnoses = if @plan?.obstacles() is some(found) {
  found
} else if @server is some(wanted) {
  diagnose(holds.hall, wanted)
} else {
  []
}

pub live planned = @plan?.placed else []

pub fn planned_in(rack: RackId) -> List<Machine> { @planned.filter(it => it.rack == rack) }

pub fn set_name(name: Str) { (@draft.name, @draft.is_name_typed) = (name, true) }

pub fn set_number(field: Field, typed: Str) { @draft.numbers[Int(field)] = typed }

pub fn set_how_many(typed: Str) { @draft.how_many = typed }

pub fn set_most_lost(typed: Str) { @draft.most_lost = typed }

pub fn set_apart_from(names: List<Text>) { @draft.marks = @draft.marks.with_chosen(names) }

pub fn set_rival_query(typed: Str) { @rival_query = typed }

pub fn start_from(preset: Preset) { fill_form(draft_like(preset.server())) }

pub fn start_twin_of(original: Server) {
  fill_form(Draft { ..draft_like(original), marks: Marks.for_twin_of(original, holds.hall) })
}

fn fill_form(take filled: Draft) {
  @draft = filled
  @rival_query = ""
  @times_filled += 1
}

// Returns false, and leaves the form as it was, if the hold is refused.
pub fn hold(machine: Machine) -> Bool {
  if not check_rival_query() { return false }
  if not holds.add(machine, @draft) { return false }
  toasts.show("Holding {wording.position_of(machine)} for {machine.server.name}.", kind: :success)
  move_on_from([machine])
  true
}

pub fn hold_order(shown: Plan) {
  if shown.unplaced is not none or not check_rival_query() { return }
  number = holds.add_order(shown, @draft) else return
  toasts.show("Holding {shown.placed.size} servers as order {number}.", kind: :success)
  move_on_from(shown.placed)
}

// The form catches up first, so that a new mark doesn't follow a rename that came before it.
fn move_on_from(held: [Machine]) {
  update_form()
  for machine in held {
    @draft = @draft.after_holding(machine.server.name, holds.hall)
  }
}

// Returns false, and says so, if "Keep apart from" isn't understood.
fn check_rival_query() -> Bool {
  if is_understood(@rival_query, holds.hall) { return true }
  toasts.show(
    "Nothing was held. In “Keep apart from”, pick a machine or clear “{@rival_query.trim()}”.",
    kind: :error,
  )
  false
}

fn draft_like(model: Server) -> Draft {
  Draft(Server { ..model, name: free_name(model.name, holds.hall) })
}
