// The field in which a hold is given a new name.
import browser
import widgets/toasts
import ./holds
import ./machine { Machine }
import ./naming { host_name }

// The hold whose field is open, as it was when that opened.
var opened: Machine? = none

pub fn open(hold: Machine) { @opened = hold }

pub fn is_open_for(hold: Machine) -> Bool { @opened is some(it) and it.is_same_as(hold) }

// This goes by position, so that it's the same under the new name.
pub fn button_id(hold: Machine) -> HtmlName { "rename-{hold.rack}-{hold.slot}" }

task close_when_gone {
  run while @opened is some(hold) and not hold.is_among(holds.all)

  give_up()
}

// The notice stays until it's dismissed, since the operator may be in the other tab just now.
fn give_up() {
  hold = @opened.take() else return
  toasts.show(
    "Nothing was renamed, because {hold.server.name} has been released or given another name.",
    kind: :error,
    duration: 0s,
  )
}

fn close(hold: Machine) {
  @opened = none
  Window.focus(button_id(hold))
}

pub view RenameField(hold: Machine) {
  var typed = hold.server.name
  var problem: Text? = none

  fn refuse(reason: Text) {
    @problem = reason
    Window.focus("new-name")
  }

  fn save() {
    holds.rename(hold, @typed) catch refusal {
      match refusal {
        :gone => give_up()
        :bad_name(reason) => refuse(reason)
        :reserved(marker) =>
          refuse("{host_name(@typed)} is reserved, because {marker} is kept apart from it.")
      }

      return
    }

    close(hold)
  }

  <form class="rename" on.submit={save()} on.keydown.escape={close(hold)}>
    <input
      id="new-name"
      aria-label="New name for {hold.server.name}"
      autocomplete="off"
      autocapitalize="none"
      spellcheck="false"
      autofocus
      aria-invalid={@problem is not none}
      aria-describedby="new-name-problem"
      value={edit @typed}
      on.input={@problem = none}
      on.mount={element.select()}
    />
    if @problem is some(reason) {
      <small id="new-name-problem" class="problem" role="alert">
        // Each word stays whole, so that a name doesn't break at its hyphens.
        for at, word in reason.split(' ').list() key at {
          if at > 0 { " " }
          <span>{word}</span>
        }
      </small>
    }
    <div class="row">
      <button class="primary small">"Save"</button>
      <button type="button" class="small" on.click={close(hold)}>"Cancel"</button>
    </div>
  </form>
}
