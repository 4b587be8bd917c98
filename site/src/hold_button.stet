import ./desk
import ./machine { Machine }
import ./wording

// Once a server is held, the same button offers a position for the next one. So the second click
// of a double click is ignored.
pub view HoldButton(machine: Machine, ...button) {
  <button
    aria-label="Hold {wording.position_of(machine)}"
    on.click={if event.click_count <= 1 { desk.hold(machine) }}
    ...
  >
    "Hold"
  </button>
}
