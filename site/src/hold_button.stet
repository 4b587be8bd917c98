import ./desk
import ./machine { Machine }

// Once a server is held, the same button offers a position for the next one. So the second click
// of a double click is ignored.
pub view HoldButton(machine: Machine, on.held, ...button) {
  <button on.click={if event.click_count <= 1 and desk.hold(machine) { on.held() }} ...>
    "Hold"
  </button>
}
