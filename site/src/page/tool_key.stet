// The keyboard's half of holding a tool down and letting it go. pointer.stet has the other half.
import ./stage

// Space and Enter belong to whichever button has the focus.
pub const name = "x"

// A Mac never reports a key that's let go under this one, so it counts as letting go.
const command_key = "Meta"

// The code of the key that's using the tool. Its name may have changed by the time it comes up.
var held_code: Text? = none

// Call this when the tool's key goes down or repeats.
pub fn hold(event: KeyEvent) { @held_code = event.code }

// These two hear every key.
pub fn hear_press(event: KeyEvent) {
  if event.key == command_key { release() }
}

pub fn hear_release(event: KeyEvent) {
  if event.code == @held_code or event.key == command_key { release() }
}

fn release() {
  if @held_code.take() is not none { stage.order(:lift) }
}

// A key that's let go in another window is never reported.
task drop_tool {
  loop {
    await Window.wait_for(["blur"])
    @held_code = none
    stage.order(:withdraw)
  }
}
