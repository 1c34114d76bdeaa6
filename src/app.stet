// The state of the interface, and what the player can do to it.
import ./sky { Sky }

pub data App { sky: Sky, shows_second: Bool = false, is_blinking: Bool = true }

pub fn App.new(seed: u64) -> App { App { sky: Sky { seed } } }

pub fn App.flip(edit self) { @shows_second = not @shows_second }

pub fn App.flip_by_hand(edit self) {
  @is_blinking = false
  @flip()
}
