// The state of the interface, and what each key does to it.
import random
import extra/tui { Key }
import ./kit { Kit }
import ./morning
import ./square { Square }

pub data App { kit: Kit, has_quit: Bool = false }

pub fn App.new(seed: u32) -> App {
  var rng = random.new(seed)
  App { kit: morning.perfect_packing(edit rng, Square { x: 0, y: 0 }) }
}

pub fn App.press(edit self, key: Key) {
  if key is :char('q') { @has_quit = true }
}
