// The state of the interface, and what each key does to it.
import extra/tui { Key }
import ./hike { Hike }
import ./square { Direction }

pub data App {
  hike: Hike,
  // Where the notes that came from the last action begin, in the journal.
  first_new_note: Int = 0,
  // Why the last key did nothing.
  notice: Text = "",
  has_quit: Bool = false,
}

pub fn App.new(seed: u32) -> App { App { hike: Hike.new(seed) } }

pub fn App.press(edit self, key: Key) {
  (time, notes) = (@hike.time, @hike.journal.size)
  @notice = ""
  @act_on(key) catch refusal { @notice = refusal.message }
  if @hike.time != time or @hike.journal.size != notes { @first_new_note = notes }
}

fn App.act_on(edit self, key: Key) {
  if key is :char('q') { @has_quit = true }
  if direction_of(key) is some(direction) { @hike.walk(direction) }
}

table direction_of(key: Key) -> Direction? {
  :up    => :north
  :right => :east
  :down  => :south
  :left  => :west
  else   => none
}
