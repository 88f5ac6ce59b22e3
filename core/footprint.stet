// How many pages' memory the process may still have. The runtime keeps what's freed, and only hands
// it back to the system during a pause. So it's the most that were held since a pause began that
// has now ended.
import ./serials { serial_after }

// `peak` is the most pages that have been held since this pause began.
data Pause { serial: Int, peak: Size }

// Pauses may overlap, and are in the order that they began.
pub type Footprint { pub readonly pages: Size = 0, pauses: List<Pause> = [], next_pause: Int = 0 }

pub fn Footprint.new() -> Footprint { Footprint {} }

// Call this whenever the pages that are held have changed. A stage that ends counts as holding its
// room.
pub fn Footprint.note(edit self, held: Size) {
  @pages = max(@pages, held)
  for edit pause in @pauses { pause.peak = max(pause.peak, held) }
}

// Returns the new pause's serial.
pub fn Footprint.begin_pause(edit self, held: Size) -> Int {
  serial = @next_pause
  @next_pause = serial_after(serial)
  @pauses.push(Pause { serial, peak: held })
  serial
}

// It also forgets any earlier pause, which has nothing to add and may never end.
pub fn Footprint.end_pause(edit self, serial: Int) {
  at = @pauses.find_where(pause => pause.serial == serial) else return
  @pages = @pauses[at].peak
  @pauses.remove_range(0, at + 1)
}
