// The loop that moves a clock on at each frame.

// A hidden tab gets no frames, and a clock shouldn't leap ahead when it's shown again. A quarter of
// a second still lets a slow device keep time, down to four frames a second.
const longest_gap_ms = 250.0

// The time since the frame before.
pub type Gap { ms: F64 }

pub fn Gap.ticks_at(self, ticks_per_second: F64) -> F64 { ticks_per_second * @ms / 1000.0 }

pub fn repeat_while(is_running: fn() -> Bool, advance: fn(Gap)) {
  var last_frame = await Window.next_frame()
  while is_running() {
    now = await Window.next_frame()
    advance(Gap { ms: min(now - last_frame, longest_gap_ms) })
    last_frame = now
  }
}
