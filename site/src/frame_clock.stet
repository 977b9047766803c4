// Turns the screen's frames, however fast they come, into the court's sixty ticks a second.
import ./calendar
import ./court
import ./jar { ticks_per_second }

const tick_ms = 1000.0 / F64(ticks_per_second)

// A longer gap between frames means that the page was hidden or stuck, and the court waits for it.
const longest_frame_ms = 260.0

task keep_time {
  run while not calendar.is_open

  var last_frame = await Window.next_frame()

  // Starting between two ticks keeps a screen of 60 frames a second to one tick in each.
  var owed_ms = tick_ms / 2.0
  loop {
    now = await Window.next_frame()
    owed_ms += min(now - last_frame, longest_frame_ms)
    last_frame = now
    while owed_ms >= tick_ms {
      owed_ms -= tick_ms
      court.tick()
    }
  }
}
