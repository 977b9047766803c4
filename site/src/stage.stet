// The canvas.
import browser
import ./button
import ./calendar
import ./court
import ./last_chance { next_to_be_lost, notice_for }
import ./paint/layout { height, width }
import ./paint/scene { Scenery }

var sharpness = sharpness_needed()

// When the browser resets its graphics it wipes the scenery's sheets, so the canvas starts afresh.
var resets = 0

// This goes up in halves, since all the scenery is painted again whenever it changes.
fn sharpness_needed() -> F64 {
  pixels = F64(Window.size().0) * window.device_pixel_ratio
  ((pixels / width * 2.0).ceil() / 2.0).clamp(1.0, 2.0)
}

task follow_window {
  loop {
    await Window.wait_for(["resize"])
    @sharpness = sharpness_needed()
  }
}

fn animate(canvas: HTMLCanvasElement) {
  canvas.on_contextrestored(_ => @resets += 1)
  pen = canvas.get_context("2d") else return
  scenery = Scenery(@sharpness)
  var last_frame = 0.0, seconds = 0.0
  loop {
    now = await Window.next_frame()
    if not calendar.is_open { seconds += (now - last_frame) / 1000.0 }
    last_frame = now
    pen.set_transform(@sharpness, 0, 0, @sharpness, 0, 0)
    scenery.draw(pen, court.sitting, seconds)
  }
}

pub view Stage() {
  // Every press on the picture goes through the one function that asks which button it was.
  claim never uses court.hold except [button.on_pointer_down]
  claim never uses court.proceed except [button.on_pointer_down]

  <canvas
    key={((@sharpness * 2.0).to_int_clamped(), @resets)}
    width={(width * @sharpness).to_int_clamped()}
    height={(height * @sharpness).to_int_clamped()}
    role="img"
    aria-label="A street in Athens at night, painted on peeling boards"
    on.pointerdown={button.on_pointer_down(event)}
    on.contextmenu.prevent={}
    on.mount={await animate(element)}
  ></canvas>
}

// On an upright phone the painted banner is too small to read, so this one is laid over it.
pub view PostBanner() {
  if next_to_be_lost(court.sitting.hearing) is some(seat) {
    <p class="banner">{notice_for(court.sitting.hearing.jury[seat])}</p>
  }
}
