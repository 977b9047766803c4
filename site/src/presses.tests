// Presses that are aimed at a spot in the window, whatever comes to be there.
import test_tabs { BrowserTab, css, wait }
import ./playing { open_touch_screen, whereabouts }

with test_tabs

type Spot = (F64, F64)
type Hand = mouse | finger

fn Hand.go_down(self, tab: BrowserTab, spot: Spot) {
  page = tab.bounding_box(css("html"))
  (x, y) = (spot.0 - page.x, spot.1 - page.y)
  match self {
    :finger => tab.finger_down(css("html"), x, y)
    :mouse => {
      tab.point_at(css("html"), x, y)
      tab.pointer_down()
    }
  }
}

fn Hand.let_go(self, tab: BrowserTab) {
  match self {
    :finger => tab.finger_up()
    :mouse => tab.pointer_up()
  }
}

fn Hand.press(self, tab: BrowserTab, spot: Spot, time: Duration = 0s) {
  @go_down(tab, spot)
  wait(time)
  @let_go(tab)
}

// All that a press could change: the trial, the boards, the water, the button and the sound.
fn scene(tab: BrowserTab) -> Text {
  sound = if tab.count(css("[aria-label=Mute]")) == 1 { "" } else { ", muted" }
  "{whereabouts(tab)}, {tab.texts(css("h2, .water, #button")).join(", ")}{sound}"
}

test "on a scrolled phone, a tap on the picture calls the jury and does nothing else" {
  set_time_limit(120s)
  tab = open_touch_screen(390, 664)
  for spot in [(195.0, 78.0), (250.0, 120.0), (80.0, 120.0), (335.0, 120.0)] {
    for time in [30ms, 90ms, 250ms] {
      tab.scroll_by(css("canvas"), 0.0, 1000.0)
      wait(1s)
      expect tab.bounding_box(css("canvas")).y < 0.0
      Hand.finger.press(tab, spot, time: time)
      expect scene(tab) == "Night 1, I, 20.0s, Hold to speak"
      wait(1s)
      tab.click("I, The Sacred Figs, not yet won")
    }
  }
}
