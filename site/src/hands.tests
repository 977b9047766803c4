// How the page tests press with a mouse or a finger.
import test_tabs { BrowserTab, css, wait }

pub type Hand = mouse | finger

// A point in the window. A press there gets whatever is on top, as a player's does.
pub type Spot = (F64, F64)

pub fn middle(tab: BrowserTab, selector: Str) -> Spot {
  box = tab.bounding_box(css(selector))
  (box.x + box.width / 2.0, box.y + box.height / 2.0)
}

// This is measured from the top left corner, and may be outside the element.
pub fn spot_in(tab: BrowserTab, selector: Str, x: F64, y: F64) -> Spot {
  box = tab.bounding_box(css(selector))
  (box.x + x, box.y + y)
}

// A part of the picture that no board covers.
pub fn sky(tab: BrowserTab) -> Spot { spot_in(tab, "canvas", 20.0, 20.0) }

pub fn Hand.go_down(self, tab: BrowserTab, spot: Spot) {
  front = if tab.count(css("dialog")) == 1 { css("dialog") } else { css("html") }
  box = tab.bounding_box(front)
  (x, y) = (spot.0 - box.x, spot.1 - box.y)
  match self {
    :finger => tab.finger_down(front, x, y)
    :mouse => {
      tab.point_at(front, x, y)
      tab.pointer_down()
    }
  }
}

pub fn Hand.let_go(self, tab: BrowserTab) {
  match self {
    :finger => tab.finger_up()
    :mouse => tab.pointer_up()
  }
}

pub fn Hand.press(self, tab: BrowserTab, spot: Spot, time: Duration = 0s) {
  @go_down(tab, spot)
  wait(time)
  @let_go(tab)
}

// Clicks or taps a target, wherever that is.
pub fn Hand.click(self, tab: BrowserTab, target: Str) {
  match self {
    :finger => tab.tap(target)
    :mouse => tab.click(target)
  }
}

// The mouse goes down on a target and comes up in the sky, so there's no click.
pub fn slide_off(tab: BrowserTab, target: Str, time: Duration = 0s) {
  tab.hover(target)
  tab.pointer_down()
  wait(time)
  tab.point_at(css("canvas"), 20.0, 20.0)
  tab.pointer_up()
}
