import test_tabs { css, wait }
import ./hands { Hand, sky, slide_off, spot_in }
import ./playing { call_jury, figures, is_pressed, open_court, speak, water }

with test_tabs

test "water runs only while the space bar is held" {
  tab = open_court()
  call_jury(tab)
  expect figures(tab) == ["0", "3", "5", "20.0s"]
  speak(tab, 1s)
  wait(1s)
  expect water(tab) == "19.0s"
}

test "the press that calls the jury spends no water, however long it lasts" {
  tab = open_court()
  tab.key_down("space")
  wait(2s)
  tab.key_repeat("space")
  wait(1s)
  expect tab.is_visible("Hold to speak") and water(tab) == "20.0s"
}

test "a press that's dragged off the button still ends when it's let go" {
  tab = open_court()
  call_jury(tab)
  slide_off(tab, "Hold to speak", time: 1s)
  wait(1s)
  expect water(tab) == "19.0s"
}

test "a finger goes on speaking as it slides" {
  tab = open_court()
  call_jury(tab)
  Hand.finger.go_down(tab, spot_in(tab, "canvas", 300.0, 300.0))
  tab.finger_move(css("canvas"), 400.0, 200.0)
  expect is_pressed(tab)
  Hand.finger.let_go(tab)
  expect not is_pressed(tab)
}

test "with a finger and a key both down, the water runs until the last is gone" {
  tab = open_court()
  call_jury(tab)
  Hand.finger.go_down(tab, spot_in(tab, "canvas", 300.0, 300.0))
  tab.press("space")
  wait(1s)
  tab.cancel_touch()
  wait(1s)
  expect water(tab) == "19.0s"
}

test "leaving the tab stops the spout" {
  tab = open_court()
  call_jury(tab)
  tab.key_down("space")
  wait(1s)
  tab.hide()
  wait(1m)
  tab.show()
  wait(1s)
  expect water(tab) == "19.0s"
}

// The key would come up in another window, where the page can't hear it.
test "when the window loses the focus, the spout stops, though the page still shows" {
  tab = open_court()
  call_jury(tab)
  tab.focus("Hold to speak")
  tab.key_down("space")
  wait(1s)
  expect is_pressed(tab)

  // The button is the last control, so Tab takes the focus out to the browser's own.
  tab.press("tab")
  expect not is_pressed(tab)
  wait(1s)
  expect water(tab) == "19.0s"
}

// While the browser's menu is open, or a Mac's Command key is down, the page doesn't hear a key
// come up. So here the space bar never does.
test "the spout stops when a menu or the Command key would hide the end of a press" {
  tab = open_court()
  call_jury(tab)
  tab.key_down("space")
  wait(1s)
  if each(true, false) { tab.right_click(css(".tally")) } else { tab.press("meta") }
  wait(1s)
  expect water(tab) == "19.0s"
}

test "a touch on the picture calls the jury, and spends no water" {
  tab = open_court()
  Hand.finger.go_down(tab, sky(tab))
  wait(3s)
  expect tab.is_visible("Hold to speak") and water(tab) == "20.0s"
}

test "other keys, and the browser's shortcuts, spend no water" {
  tab = open_court()
  call_jury(tab)
  for keys in [["a", "shift"], ["control", "space"], ["alt", "enter"], ["meta", "space"]] {
    for key in keys { tab.key_down(key) }
    wait(500ms)
    for key in keys { tab.key_up(key) }
    expect water(tab) == "20.0s"
  }
}

test "a right click on the picture leaves the charge up, and a left click calls the jury" {
  tab = open_court()
  tab.right_click(css("canvas"))
  expect tab.texts(css("#button")) == ["Call the jury"]
  tab.click(css("canvas"))
  expect tab.texts(css("#button")) == ["Hold to speak"]
}

test "the picture takes no press during Show me, or after a verdict" {
  set_time_limit(120s)
  tab = open_court()
  tab.set_frame_rate(4)
  tab.click("Show me")
  wait(3s)
  Hand.mouse.press(tab, sky(tab))
  tab.click("Plead it yourself")
  speak(tab, 26s)
  Hand.mouse.press(tab, sky(tab))
  expect tab.texts(css("h2, #button")) == ["Guilty", "Plead again"]
}
