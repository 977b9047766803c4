import test_tabs { css, wait }
import ./playing { call_jury, figures, open_court, water }

with test_tabs

test "water runs only while the space bar is held" {
  tab = open_court()
  call_jury(tab)
  expect figures(tab) == ["0", "3", "5", "20.0s"]
  tab.key_down("space")
  wait(1s)
  tab.key_up("space")
  wait(1s)
  expect water(tab) == "19.0s"
}

test "the press that calls the jury spends no water, however long it lasts" {
  tab = open_court()
  tab.key_down("space")
  wait(2s)
  tab.key_repeat("space")
  wait(1s)
  expect tab.is_visible("Hold to speak") and water(tab) == "20.0s"
}

test "a press that's dragged off the button still ends when it's let go" {
  tab = open_court()
  call_jury(tab)
  tab.hover("Hold to speak")
  tab.pointer_down()
  wait(1s)
  tab.point_at(css("canvas"), 20.0, 20.0)
  tab.pointer_up()
  wait(1s)
  expect water(tab) == "19.0s"
}

test "with a finger and a key both down, the water runs until the last is gone" {
  tab = open_court()
  call_jury(tab)
  tab.finger_down(css("canvas"), 300.0, 300.0)
  tab.press("space")
  wait(1s)
  tab.cancel_touch()
  wait(1s)
  expect water(tab) == "19.0s"
}

test "leaving the tab stops the spout" {
  tab = open_court()
  call_jury(tab)
  tab.key_down("space")
  wait(1s)
  tab.hide()
  wait(1m)
  tab.show()
  wait(1s)
  expect water(tab) == "19.0s"
}
