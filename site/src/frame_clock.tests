import test_tabs { wait }
import ./playing { call_jury, open_court, water }

with test_tabs

test "a second of speech is a second of water, on a slow screen or a fast one" {
  set_time_limit(120s)
  tab = open_court()
  call_jury(tab)
  tab.set_frame_rate(each(4, 25, 125))
  wait(500ms)
  tab.key_down("space")
  wait(1s)
  expect water(tab) == "19.0s"
}

test "a stalled frame costs about a quarter of a second of water, and the rest is never owed" {
  tab = open_court()
  call_jury(tab)
  tab.set_frame_rate(1)
  wait(1s)
  tab.key_down("space")

  // Five frames of 260 ms are 78 drops.
  wait(5s)
  expect water(tab) == "18.7s"
  tab.set_frame_rate(10)
  wait(1s)
  expect water(tab) == "17.7s"
}
