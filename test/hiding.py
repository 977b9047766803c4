#!/usr/bin/env -S python3 -B
"""A phone can hide a page without taking its focus. test_tabs always does both."""
from chromium import open_court

HIDE = """{
  Object.defineProperties(document, { hidden: { value: true }, visibilityState: { value: 'hidden' } })
  document.dispatchEvent(new Event('visibilitychange', { bubbles: true }))
}"""

with open_court() as tab:
    tab.call_jury()
    tab.stop_the_clock()
    tab.call("Input.dispatchKeyEvent", type="keyDown", key=" ", code="Space")
    assert tab.is_spout_open(), "the space bar doesn't open the spout"
    tab.run(HIDE)
    assert not tab.is_spout_open(), "the spout is still open"
