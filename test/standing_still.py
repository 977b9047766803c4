#!/usr/bin/env -S python3 -B
"""Nothing in the picture moves behind the calendar, and a key that really repeats chooses no night."""
from chromium import SPACE, open_court, wait_until

PICTURE = "document.querySelector('canvas').toDataURL()"
IS_CALENDAR_OPEN = "document.querySelector('.calendar') != null"

with open_court("--window-size=1280,800") as tab:
    tab.call_jury()
    tab.call("Input.dispatchKeyEvent", type="keyDown", **SPACE)
    wait_until(lambda: tab.water() < 20, "no water ran")

    tab.click(".tonight")
    before = tab.run(PICTURE)
    tab.call("Input.dispatchKeyEvent", type="keyDown", autoRepeat=True, **SPACE)
    tab.call("Input.dispatchKeyEvent", type="keyUp", **SPACE)
    tab.wait_for_frames(20)
    assert tab.run(IS_CALENDAR_OPEN), "letting go of Space closed the calendar"
    assert tab.run(PICTURE) == before, "the picture moved"

    tab.click(".close")
    assert not tab.is_spout_open(), "the button wasn't let go"
    assert tab.run(PICTURE) != before, "the court didn't carry on"
    tab.call("Input.dispatchKeyEvent", type="keyDown", **SPACE)
    assert tab.is_spout_open(), "the space bar doesn't open the spout"
