#!/usr/bin/env -S python3 -B
"""Nothing in the picture moves behind the calendar, and a key that really repeats chooses no night."""
from chromium import open_court, wait_until

PICTURE = "document.querySelector('canvas').toDataURL()"
IS_CALENDAR_OPEN = "document.querySelector('.calendar') != null"
SPACE = {"key": " ", "code": "Space", "text": " ", "windowsVirtualKeyCode": 32}


def click(tab, selector):
    box = tab.run(f"document.querySelector('{selector}').getBoundingClientRect().toJSON()")
    for kind in ["mousePressed", "mouseReleased"]:
        tab.call("Input.dispatchMouseEvent", type=kind, button="left", clickCount=1,
                 x=box["x"] + box["width"] / 2, y=box["y"] + box["height"] / 2)
    tab.wait_for_frames(3)


with open_court("--window-size=1280,800") as tab:
    tab.call_jury()
    tab.call("Input.dispatchKeyEvent", type="keyDown", **SPACE)
    wait_until(lambda: tab.run("document.querySelector('.water').textContent") != "20.0s", "no water ran")

    click(tab, ".tonight")
    before = tab.run(PICTURE)
    tab.call("Input.dispatchKeyEvent", type="keyDown", autoRepeat=True, **SPACE)
    tab.call("Input.dispatchKeyEvent", type="keyUp", **SPACE)
    tab.wait_for_frames(20)
    assert tab.run(IS_CALENDAR_OPEN), "letting go of Space closed the calendar"
    assert tab.run(PICTURE) == before, "the picture moved"

    click(tab, ".close")
    assert not tab.is_spout_open(), "the button wasn't let go"
    assert tab.run(PICTURE) != before, "the court didn't carry on"
    tab.call("Input.dispatchKeyEvent", type="keyDown", **SPACE)
    assert tab.is_spout_open(), "the space bar doesn't open the spout"
