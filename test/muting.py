#!/usr/bin/env -S python3 -B
"""No note is started while the sound is muted, and notes are once it isn't. test_tabs can't hear."""
from chromium import SPACE, open_court, wait_until

COUNT_NOTES = """{
  notes = 0
  const start = OscillatorNode.prototype.start
  OscillatorNode.prototype.start = function (time) { notes += 1; start.call(this, time) }
}"""

SOUND_BUTTON = ".docket .icon"


def sound_button_says(tab):
    return tab.run(f"document.querySelector('{SOUND_BUTTON}')?.ariaLabel")


def mute(tab):
    # The page is drawn before its code has started, so the first clicks may not be heard.
    if sound_button_says(tab) == "Mute":
        tab.click(SOUND_BUTTON)
    return sound_button_says(tab) == "Unmute"


def speak(tab, seconds):
    left = tab.water() - seconds
    tab.call("Input.dispatchKeyEvent", type="keyDown", **SPACE)
    wait_until(lambda: tab.water() <= left, "no water ran")
    tab.call("Input.dispatchKeyEvent", type="keyUp", **SPACE)


with open_court("--window-size=1280,800") as tab:
    wait_until(lambda: mute(tab), "the sound wasn't muted")
    tab.run(COUNT_NOTES)
    for kind in ["keyDown", "keyUp"]:
        tab.call("Input.dispatchKeyEvent", type=kind, **SPACE)
    speak(tab, 3)
    assert tab.run("notes") == 0, "a note was started while the sound was muted"

    tab.click(SOUND_BUTTON)
    speak(tab, 1)
    assert tab.run("notes") > 0, "no note was started after unmuting"

    # The browser's audio is running now, so only the setting keeps it quiet.
    tab.click(SOUND_BUTTON)
    tab.run("notes = 0")
    speak(tab, 1)
    assert tab.run("notes") == 0, "a note was started after muting again"
