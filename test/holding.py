#!/usr/bin/env -S python3 -B
"""Holds the button in ways that test_tabs can't: with two mouse buttons, or both Enter keys."""
from chromium import open_court

KEYS = {"Space": " ", "Enter": "Enter", "NumpadEnter": "Enter"}
MOUSE_BUTTONS = {"left": 1, "right": 2}


class Hands:
    def __init__(self, tab):
        self.tab, self.down = tab, set()

    def toggle(self, control):
        """Presses a key or a mouse button if it's up, and lets go of it if it's down."""
        self.down ^= {control}
        if control in KEYS:
            kind = "keyDown" if control in self.down else "keyUp"
            self.tab.call("Input.dispatchKeyEvent", type=kind, key=KEYS[control], code=control)
        else:
            kind = "mousePressed" if control in self.down else "mouseReleased"
            buttons = sum(bit for button, bit in MOUSE_BUTTONS.items() if button in self.down)
            self.tab.call("Input.dispatchMouseEvent", type=kind, x=400, y=200, button=control,
                          buttons=buttons, clickCount=1)


def is_spout_open(tab):
    tab.wait_for_frames(2)
    return tab.run("document.querySelector('#button').ariaPressed") == "true"


with open_court("--window-size=1280,800") as tab:
    tab.call_jury()
    hands = Hands(tab)
    for control in ["left", "right", "left"]:
        hands.toggle(control)
    assert not is_spout_open(tab), "the right button alone holds the spout open"
    hands.toggle("right")

    for control in ["Enter", "NumpadEnter", "NumpadEnter"]:
        hands.toggle(control)
    assert is_spout_open(tab), "one Enter key let go of the other's hold"
