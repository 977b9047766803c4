#!/usr/bin/env -S python3 -B
"""Holds the button in ways that test_tabs can't: with two mouse buttons, or both Enter keys."""
import random

from chromium import open_court

KEYS = {"Space": " ", "Enter": "Enter", "NumpadEnter": "Enter"}
MOUSE_BUTTONS = {"left": 1, "right": 2}


class Hands:
    def __init__(self, tab):
        self.tab, self.down = tab, set()

    def toggle(self, control):
        """Presses a key or a mouse button if it's up, and lets go of it if it's down."""
        self.down ^= {control}
        if control in KEYS:
            kind = "keyDown" if control in self.down else "keyUp"
            self.tab.call("Input.dispatchKeyEvent", type=kind, key=KEYS[control], code=control)
        else:
            kind = "mousePressed" if control in self.down else "mouseReleased"
            buttons = sum(bit for button, bit in MOUSE_BUTTONS.items() if button in self.down)
            self.tab.call("Input.dispatchMouseEvent", type=kind, x=400, y=200, button=control,
                          buttons=buttons, clickCount=1)


with open_court("--window-size=1280,800") as tab:
    tab.call_jury()
    tab.stop_the_clock()
    hands, chance = Hands(tab), random.Random(399)
    speaking = set()
    for _ in range(200):
        # Letting go is likelier than pressing, so that the spout is often down to its last hold.
        control = chance.choice([*KEYS, *MOUSE_BUTTONS] + 3 * sorted(hands.down))
        hands.toggle(control)
        if control not in hands.down:
            speaking.discard(control)
        elif control in KEYS or "right" not in hands.down:
            speaking.add(control)

        assert tab.is_spout_open() == bool(speaking), f"after {control}, with {hands.down} down"
