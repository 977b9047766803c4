#!/usr/bin/env -S python3 -B
"""A browser wipes every canvas when its graphics are reset, and the picture has to come back."""
from chromium import open_court, wait_until

# These keep the canvases on a GPU, which is drawn in software.
ON_A_GPU = ["--enable-gpu", "--use-gl=angle", "--use-angle=swiftshader", "--ignore-gpu-blocklist",
            "--enable-gpu-rasterization"]

SKY = "[...document.querySelector('canvas').getContext('2d').getImageData(300, 230, 1, 1).data]"


def reset_graphics(tab):
    tab.run("restored = false; addEventListener('contextrestored', () => restored = true, true)")
    tab.call("Browser.crashGpuProcess")
    wait_until(lambda: tab.run("restored"), "the canvas wasn't reset")
    tab.wait_for_frames(3)


with open_court(*ON_A_GPU) as tab:
    tab.call_jury()
    tab.wait_for_frames(3)
    reset_graphics(tab)
    red, _, blue, _ = tab.run(SKY)
    assert blue > red, "the sky has gone"
