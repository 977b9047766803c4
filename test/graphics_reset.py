#!/usr/bin/env -S python3 -B
"""A browser wipes every canvas when its graphics are reset, and the picture has to come back."""
from chromium import open_court, wait_until

# These keep the canvases on a GPU, which is drawn in software and allowed to be slow.
ON_A_GPU = ["--enable-gpu", "--use-gl=angle", "--use-angle=swiftshader", "--ignore-gpu-blocklist",
            "--enable-gpu-rasterization", "--disable-gpu-watchdog"]

# The picture at a quarter of its width. Reading the canvas itself would take it off the GPU.
THUMBNAIL = """{
  const pen = new OffscreenCanvas(320, 160).getContext('2d')
  pen.drawImage(document.querySelector('canvas'), 0, 0, 320, 160)
  Array.from(pen.getImageData(0, 0, 320, 160).data)
}"""

# Two paintings of the same strokes have been seen to differ by 2 in 255.
ROUNDING = 4


def reset_graphics(tab):
    tab.run("restored = false; addEventListener('contextrestored', () => restored = true, true)")
    tab.call("Browser.crashGpuProcess")
    wait_until(lambda: tab.run("restored"), "the canvas wasn't reset")
    tab.wait_for_frames(3)


with open_court(*ON_A_GPU) as tab:
    tab.call_jury()
    tab.stop_the_clock()
    tab.wait_for_frames(3)
    before = tab.run(THUMBNAIL)
    sky = 4 * (57 * 320 + 75)
    assert before[sky + 2] > before[sky], "the sky isn't blue"

    for _ in range(2):
        reset_graphics(tab)
        after = tab.run(THUMBNAIL)
        changes = sum(abs(old - new) > ROUNDING for old, new in zip(before, after, strict=True))
        assert changes == 0, f"{changes} of the picture's {len(before)} values changed"
