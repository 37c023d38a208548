#!/usr/bin/env python3
"""Checks that the picture comes back when the browser's graphics restart.

Each game is played twice, once undisturbed, and the two have to look the same.
"""
from chromium import open_tab

# These put the canvas on a GPU that's drawn in software, and let that crash again and again.
GPU = [
    "--use-gl=angle", "--use-angle=swiftshader", "--enable-unsafe-swiftshader", "--enable-gpu",
    "--ignore-gpu-blocklist", "--enable-gpu-rasterization", "--disable-gpu-process-crash-limit",
]

# Every fourth pixel each way. They're read from a copy, since reading takes a canvas off the GPU.
PIXELS = """{
  const pen = new OffscreenCanvas(pond.width >> 2, pond.height >> 2)
    .getContext('2d', {willReadFrequently: true})
  pen.imageSmoothingEnabled = false
  pen.drawImage(pond, 0, 0, pen.canvas.width, pen.canvas.height);
  [...pen.getImageData(0, 0, pen.canvas.width, pen.canvas.height).data]
}"""

NEXT_RESTORATION = """void (restoration = new Promise((resolve, reject) => {
  pond.addEventListener('contextrestored', resolve)
  setTimeout(() => reject('the canvas was never restored'), 60000)
}))"""


def restart(tab):
    tab.run(NEXT_RESTORATION)
    tab.send("Browser.crashGpuProcess")
    tab.run("restoration")


def look(tab):
    tab.wait(0.2)
    return tab.score(), tab.run(PIXELS)


def with_three_aboard(tab, restart):
    tab.tap(".welcome button")
    tab.touch("Start", (0, (250, 270)))
    tab.wait(3)
    tab.touch("End")
    tab.wait(4)
    assert tab.score() == ["3 / 24", "0:05.7"], tab.score()
    restart(tab)
    yield "on the bank", look(tab)


def check(tab, game):
    tab.visit(645, 540, is_phone=True)
    undisturbed = dict(game(tab, lambda tab: None))
    tab.visit(645, 540, is_phone=True)
    for when, (score, pixels) in game(tab, restart):
        right_score, right_pixels = undisturbed[when]
        assert score == right_score, f"{when}, the score is {score}"
        wrong = sum(part != right for part, right in zip(pixels, right_pixels, strict=True))
        assert wrong == 0, f"{when}, {wrong / len(pixels):.1%} of the picture is wrong"


with open_tab(*GPU) as tab:
    check(tab, with_three_aboard)
