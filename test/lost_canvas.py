#!/usr/bin/env python3
"""Checks that the picture comes back when the browser's graphics restart.

Each game is played twice, once undisturbed, and the two have to look the same.
"""
import time

from chromium import open_tab

# These put the canvas on a GPU that's drawn in software, and let that crash again and again.
GPU = [
    "--use-gl=angle", "--use-angle=swiftshader", "--enable-unsafe-swiftshader", "--enable-gpu",
    "--ignore-gpu-blocklist", "--enable-gpu-rasterization", "--disable-gpu-process-crash-limit",
]

# Every fourth pixel each way. They're read from a copy, since reading takes a canvas off the GPU.
PIXELS = """{
  const pen = new OffscreenCanvas(pond.width >> 2, pond.height >> 2)
    .getContext('2d', {willReadFrequently: true})
  pen.imageSmoothingEnabled = false
  pen.drawImage(pond, 0, 0, pen.canvas.width, pen.canvas.height);
  [...pen.getImageData(0, 0, pen.canvas.width, pen.canvas.height).data]
}"""

# Keeps the page's canvases, even those that it never shows.
WATCH_CANVASES = """{
  const get_context = HTMLCanvasElement.prototype.getContext
  window.pens = new Set()
  HTMLCanvasElement.prototype.getContext = function (kind) {
    const willReadFrequently = this.id == 'pond' && window.keeps_pond_off_gpu
    const pen = get_context.call(this, kind, {willReadFrequently})
    this.oncontextlost = () => window.was_lost = true
    pens.add(pen)
    return pen
  }
}"""


def wait_until(tab, condition):
    deadline = time.monotonic() + 60
    while not tab.run(condition):
        assert time.monotonic() < deadline, f"it never happened that {condition}"
        time.sleep(0.02)


def restart(tab, meanwhile=lambda: None):
    tab.run("was_lost = false")
    tab.send("Browser.crashGpuProcess")
    wait_until(tab, "was_lost")
    meanwhile()
    wait_until(tab, "![...pens].some(pen => pen.isContextLost())")


def skip_restart(tab, meanwhile=lambda: None):
    meanwhile()


def look(tab):
    tab.wait(0.2)
    return tab.score(), tab.run(PIXELS)


def wait_unpainted(tab, seconds):
    """This GPU is slow, and an empty clip spares it the frames that nobody looks at."""
    tab.run("{ const pen = pond.getContext('2d'); pen.save(); pen.clip(new Path2D()) }")
    tab.wait(seconds)
    tab.run("pond.getContext('2d').restore()")


def with_three_aboard(tab, restart):
    tab.tap(".welcome button")
    tab.touch("Start", (0, (250, 270)))
    wait_unpainted(tab, 3)
    tab.touch("End")
    wait_unpainted(tab, 4)
    assert tab.score() == ["3 / 24", "0:05.7"], tab.score()
    restart(tab)
    yield "on the bank", look(tab)
    tab.touch("Start", (0, (200, 300)))
    tab.wait(0.4)
    yield "among the next dash's rings", look(tab)
    tab.touch("End")


def at_any_moment(tab, restart):
    def press(selector):
        tab.run(f"document.querySelector('{selector}').click()")
        tab.wait(0.1)

    wait_unpainted(tab, 1.3)
    restart(tab)  # With no frames meanwhile, as in a hidden tab.
    yield "during the lesson", look(tab)
    restart(tab, lambda: tab.wait(0.2))
    yield "the second time", look(tab)
    press('[aria-label="Pick a pond"]')
    restart(tab)
    yield "behind the menu", look(tab)
    restart(tab, lambda: press(".choices > :nth-child(4)"))
    tab.touch("Start", (0, (300, 270)))
    tab.wait(0.3)
    yield "on a pond that was picked meanwhile", look(tab)
    tab.touch("End")


def during_the_lesson(tab, restart):
    wait_unpainted(tab, 1.3)
    restart(tab)
    yield "when only the hidden canvases were on the GPU", look(tab)


def check(tab, game):
    tab.visit(645, 540, is_phone=True)
    undisturbed = dict(game(tab, skip_restart))
    tab.visit(645, 540, is_phone=True)
    for when, (score, pixels) in game(tab, restart):
        right_score, right_pixels = undisturbed[when]
        assert score == right_score, f"{when}, the score is {score}"

        # The GPU's rounding differs by up to 5 in 255 from run to run, even undisturbed.
        wrong = sum(abs(part - right) > 16 for part, right in zip(pixels, right_pixels, strict=True))
        assert wrong == 0, f"{when}, {wrong / len(pixels):.1%} of the picture is wrong"


with open_tab(*GPU) as tab:
    tab.send("Page.addScriptToEvaluateOnNewDocument", source=WATCH_CANVASES)
    check(tab, at_any_moment)
    check(tab, with_three_aboard)
    tab.send("Page.addScriptToEvaluateOnNewDocument", source="keeps_pond_off_gpu = true")
    check(tab, during_the_lesson)
