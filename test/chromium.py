"""Opens the built site in Chromium, for the scripts that need more of a browser than a page test has.

The page gets a frame only when a script asks for one, so a slow machine plays the same game.
"""
import contextlib
import functools
import http.server
import json
import os
import shutil
import subprocess
import tempfile
import threading

FRAMES_ON_REQUEST = """{
  const next_frame = requestAnimationFrame.bind(window)
  let waiting = new Map(), last_id = 0, now = 0
  window.requestAnimationFrame = callback => (waiting.set(++last_id, callback), last_id)
  window.cancelAnimationFrame = id => waiting.delete(id)
  window.pass_frames = async (count, milliseconds) => {
    for (; count > 0; count--) {
      await new Promise(next_frame)  // The browser may hold a finger's move back until then.
      now += milliseconds
      const due = waiting
      waiting = new Map()
      due.forEach(callback => callback(now))
    }
  }
}"""

# Has the browser decode a screenshot into rows of (red, green, blue).
DECODE = """async png => {
  const bitmap = await createImageBitmap(new Blob([Uint8Array.from(atob(png), it => it.charCodeAt(0))]))
  const pen = new OffscreenCanvas(bitmap.width, bitmap.height).getContext('2d')
  pen.drawImage(bitmap, 0, 0)
  const pixel = (x, y) => [...pen.getImageData(x, y, 1, 1).data.slice(0, 3)]
  return Array.from({length: bitmap.height}, (_, y) => Array.from({length: bitmap.width}, (_, x) => pixel(x, y)))
}"""


class QuietFiles(http.server.SimpleHTTPRequestHandler):
    def log_message(self, *_):
        pass


class Tab:
    """Speaks the DevTools protocol over the browser's pipes."""

    def __init__(self, browser, address):
        self.browser, self.address = browser, address
        self.last_id, self.session = 0, {}
        target = self.send("Target.createTarget", url="about:blank")
        self.session = self.send("Target.attachToTarget", flatten=True, **target)
        self.send("Page.enable")
        self.send("Page.addScriptToEvaluateOnNewDocument", source=FRAMES_ON_REQUEST)

    def receive(self):
        message = bytearray()
        while (byte := self.browser.stdout.read(1)) != b"\0":
            assert byte, "Chromium has gone"
            message += byte
        return json.loads(message)

    def send(self, method, **params):
        self.last_id += 1
        call = {"id": self.last_id, "method": method, "params": params, **self.session}
        self.browser.stdin.write(json.dumps(call).encode() + b"\0")
        self.browser.stdin.flush()
        while (reply := self.receive()).get("id") != self.last_id:
            pass
        assert "error" not in reply, f"{method}: {reply['error']}"
        return reply["result"]

    def run(self, script):
        reply = self.send("Runtime.evaluate", expression=script, awaitPromise=True, returnByValue=True)
        assert "exceptionDetails" not in reply, reply["exceptionDetails"]
        return reply["result"].get("value")

    def visit(self, width, height, is_phone=False):
        size = {"width": width, "height": height, "deviceScaleFactor": 1, "mobile": is_phone}
        self.send("Emulation.setDeviceMetricsOverride", **size)
        self.send("Emulation.setTouchEmulationEnabled", enabled=is_phone, maxTouchPoints=5)
        self.send("Page.navigate", url=self.address)
        while self.receive().get("method") != "Page.loadEventFired":
            pass
        self.wait(0.3)

    def wait(self, seconds):
        """Plays this much of the game, at ten frames a second."""
        self.run(f"pass_frames({round(seconds * 10)}, 100)")

    def boxes(self, selector):
        """Returns the left, top, width and height of each match."""
        return self.run(f"""[...document.querySelectorAll({json.dumps(selector)})]
            .map(element => element.getBoundingClientRect())
            .map(box => [box.x, box.y, box.width, box.height])""")

    def middle(self, selector):
        [(left, top, width, height)] = self.boxes(selector)
        return left + width / 2, top + height / 2

    def pixels(self, selector, margin=0):
        """Returns a screenshot of the one match and a margin round it, as rows of [red, green, blue]."""
        [(x, y, width, height)] = [map(round, box) for box in self.boxes(selector)]
        clip = {"x": x - margin, "y": y - margin, "width": width + 2 * margin, "height": height + 2 * margin}
        png = self.send("Page.captureScreenshot", clip={**clip, "scale": 1})["data"]
        return self.run(f"({DECODE})('{png}')")

    def score(self):
        return self.run("[...document.querySelectorAll('#aboard, #time')].map(it => it.textContent)")

    def mouse(self, kind, x, y):
        """`kind` is Pressed or Released."""
        self.send("Input.dispatchMouseEvent", type="mouse" + kind, x=x, y=y, button="left", clickCount=1)

    def click(self, selector):
        place = self.middle(selector)
        self.mouse("Pressed", *place)
        self.mouse("Released", *place)
        self.wait(0.2)

    def touch(self, kind, *fingers):
        """`kind` is Start, Move or End, and each finger is its number and its place."""
        points = [{"id": number, "x": x, "y": y} for number, (x, y) in fingers]
        self.send("Input.dispatchTouchEvent", type="touch" + kind, touchPoints=points)

    def tap(self, selector):
        self.touch("Start", (1, self.middle(selector)))
        self.touch("End")
        self.wait(0.2)


@contextlib.contextmanager
def open_tab(*flags):
    program = os.environ.get("CHROME") or os.environ.get("CHROME_PATH") or shutil.which("chromium")
    files = functools.partial(QuietFiles, directory=os.environ["SITE"])
    with (
        http.server.ThreadingHTTPServer(("127.0.0.1", 0), files) as server,
        tempfile.TemporaryDirectory(ignore_cleanup_errors=True) as profile,
    ):
        threading.Thread(target=server.serve_forever, daemon=True).start()
        flags += ("--headless", "--remote-debugging-pipe", f"--user-data-dir={profile}")
        if os.geteuid() == 0:
            flags += ("--no-sandbox",)  # Chromium has none for root.

        # Chromium takes its calls on descriptor 3, and answers on 4.
        command = ["sh", "-c", 'exec "$@" 3<&0 4>&1 </dev/null >/dev/null 2>&1', "sh", program, *flags]
        with subprocess.Popen(command, stdin=subprocess.PIPE, stdout=subprocess.PIPE) as browser:
            try:
                yield Tab(browser, f"http://127.0.0.1:{server.server_port}/")
            finally:
                browser.terminate()
                server.shutdown()
