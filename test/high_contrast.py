#!/usr/bin/env python3
"""Reads the built page's pixels under forced colors, which a page test can't turn on."""
import contextlib
import functools
import http.server
import json
import os
import shutil
import signal
import subprocess
import sys
import tempfile
import threading
import time

LEAST_CONTRAST = 4.5

# This runs in the page. A box's paper is its commonest color, and its ink is the one furthest from
# that.
READ_PIXELS = """async (png, boxes) => {
  const picture = await createImageBitmap(new Blob([Uint8Array.from(atob(png), c => c.charCodeAt(0))]));
  const canvas = new OffscreenCanvas(picture.width, picture.height).getContext("2d");
  canvas.drawImage(picture, 0, 0);
  const linear = n => n <= 10 ? n / 255 / 12.92 : ((n / 255 + 0.055) / 1.055) ** 2.4;
  const light = c => 0.2126 * linear(c & 255) + 0.7152 * linear(c >> 8 & 255) + 0.0722 * linear(c >> 16 & 255) + 0.05;
  return boxes.map(box => {
    const sides = [box.x, box.y, box.width, box.height].map(n => n * devicePixelRatio);
    const counts = new Map();
    for (const color of new Uint32Array(canvas.getImageData(...sides).data.buffer)) {
      counts.set(color, (counts.get(color) ?? 0) + 1);
    }
    const paper = [...counts].sort((a, b) => b[1] - a[1])[0][0];
    const ratios = [...counts.keys()].map(color => light(color) / light(paper));
    return { paper, contrast: Math.max(...ratios, 1 / Math.min(...ratios)) };
  });
}"""

# This runs in the page too. It finds each row of text that is on screen and isn't covered.
FIND_TEXT = """() => {
  const found = [], nodes = document.createTreeWalker(document.body, NodeFilter.SHOW_TEXT);
  while (nodes.nextNode()) {
    const text = nodes.currentNode.data.trim(), parent = nodes.currentNode.parentElement;
    if (!/\\w/.test(text) || parent.closest(".sr-only, :disabled")) continue;
    const range = new Range();
    range.selectNode(nodes.currentNode);
    for (const box of range.getClientRects()) {
      const is_on_top = x => parent.contains(document.elementFromPoint(x, box.y + box.height / 2));
      if (box.width > 2 && is_on_top(box.left + 1) && is_on_top(box.right - 1)) found.push({ text, ...box.toJSON() });
    }
  }
  return found;
}"""


class Tab:
    """One page in Chromium, driven over its debugging pipe."""

    def __init__(self, browser):
        self.browser, self.session, self.count, self.unread = browser, None, 0, b""
        target = self.send("Target.createTarget", url="about:blank")["targetId"]
        self.session = self.send("Target.attachToTarget", targetId=target, flatten=True)["sessionId"]

    def send(self, method, **params):
        self.count += 1
        message = {"id": self.count, "method": method, "params": params}
        if self.session:
            message["sessionId"] = self.session
        self.browser.stdin.write(json.dumps(message).encode() + b"\0")
        self.browser.stdin.flush()
        while True:
            while b"\0" not in self.unread:
                self.unread += self.browser.stdout.read1(1 << 20) or sys.exit("Chromium stopped.")
            text, self.unread = self.unread.split(b"\0", 1)
            reply = json.loads(text)
            if reply.get("id") == self.count:
                assert "result" in reply, reply
                return reply["result"]

    def call(self, function, *arguments):
        expression = f"({function})(...{json.dumps(arguments)})"
        reply = self.send("Runtime.evaluate", expression=expression, awaitPromise=True, returnByValue=True)
        assert "exceptionDetails" not in reply, reply
        return reply["result"].get("value")

    def box(self, selector):
        while not self.call("s => !!document.querySelector(s)", selector):
            time.sleep(0.05)
        return self.call("s => document.querySelector(s).getBoundingClientRect().toJSON()", selector)

    def mouse(self, kind, x, y, **details):
        self.send("Input.dispatchMouseEvent", type=kind, x=x, y=y, **details)

    def click(self, selector):
        box = self.box(selector)
        for kind in ["mousePressed", "mouseReleased"]:
            self.mouse(kind, box["x"] + box["width"] / 2, box["y"] + box["height"] / 2, button="left", clickCount=1)
        time.sleep(0.6)  # Or the next click could be dropped as half of a double click.

    def read_pixels(self, boxes):
        return self.call(READ_PIXELS, self.send("Page.captureScreenshot")["data"], boxes)


@contextlib.contextmanager
def open_drill(chromium, address, theme):
    with tempfile.TemporaryDirectory(ignore_cleanup_errors=True) as profile:
        # Chromium reads descriptor 3 and writes 4. It only sees this site, and as root has no sandbox.
        command = ["sh", "-c", 'exec "$@" 3<&0 4>&1 >/dev/null 2>&1', "sh", chromium, "--headless",
                   "--remote-debugging-pipe", f"--user-data-dir={profile}"]
        if os.geteuid() == 0:
            command.append("--no-sandbox")
        with subprocess.Popen(command, stdin=subprocess.PIPE, stdout=subprocess.PIPE) as browser:
            try:
                tab = Tab(browser)
                media = {"forced-colors": "active", "prefers-color-scheme": theme, "prefers-reduced-motion": "reduce"}
                tab.send("Emulation.setEmulatedMedia", features=[{"name": k, "value": v} for k, v in media.items()])
                tab.send("Emulation.setDeviceMetricsOverride", width=1366, height=1500, deviceScaleFactor=2, mobile=False)
                tab.send("Page.navigate", url=address)
                yield tab
            finally:
                browser.terminate()


def check_picked_line(tab):
    tab.click(".line-sunday")
    parts = [".line-sunday .title", ".line-sunday .amount", "#sigma-sunday svg"]
    for pointer in ["on the line", "elsewhere"]:
        for part, seen in zip(parts, tab.read_pixels([tab.box(part) for part in parts])):
            if seen["contrast"] < LEAST_CONTRAST:
                yield f"{part} has a contrast of {seen['contrast']:.1f}, with the pointer {pointer}"
        tab.mouse("mouseMoved", 0, 0)

    lines = tab.call("() => [...document.querySelectorAll('.line')].map(e => e.getBoundingClientRect().toJSON())")
    papers = [seen["paper"] for seen in tab.read_pixels(lines)]
    if len(papers) != 12 or papers.count(papers[2]) != 1:
        yield "the picked line doesn't stand out from the other eleven"


def check_every_text(tab):
    """Plays the opening case through each thing that the page can show, and reads all of it."""
    for selector, typed in [
        (".line-take_home", ""), ("#sigma-tax", ""), (".question button + button", ""), (".hint", ""),
        ('[aria-label="Sum to work out"]', "5.5 x 18.40"), (".line-sunday", "101.20"), (".line-basic", "-1"),
        (".line-sunday", "202.40"), ('[role="tab"]:last-of-type', ""), (".logbook header button", ""),
    ]:
        tab.click(selector)
        if typed:
            tab.send("Input.insertText", text=typed)
            tab.send("Input.dispatchKeyEvent", type="keyDown", key="Enter", text="\r", windowsVirtualKeyCode=13)
            tab.send("Input.dispatchKeyEvent", type="keyUp", key="Enter", windowsVirtualKeyCode=13)
            time.sleep(0.6)

        boxes = tab.call(FIND_TEXT)
        assert boxes, f"nothing shows after {selector}"
        for box, seen in zip(boxes, tab.read_pixels(boxes)):
            if seen["contrast"] < LEAST_CONTRAST:
                yield f"“{box['text']}” has a contrast of {seen['contrast']:.1f}, after {selector}"


class QuietHandler(http.server.SimpleHTTPRequestHandler):
    def log_message(self, *_):
        pass


def main():
    names = [os.environ.get("CHROME"), os.environ.get("CHROME_PATH"), "chromium", "chromium-browser", "google-chrome"]
    chromium = next((name for name in names if name and shutil.which(name)), None)
    if not chromium:
        with open(os.environ["SKIP_FILE"], "w") as reason:
            reason.write("This needs Chromium.")
        return

    signal.signal(signal.SIGALRM, lambda *_: sys.exit("This took too long."))
    signal.alarm(300)
    server = http.server.ThreadingHTTPServer(("127.0.0.1", 0), functools.partial(QuietHandler, directory=os.environ["SITE"]))
    threading.Thread(target=server.serve_forever, daemon=True).start()

    faults = []
    for theme in ["light", "dark"]:
        with open_drill(chromium, f"http://127.0.0.1:{server.server_port}/", theme) as tab:
            for check in [check_picked_line, check_every_text]:
                faults += [f"{theme}: {fault}" for fault in check(tab)]
    sys.exit("\n".join(faults) or None)


if __name__ == "__main__":
    main()
