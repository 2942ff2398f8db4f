#!/usr/bin/env python3
"""Has Chromium print $PROGRAM's sheets to PDF, at 100% with its default margins, and measures them."""
import base64
import json
import os
import re
import shutil
import subprocess
import sys
import zlib
from pathlib import Path

# In millimeters, as a printer has them.
A4, A5, LETTER = (210, 297), (148, 210), (215.9, 279.4)
TOLERANCE = 0.5
POINT = 25.4 / 72


class Browser:
    """Talks to Chromium's DevTools, since its command line can't choose the paper."""

    def __enter__(self):
        command = "exec timeout 600 chromium --headless --no-sandbox --disable-gpu"
        command += " --user-data-dir=profile --remote-debugging-pipe 3<&0 4>&1 >/dev/null 2>&1"
        self.process = subprocess.Popen(command, shell=True, stdin=subprocess.PIPE, stdout=subprocess.PIPE)
        self.unread, self.session = b"", {}
        tab = self.call("Target.createTarget", url="about:blank")
        self.session = self.call("Target.attachToTarget", flatten=True, **tab)
        self.call("Page.enable")
        return self

    def __exit__(self, *_):
        self.session = {}
        self.send("Browser.close")
        self.process.wait()

    def send(self, method, **params):
        message = {"id": 1, "method": method, "params": params, **self.session}
        self.process.stdin.write(json.dumps(message).encode() + b"\0")
        self.process.stdin.flush()

    def receive(self):
        while b"\0" not in self.unread:
            more = self.process.stdout.read1()
            assert more, "the browser has stopped"
            self.unread += more
        text, self.unread = self.unread.split(b"\0", 1)
        message = json.loads(text)
        assert "error" not in message, message
        return message

    def call(self, method, **params):
        self.send(method, **params)
        while "result" not in (message := self.receive()):
            pass
        return message["result"]

    def print(self, file, paper):
        self.send("Page.navigate", url=file.resolve().as_uri())
        awaited = {"reply", "Page.loadEventFired"}
        while awaited:
            awaited.discard(self.receive().get("method", "reply"))
        short, long = sorted(side / 25.4 for side in paper)
        options = {"paperWidth": short, "paperHeight": long, "landscape": paper[0] > paper[1]}
        return base64.b64decode(self.call("Page.printToPDF", scale=1, **options)["data"])


def rectangles(pdf):
    """Returns what's drawn as a rectangle on the first sheet. Each is its size in its own units, and
    its left, top, width and height in millimeters."""
    paper_height = float(re.search(rb"/MediaBox \[0 0 \S+ (\S+)\]", pdf)[1])
    number = re.search(rb"/Contents (\d+) 0 R", pdf)[1]
    start = re.search(rb"\n%s 0 obj\n.*?stream\n" % number, pdf, re.S).end()
    steps = [line.split() for line in zlib.decompressobj().decompress(pdf[start:]).splitlines()]
    frames, found = [(1, -1, 0, paper_height)], []  # A PDF measures up from its foot.
    for (*numbers, verb), following in zip(steps, steps[1:]):
        across, down, left, top = frames[-1]
        if verb == b"q":
            frames.append(frames[-1])
        elif verb == b"Q":
            frames.pop()
        elif verb == b"cm":
            a, _, _, d, x, y = map(float, numbers)
            frames[-1] = (across * a, down * d, left + across * x, top + down * y)
        elif verb == b"re" and following in [[b"f"], [b"S"]]:
            x, y, width, height = map(float, numbers)
            box = [left + across * x, top + down * y, across * width, down * height]
            found.append(((width, height), [POINT * each for each in box]))
    return found


def is_near(measured, expected):
    return all(abs(a - b) <= TOLERANCE for a, b in zip(measured, expected, strict=True))


def make(options):
    """Returns the width on the label."""
    printed = subprocess.check_output([os.environ["PROGRAM"], "menu", *options.split()], text=True)
    return int(re.search(r"(\d+) mm", printed)[1])


def check_page(browser, options, paper, width):
    assert make(options) == width, options
    pdf = browser.print(Path("menu/page.svg"), paper)
    pictures = [box[2] for size, box in rectangles(pdf) if size == (1200, 800)]
    assert is_near(pictures, [width, width]), f"{options} prints pictures of {pictures} mm, for {width}"
    assert pdf.count(b"/MediaBox") == 1, f"{options} takes more than one sheet"


if not shutil.which("chromium"):
    Path(os.environ["SKIP_FILE"]).write_text("chromium isn't installed")
    sys.exit(0)

with Browser() as browser:
    check_page(browser, "-m 2027-03 -p A5", A5, 112)
    check_page(browser, "-m 2027-03 -p A4", A4, 177)
    check_page(browser, "-m 2027-03 -p letter", LETTER, 164)
    check_page(browser, "-m 2027-03 -p A5 -l", A5[::-1], 92)
    check_page(browser, "-m 2027-03", A5, 120)
