#!/usr/bin/env python3
"""Has Chromium print $PROGRAM's sheets to PDF, at 100% with its default margins, and measures them.

An argument says how many papers and widths to draw at random.
"""
import base64
import json
import random
import re
import subprocess
import zlib
from pathlib import Path
from xml.etree import ElementTree

from harness import CHROMIUM, run_program, seeds, skip_without_chromium

# In millimeters, as a printer has them.
PAPERS = {"A3": (297, 420), "A4": (210, 297), "A5": (148, 210), "letter": (215.9, 279.4)}
TOLERANCE = 0.5
POINT = 25.4 / 72


class Browser:
    """Talks to Chromium's DevTools, since its command line can't choose the paper."""

    def __enter__(self):
        command = f"exec timeout 600 {CHROMIUM} --remote-debugging-pipe 3<&0 4>&1 >/dev/null 2>&1"
        self.process = subprocess.Popen(command, shell=True, stdin=subprocess.PIPE, stdout=subprocess.PIPE)
        self.unread, self.session = b"", {}
        tab = self.call("Target.createTarget", url="about:blank")
        self.session = self.call("Target.attachToTarget", flatten=True, **tab)
        self.call("Page.enable")
        return self

    def __exit__(self, *_):
        self.session = {}
        self.send("Browser.close")
        self.process.wait()

    def send(self, method, **params):
        message = {"id": 1, "method": method, "params": params, **self.session}
        self.process.stdin.write(json.dumps(message).encode() + b"\0")
        self.process.stdin.flush()

    def receive(self):
        while b"\0" not in self.unread:
            more = self.process.stdout.read1()
            assert more, "the browser has stopped"
            self.unread += more
        text, self.unread = self.unread.split(b"\0", 1)
        message = json.loads(text)
        assert "error" not in message, message
        return message

    def call(self, method, **params):
        self.send(method, **params)
        while "result" not in (message := self.receive()):
            pass
        return message["result"]

    def print(self, file, paper):
        self.send("Page.navigate", url=file.resolve().as_uri())
        awaited = {"reply", "Page.loadEventFired"}
        while awaited:
            awaited.discard(self.receive().get("method", "reply"))
        short, long = sorted(side / 25.4 for side in paper)
        options = {"paperWidth": short, "paperHeight": long, "landscape": paper[0] > paper[1]}
        return base64.b64decode(self.call("Page.printToPDF", scale=1, **options)["data"])


def rectangles(pdf):
    """Returns what's drawn as a rectangle on the first sheet. Each is its size in its own units, and
    its left, top, width and height in millimeters."""
    paper_height = float(re.search(rb"/MediaBox \[0 0 \S+ (\S+)\]", pdf)[1])
    number = re.search(rb"/Contents (\d+) 0 R", pdf)[1]
    start = re.search(rb"\n%s 0 obj\n.*?stream\n" % number, pdf, re.S).end()
    steps = [line.split() for line in zlib.decompressobj().decompress(pdf[start:]).splitlines()]
    frames, found = [(1, -1, 0, paper_height)], []  # A PDF measures up from its foot.
    for (*numbers, verb), following in zip(steps, steps[1:]):
        across, down, left, top = frames[-1]
        if verb == b"q":
            frames.append(frames[-1])
        elif verb == b"Q":
            frames.pop()
        elif verb == b"cm":
            a, _, _, d, x, y = map(float, numbers)
            frames[-1] = (across * a, down * d, left + across * x, top + down * y)
        elif verb == b"re" and following in [[b"f"], [b"S"]]:
            x, y, width, height = map(float, numbers)
            box = [left + across * x, top + down * y, across * width, down * height]
            found.append(((width, height), [POINT * each for each in box]))
    return found


def is_near(measured, expected):
    return all(abs(a - b) <= TOLERANCE for a, b in zip(measured, expected, strict=True))


def make(options):
    """Returns the width on the label, and the files that are meant for printing."""
    printed = run_program(options)
    files = [each for each in Path("menu").iterdir() if each.stem not in ["first", "second"]]
    return int(re.search(r"(\d+) mm", printed)[1]), sorted(files)


def sizes(file):
    """Returns a sheet's size in millimeters, and in its own units."""
    root = ElementTree.parse(file).getroot()
    in_mm = [float(root.get(name).removesuffix("mm")) for name in ["width", "height"]]
    return in_mm, tuple(map(float, root.get("viewBox").split()[2:]))


def check_print(browser, file, paper, labeled, where):
    """Checks that it's at full size on one sheet. Returns how far it is from each of the paper's edges."""
    pdf = browser.print(file, paper)
    assert pdf.count(b"/MediaBox") == 1, f"it takes more than one sheet, {where}"
    in_mm, in_units = sizes(file)
    drawn = rectangles(pdf)
    [(left, top, width, height)] = [box for size, box in drawn if size == in_units]
    assert is_near([width, height], in_mm), f"{in_mm} prints as {[width, height]}, {where}"
    if file.stem == "page":
        pictures = [box[2] for size, box in drawn if size == (1200, 800)]
        assert is_near(pictures, [labeled] * 2), f"{labeled} mm prints as {pictures}, {where}"
    return [left, top, paper[0] - left - width, paper[1] - top - height]


def check_fitted(browser, options, paper, sheets=2):
    """Each sheet covers the paper, so its only margins are its own, which with_paper.py measures."""
    labeled, files = make(options)
    assert len(files) == sheets, f"{options} saves {files}"
    for file in files:
        where = f"{file.name} of {options}"
        added = check_print(browser, file, paper, labeled, where)
        assert is_near(added, [0] * 4), f"margins of {added} are added, {where}"


def check_plain(browser, options):
    """Tries each sheet on the least paper that's allowed, and on each named one that's no less."""
    labeled, files = make(options)
    for file in files:
        least = [side + 10 for side in sizes(file)[0]]
        named = [paper[::turn] for paper in PAPERS.values() for turn in [1, -1]]
        for paper in [least, *(each for each in named if each[0] >= least[0] and each[1] >= least[1])]:
            where = f"{file.name} of {options}, on {paper}"
            margins = check_print(browser, file, paper, labeled, where)
            assert min(margins) >= 5 - TOLERANCE, f"the margins are {margins}, {where}"


def check_drawn(browser, seed):
    rng = random.Random(seed)
    puzzle = f"-m 2027-09 -s {seed} -n {rng.randint(2, 4)} {rng.choice(['', '-b', '-e 1'])}"
    margin, most = rng.randint(0, 25), rng.choice([300, 2000])
    paper = [rng.randint(least + 2 * margin, most) for least in rng.choice([(80, 147), (165, 89)])]
    check_fitted(browser, f"{puzzle} -p {paper[0]}x{paper[1]} --margin {margin}", paper)
    check_plain(browser, f"{puzzle} -w {rng.randint(60, most // 2)}")


skip_without_chromium()
with Browser() as browser:
    for name, paper in PAPERS.items():
        check_fitted(browser, f"-m 2027-03 -p {name}", paper)
        check_fitted(browser, f"-m 2027-03 -p {name} -l", paper[::-1])
    check_fitted(browser, "-m 2027-03 -n 10 -p 80x147 --margin 0", (80, 147), sheets=3)
    check_fitted(browser, "-m 2027-03 -p 2000x2000 --margin 0", (2000, 2000))
    check_plain(browser, "-m 2027-03")
    for seed in seeds(6):
        check_drawn(browser, seed)
