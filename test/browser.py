#!/usr/bin/env python3
"""Checks the saved files as a browser draws them, with none of the program's own measuring.

The program is $PROGRAM. An argument says how many seeds to try for each kind of page.
"""
import base64
import html
import itertools
import json
import math
import os
import re
import shutil
import subprocess
import sys
from pathlib import Path
from xml.etree import ElementTree

SVG = "{http://www.w3.org/2000/svg}"
KINDS = [(7, 120, False), (7, 120, True), (18, 150, False), (5, 90, True)]  # count, mm, black

# Draws each pair at two pixels to the unit. It reports the area and span of what differs clearly in
# each ring, the pixels that differ outside them all, and the pixels that have any color.
COMPARE = """
const W = 2400, H = 1600;
function pixels(image) {
  const context = new OffscreenCanvas(W, H).getContext("2d", {willReadFrequently: true});
  context.drawImage(image, 0, 0, W, H);
  return context.getImageData(0, 0, W, H).data;
}
function compare(rings, at) {
  const a = pixels(document.images[2 * at]), b = pixels(document.images[2 * at + 1]);
  const found = rings.map(() => ({area: 0, left: W, right: 0, top: H, bottom: 0}));
  let stray = 0, colored = 0;
  for (let i = 0; i < a.length; i += 4) {
    if (a[i] != a[i + 1] || a[i] != a[i + 2] || b[i] != b[i + 1] || b[i] != b[i + 2]) colored++;
    const gap = Math.max(
      Math.abs(a[i] - b[i]), Math.abs(a[i + 1] - b[i + 1]), Math.abs(a[i + 2] - b[i + 2]));
    if (gap == 0) continue;
    const x = (i / 4 % W) / 2, y = Math.floor(i / 4 / W) / 2;
    const box = found[rings.findIndex(([cx, cy, r]) => Math.hypot(x - cx, y - cy) <= r)];
    if (!box) { stray++; continue; }
    if (gap < 32) continue;
    box.area += 0.25;
    box.left = Math.min(box.left, x); box.right = Math.max(box.right, x + 0.5);
    box.top = Math.min(box.top, y); box.bottom = Math.max(box.bottom, y + 0.5);
  }
  const sizes = found.map(box => [box.area, Math.max(box.right - box.left, box.bottom - box.top)]);
  return {stray, colored, sizes};
}
onload = () => { document.body.textContent = JSON.stringify(puzzles.map(compare)); };
"""


def rings_on_key(folder):
    """Returns each ring's center, and the radii of its line's inner and outer edges."""
    rings = []
    for circle in ElementTree.parse(folder / "key.svg").iter(SVG + "circle"):
        if circle.get("class") == "answer":
            x, y, r, line = (float(circle.get(name)) for name in ["cx", "cy", "r", "stroke-width"])
            rings.append((x, y, r - line / 2, r + line / 2))
    half = len(rings) // 2
    assert rings[:half] == rings[half:], "the key's two pictures have different rings"
    return rings[:half]


def compare_in_browser(folders):
    page = f"<script>const puzzles = {json.dumps([rings_on_key(f) for f in folders])};{COMPARE}</script>"
    for folder, name in itertools.product(folders, ["first.svg", "second.svg"]):
        encoded = base64.b64encode((folder / name).read_bytes()).decode()
        page += f"<img hidden src='data:image/svg+xml;base64,{encoded}'>"
    Path("compare.html").write_text(page)
    command = ["chromium", "--headless", "--no-sandbox", "--disable-gpu", "--user-data-dir=profile"]
    command += ["--dump-dom", Path("compare.html").resolve().as_uri()]
    dom = subprocess.run(command, capture_output=True, text=True, check=True, timeout=120).stdout
    return json.loads(html.unescape(re.search(r"<body>(.*)</body>", dom, re.S)[1]))


def check_seed(seed):
    folders = [Path(f"puzzle-{at}") for at in range(len(KINDS))]
    for at, (count, width, is_black) in enumerate(KINDS):
        options = f"-m 2027-0{at + 1} -s {seed} -n {count} -w {width}".split() + ["-b"] * is_black
        subprocess.run([os.environ["PROGRAM"], folders[at], *options], check=True, stdout=subprocess.DEVNULL)

    for kind, folder, seen in zip(KINDS, folders, compare_in_browser(folders), strict=True):
        count, width, is_black = kind
        where = f"seed {seed}, {kind}: {seen}"
        page_text = "".join(ElementTree.parse(folder / "page.svg").getroot().itertext())
        rings = rings_on_key(folder)
        assert f"find {count} differences" in page_text and len(rings) == count, where
        for a, b in itertools.combinations(rings, 2):
            assert math.dist(a[:2], b[:2]) > a[3] + b[3], f"rings overlap, {where}"
        assert seen["stray"] == 0, f"a difference has no ring, {where}"
        assert (seen["colored"] == 0) == is_black, f"wrong inks, {where}"
        mm = width / 1200
        for area, span in seen["sizes"]:
            assert area * mm * mm >= (3 if is_black else 6), f"too little shows, {where}"
            # The program measures a length to the nearest unit.
            assert (span + 1) * mm >= 4, f"too short, {where}"


if not shutil.which("chromium"):
    Path(os.environ["SKIP_FILE"]).write_text("chromium isn't installed")
    sys.exit(0)

for seed in range(int(sys.argv[1]) if len(sys.argv) > 1 else 3):
    check_seed(seed)
