#!/usr/bin/env python3
"""Checks the differences and their rings in a browser's pixels, with none of the program's measuring.

An argument says how many seeds to try for each kind of page.
"""
import base64
import itertools
import json
import math
import re
from pathlib import Path
from xml.etree import ElementTree

from harness import run_in_browser, run_program, seeds, skip_without_chromium

SVG = "{http://www.w3.org/2000/svg}"
KINDS = [(7, 120, False), (7, 120, True), (18, 150, False), (5, 90, True)]  # count, mm, black
FILES = ["first.svg", "second.svg", "key.svg"]

# Draws each pair at two pixels to the unit. It reports the area and span of what differs clearly in
# each ring, the pixels that differ outside them all, and the pixels that have any color. It also
# draws the key, and counts the gaps where a ring isn't over that same place in one of its pictures.
COMPARE = """
const W = 2400, H = 1600;
function pixels(image) {
  const context = new OffscreenCanvas(W, H).getContext("2d", {willReadFrequently: true});
  context.drawImage(image, 0, 0, W, H);
  return context.getImageData(0, 0, W, H).data;
}
function gapsOnKey(image, {rings, size, corners, ink}) {
  const context = new OffscreenCanvas(...size).getContext("2d", {willReadFrequently: true});
  context.drawImage(image, 0, 0, ...size);
  return corners.flatMap(([left, top]) => rings.map(([cx, cy, inner, outer]) => {
    let gaps = 0;
    for (let step = 0; step < 36; step++) {
      const r = (inner + outer) / 2, angle = step * Math.PI / 18;
      const x = Math.floor(left + cx + r * Math.cos(angle)), y = Math.floor(top + cy + r * Math.sin(angle));
      if (context.getImageData(x, y, 1, 1).data.join() != ink.join()) gaps++;
    }
    return gaps;
  }));
}
function compare(key, at) {
  const rings = key.rings;
  const a = pixels(document.images[3 * at]), b = pixels(document.images[3 * at + 1]);
  const found = rings.map(() => ({area: 0, left: W, right: 0, top: H, bottom: 0}));
  let stray = 0, colored = 0;
  for (let i = 0; i < a.length; i += 4) {
    if (a[i] != a[i + 1] || a[i] != a[i + 2] || b[i] != b[i + 1] || b[i] != b[i + 2]) colored++;
    const gap = Math.max(
      Math.abs(a[i] - b[i]), Math.abs(a[i + 1] - b[i + 1]), Math.abs(a[i + 2] - b[i + 2]));
    if (gap == 0) continue;
    const x = (i / 4 % W) / 2, y = Math.floor(i / 4 / W) / 2;
    const box = found[rings.findIndex(([cx, cy, r]) => Math.hypot(x - cx, y - cy) <= r)];
    if (!box) { stray++; continue; }
    if (gap < 32) continue;
    box.area += 0.25;
    box.left = Math.min(box.left, x); box.right = Math.max(box.right, x + 0.5);
    box.top = Math.min(box.top, y); box.bottom = Math.max(box.bottom, y + 0.5);
  }
  const sizes = found.map(box => [box.area, Math.max(box.right - box.left, box.bottom - box.top)]);
  return {stray, colored, sizes, gaps: gapsOnKey(document.images[3 * at + 2], key)};
}
onload = () => { document.body.textContent = JSON.stringify(puzzles.map(compare)); };
"""


def rings_on_key(folder):
    """Returns each ring's center, and the radii of its line's inner and outer edges."""
    rings = []
    for circle in ElementTree.parse(folder / "key.svg").iter(SVG + "circle"):
        if circle.get("class") == "answer":
            x, y, r, line = (float(circle.get(name)) for name in ["cx", "cy", "r", "stroke-width"])
            rings.append((x, y, r - line / 2, r + line / 2))
    half = len(rings) // 2
    assert rings[:half] == rings[half:], "the key's two pictures have different rings"
    return rings[:half]


def key_layout(folder, is_black):
    key = ElementTree.parse(folder / "key.svg").getroot()
    return {
        "rings": rings_on_key(folder),
        "size": [int(number) for number in key.get("viewBox").split()[2:]],
        "corners": [(int(each.get("x")), int(each.get("y"))) for each in key.findall(f".//{SVG}svg")],
        "ink": [0, 0, 0, 255] if is_black else [0xC8, 0x10, 0x4B, 255],
    }


def numbers_on_key(folder):
    """Returns the numbers on the first picture's rings, each with the center of its badge."""
    layer = ElementTree.parse(folder / "key.svg").find(f".//{SVG}g[@transform]")
    return [
        (int(label.text), (float(badge.get("cx")), float(badge.get("cy"))))
        for badge, label in itertools.pairwise(layer)
        if label.tag == SVG + "text"
    ]


def compare_in_browser(folders):
    keys = [key_layout(folder, is_black) for folder, (_, _, is_black) in zip(folders, KINDS)]
    page = f"<script>const puzzles = {json.dumps(keys)};{COMPARE}</script>"
    for folder, name in itertools.product(folders, FILES):
        encoded = base64.b64encode((folder / name).read_bytes()).decode()
        page += f"<img hidden src='data:image/svg+xml;base64,{encoded}'>"
    return run_in_browser(page)


def check_seed(seed):
    folders = [Path(f"puzzle-{at}") for at in range(len(KINDS))]
    for at, (count, width, is_black) in enumerate(KINDS):
        options = f"-m 2027-0{at + 1} -s {seed} -n {count} -w {width}" + " -b" * is_black
        answers = run_program(options, folders[at])
        (folders[at] / "answers.txt").write_text(answers)

    for kind, folder, seen in zip(KINDS, folders, compare_in_browser(folders), strict=True):
        count, width, is_black = kind
        where = f"seed {seed}, {kind}: {seen}"
        page_text = "".join(ElementTree.parse(folder / "page.svg").getroot().itertext())
        rings = rings_on_key(folder)
        assert f"find {count} differences" in page_text and len(rings) == count, where
        for a, b in itertools.combinations(rings, 2):
            assert math.dist(a[:2], b[:2]) > a[3] + b[3], f"rings overlap, {where}"
        assert seen["stray"] == 0, f"a difference has no ring, {where}"
        assert (seen["colored"] == 0) == is_black, f"wrong inks, {where}"
        # A ring's number touches it, and may cover a few of its 36 points.
        assert len(seen["gaps"]) == 2 * count and max(seen["gaps"]) <= 6, f"a ring is astray, {where}"
        numbers = numbers_on_key(folder)
        assert [number for number, _ in numbers] == list(range(1, count + 1)), where
        for number, spot in numbers:
            nearest = min(rings, key=lambda ring: math.dist(spot, ring[:2]) - ring[3])
            assert nearest == rings[number - 1], f"{number} is by another ring, {where}"

        mm = width / 1200
        printed = re.findall(r"\((\d+)% shows, (\d+) mm across", (folder / "answers.txt").read_text())
        for (area, span), (percent, across) in zip(seen["sizes"], printed, strict=True):
            # The program leaves out faint changes, so it may say less than is seen here, but not more.
            assert 50 <= int(percent) <= 100, f"{percent}% is printed, {where}"
            assert 4 <= int(across) <= (span + 1) * mm + 0.5, f"{across} mm is printed, {where}"
            assert area * mm * mm >= (3 if is_black else 6), f"too little shows, {where}"
            # The program measures a length to the nearest unit.
            assert (span + 1) * mm >= 4, f"too short, {where}"


skip_without_chromium()
for seed in seeds(3):
    check_seed(seed)
