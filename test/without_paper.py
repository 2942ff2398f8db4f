#!/usr/bin/env python3
"""Has a browser measure the sheets that $PROGRAM makes without --paper: labels, keys and examples.

An argument says how many seeds to try.
"""
import itertools
import json
import re
from pathlib import Path

from harness import FONTS, run_in_browser, run_program, seeds, skip_without_chromium
from marks import check_examples, make_fullest, measure, overlap

# Measures every line of text on the sheets, in their own font and in others that a reader's computer
# might pick. It lists those that reach past an edge.
OVERFLOW = """
onload = () => {
  const lines = [...document.querySelectorAll("svg > g > text, svg > g > g:not([transform]) > text")];
  const cut = fonts.flatMap(font => lines.filter(line => {
    line.style.fontFamily = font;
    const box = line.getBBox(), sheet = line.ownerSVGElement.viewBox.baseVal;
    return box.x < 0 || box.y < 0 || box.x + box.width > sheet.width || box.y + box.height > sheet.height;
  }).map(line => [font, line.textContent]));
  const labels = lines.filter(line => line.textContent.includes(" mm, ")).length;
  document.body.textContent = JSON.stringify({labels, cut});
};
"""


def check_labels():
    label_seeds = [0, 12, 888888, 888888888888, -2**63]
    requests = list(itertools.product(label_seeds, [120, 2**63 - 1], ["", "-b"]))
    page = f"<script>const fonts = {json.dumps(FONTS)};{OVERFLOW}</script>"
    for seed, width, inks in requests:
        run_program(f"-m 2028-09 -s {seed} -n 10 -w {width} {inks}")
        for name in ["page.svg", "key.svg"]:
            # Only the viewBox is kept, since no browser can lay out the widest sheets.
            page += re.sub(r'(width|height)="[^"]*mm"', "", Path("menu", name).read_text())
    seen = run_in_browser(page)
    assert seen == {"labels": 2 * len(requests), "cut": []}, f"a line runs off its sheet: {seen}"


def check_key(where):
    """Measures the key that was last saved."""
    for font, [sheet] in zip(FONTS, measure([Path("menu/key.svg")]), strict=True):
        lines = [each for each in sheet["marks"] if each["tag"] == "text" and not each["isNumber"]]
        circles = [each for each in sheet["marks"] if each["tag"] == "circle"]
        for line, circle in itertools.product(lines, circles):
            assert not overlap(line["box"], circle["box"]), f"{circle} runs into {line}, {where}, {font}"


skip_without_chromium()
check_labels()
for seed in seeds(1):
    street = f"-m 2027-09 -s {seed}"
    fullest = f"{street} -n {len(make_fullest(street)) - 1}"
    check_key(fullest)
    check_examples(fullest, 0)

for options in ["-m 2027-02 -s 41", "-m 2029-02 -s 13 -w 112 -n 12"]:  # These have high rings.
    run_program(options)
    check_key(options)
