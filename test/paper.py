#!/usr/bin/env python3
"""Has a browser measure the sheets that $PROGRAM fits to paper, each as full as its street allows.

It also measures pages with an example, on those papers and without one, and keys without one.
An argument says how many seeds to try for each paper.
"""
import itertools
import json
import math
import re
from pathlib import Path

from harness import FONTS, run_in_browser, run_program, seeds, skip_without_chromium

# The options, the paper's width, height and margin, and how many sheets the fullest key takes.
PAPERS = [
    ("-p A3 -l", 420, 297, 10, 1),
    ("-p A4 -b", 210, 297, 10, 1),
    ("-p letter -l", 279, 216, 10, 1),
    ("-p A5 --margin 25", 148, 210, 25, 2),
    ("-p 80x147 --margin 0", 80, 147, 0, 2),
    ("-p 89x165 -l --margin 0", 165, 89, 0, 2),
    ("-p 2000x2000 --margin 0", 2000, 2000, 0, 1),
]
HAIR = 0.02  # The browser places things to a 64th of a pixel, and a pixel is 0.26 mm.

# For each font and each sheet, lists what's printed, with its box in millimeters from the corner.
MEASURE = """
const MM = 96 / 25.4;
function measure(sheet, font) {
  const paper = sheet.getBoundingClientRect();
  const printed = "text, circle, path, .answer, svg rect[fill=none]";
  const marks = [...sheet.querySelectorAll(printed)].map(each => {
    each.style.fontFamily = font;
    const box = each.getBBox(), to = each.getScreenCTM();
    const edge = each.matches("circle, path, .answer") ? each.getAttribute("stroke-width") / 2 : 0;
    const corner = (x, y) => [(to.a * x + to.e - paper.x) / MM, (to.d * y + to.f - paper.y) / MM];
    return {
      tag: each.tagName,
      text: each.textContent,
      size: each.getAttribute("font-size") * to.a / MM,
      isOnPicture: each.parentNode.querySelector(":scope > svg") != null,
      isRing: each.matches(".answer"),
      isNumber: each.matches("text[fill]"),
      box: [...corner(box.x - edge, box.y - edge),
            ...corner(box.x + box.width + edge, box.y + box.height + edge)],
    };
  });
  return {size: [paper.width / MM, paper.height / MM], marks};
}
onload = () => {
  const sheets = [...document.querySelectorAll("body > svg")];
  document.body.textContent = JSON.stringify(fonts.map(font => sheets.map(each => measure(each, font))));
};
"""


def measure(files):
    page = "<style>body > svg {position: absolute}</style>"
    page += f"<script>const fonts = {json.dumps(FONTS)};{MEASURE}</script>"
    return run_in_browser(page + "".join(file.read_text() for file in files))


def make_fullest(options):
    """Returns the printed lines."""
    room = re.search(r"room for (\d+)", run_program(f"{options} -n 99", exit_code=1))[1]
    return run_program(f"{options} -n {room}").splitlines()


def overlap(a, b):
    return all(min(a[at + 2], b[at + 2]) - max(a[at], b[at]) > HAIR for at in [0, 1])


def check_sheet(sheet, width, height, margin, where):
    assert math.dist(sheet["size"], [width, height]) < HAIR, f"wrong size, {where}"
    for mark in sheet["marks"]:
        left, top, right, bottom = mark["box"]
        assert min(left, top, width - right, height - bottom) > margin - HAIR, f"{mark}, {where}"
        if mark["tag"] == "text" and not mark["isOnPicture"]:
            assert mark["size"] > 2.499, f"{mark} is too small, {where}"
    # A number lies on its badge, and rings lie on their picture.
    for a, b in itertools.combinations([each for each in sheet["marks"] if not each["isNumber"]], 2):
        if not all(each["isOnPicture"] or each["tag"] == "rect" for each in [a, b]):
            assert not overlap(a["box"], b["box"]), f"{a} runs into {b}, {where}"


def picture_widths(sheet):
    return [each["box"][2] - each["box"][0] for each in sheet["marks"] if each["tag"] == "rect"]


def words(sheet):
    return " ".join(each["text"] for each in sheet["marks"] if each["text"] and not each["isOnPicture"])


def check_paper(options, width, height, margin, key_sheets):
    first_line, *answers, _ = make_fullest(options)
    heading = f"Answers {first_line.removesuffix(' in the second picture')} In the second picture: "
    sentences = " ".join(re.sub(r"\.(.*) \(.*", r"\1", each) for each in answers)
    labeled = int(re.search(r"(\d+) mm", first_line)[1])
    files = [Path("menu", name) for name in ["page.svg", "key.svg", "key-continued.svg"]]
    assert [file.exists() for file in files] == [True, True, key_sheets == 2], options
    for font, (page, *keys) in zip(FONTS, measure(files[: 1 + key_sheets]), strict=True):
        where = f"{options}, in {font or 'its own font'}"
        for sheet in [page, *keys]:
            check_sheet(sheet, width, height, margin, where)
        assert [abs(each - labeled) < HAIR for each in picture_widths(page)] == [True, True], where
        assert [each > 70 - HAIR for each in picture_widths(keys[0])] == [True, True], where
        between = " This key is continued on the next sheet. " + heading
        assert " ".join(map(words, keys)).replace(between, " ") == heading + sentences, where
    check_examples(f"{options} -n {len(answers)}", margin)


def check_plain_key(where):
    """Measures the key that was last saved, which was made without paper."""
    for font, [sheet] in zip(FONTS, measure([Path("menu/key.svg")]), strict=True):
        lines = [each for each in sheet["marks"] if each["tag"] == "text" and not each["isNumber"]]
        circles = [each for each in sheet["marks"] if each["tag"] == "circle"]
        for line, circle in itertools.product(lines, circles):
            assert not overlap(line["box"], circle["box"]), f"{circle} runs into {line}, {where}, {font}"


def check_examples(options, margin):
    """Tries the rings that reach furthest to each side, of those on the key that was last saved."""
    found = re.findall(r'"answer" cx="(.*?)" cy="(.*?)" r="(.*?)"', Path("menu/key.svg").read_text())
    rings = [tuple(map(float, each)) for each in found[: len(found) // 2]]
    boxes = [(x - r - 3.5, y - r - 3.5, x + r + 3.5, y + r + 3.5) for x, y, r in rings]
    outermost = [pick(boxes, key=lambda box: box[at]) for at, pick in enumerate([min, min, max, max])]
    pages = [Path(f"example-{at}.svg") for at in range(4)]
    for box, page in zip(outermost, pages):
        run_program(f"{options} -e {boxes.index(box) + 1}")
        Path("menu/page.svg").replace(page)
    for font, sheets in zip(FONTS, measure(pages), strict=True):
        for box, sheet in zip(outermost, sheets, strict=True):
            check_example(sheet, box, margin, f"{options}, {box}, in {font or 'its own font'}")


def check_example(sheet, on_key, margin, where):
    """`on_key` is the box around the key's ring, in a picture's own units."""
    width, height = sheet["size"]
    rings = [each for each in sheet["marks"] if each["isRing"]]
    pictures = [each for each in sheet["marks"] if each["tag"] == "rect"]
    assert len(rings) == 2, where
    for ring, picture in zip(rings, pictures, strict=True):
        left, top, right, bottom = ring["box"]
        assert min(left, top, width - right, height - bottom) > margin - HAIR, f"{ring}, {where}"
        for other in sheet["marks"]:
            if other["tag"] in ["text", "path", "rect"] and other is not picture:
                assert not overlap(ring["box"], other["box"]), f"{ring} runs into {other}, {where}"
        # It reaches no further than the key's, and as far within the picture.
        unit = (picture["box"][2] - picture["box"][0]) / 1200
        for at, (drawn, whole) in enumerate(zip(ring["box"], on_key)):
            ends = [whole, min(max(whole, 0), [1200, 800][at % 2])]
            low, high = sorted(picture["box"][at % 2] + unit * each for each in ends)
            assert low - HAIR < drawn < high + HAIR, f"{ring} isn't the key's, {where}"


skip_without_chromium()
for at in seeds(1):
    for options, *paper in PAPERS:
        check_paper(f"-m 2027-09 {options} -s {at - 2**63}", *paper)
    count = len(make_fullest(f"-m 2027-09 -s {at}")) - 1
    check_plain_key(f"-m 2027-09 -s {at} -n {count}")
    check_examples(f"-m 2027-09 -s {at} -n {count}", 0)

for options in ["-m 2027-02 -s 41", "-m 2029-02 -s 13 -w 112 -n 12"]:  # These have high rings.
    run_program(options)
    check_plain_key(options)
