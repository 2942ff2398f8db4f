"""Has a browser measure what's printed on a sheet, for with_paper.py and without_paper.py."""
import json
import re
from pathlib import Path

from harness import FONTS, run_in_browser, run_program

HAIR = 0.02  # The browser places things to a 64th of a pixel, and a pixel is 0.26 mm.

# For each font and each sheet, lists what's printed, with its box in millimeters from the corner.
MEASURE = """
const MM = 96 / 25.4;
function measure(sheet, font) {
  const paper = sheet.getBoundingClientRect();
  const printed = "text, circle, path, .answer, svg rect[fill=none]";
  const marks = [...sheet.querySelectorAll(printed)].map(each => {
    each.style.fontFamily = font;
    const box = each.getBBox(), to = each.getScreenCTM();
    const edge = each.matches("circle, path, .answer") ? each.getAttribute("stroke-width") / 2 : 0;
    const corner = (x, y) => [(to.a * x + to.e - paper.x) / MM, (to.d * y + to.f - paper.y) / MM];
    return {
      tag: each.tagName,
      text: each.textContent,
      size: each.getAttribute("font-size") * to.a / MM,
      isOnPicture: each.parentNode.querySelector(":scope > svg") != null,
      isRing: each.matches(".answer"),
      isNumber: each.matches("text[fill]"),
      box: [...corner(box.x - edge, box.y - edge),
            ...corner(box.x + box.width + edge, box.y + box.height + edge)],
    };
  });
  return {size: [paper.width / MM, paper.height / MM], marks};
}
onload = () => {
  const sheets = [...document.querySelectorAll("body > svg")];
  document.body.textContent = JSON.stringify(fonts.map(font => sheets.map(each => measure(each, font))));
};
"""


def measure(files):
    page = "<style>body > svg {position: absolute}</style>"
    page += f"<script>const fonts = {json.dumps(FONTS)};{MEASURE}</script>"
    return run_in_browser(page + "".join(file.read_text() for file in files))


def make_fullest(options):
    """Returns the printed lines."""
    room = re.search(r"room for (\d+)", run_program(f"{options} -n 99", exit_code=1))[1]
    return run_program(f"{options} -n {room}").splitlines()


def overlap(a, b):
    return all(min(a[at + 2], b[at + 2]) - max(a[at], b[at]) > HAIR for at in [0, 1])


def check_examples(options, margin):
    """Tries the rings that reach furthest to each side, of those on the key that was last saved."""
    found = re.findall(r'"answer" cx="(.*?)" cy="(.*?)" r="(.*?)"', Path("menu/key.svg").read_text())
    rings = [tuple(map(float, each)) for each in found[: len(found) // 2]]
    boxes = [(x - r - 3.5, y - r - 3.5, x + r + 3.5, y + r + 3.5) for x, y, r in rings]
    outermost = [pick(boxes, key=lambda box: box[at]) for at, pick in enumerate([min, min, max, max])]
    pages = [Path(f"example-{at}.svg") for at in range(4)]
    for box, page in zip(outermost, pages):
        run_program(f"{options} -e {boxes.index(box) + 1}")
        Path("menu/page.svg").replace(page)
    for font, sheets in zip(FONTS, measure(pages), strict=True):
        for box, sheet in zip(outermost, sheets, strict=True):
            check_example(sheet, box, margin, f"{options}, {box}, in {font or 'its own font'}")


def check_example(sheet, on_key, margin, where):
    """`on_key` is the box around the key's ring, in a picture's own units."""
    width, height = sheet["size"]
    rings = [each for each in sheet["marks"] if each["isRing"]]
    pictures = [each for each in sheet["marks"] if each["tag"] == "rect"]
    assert len(rings) == 2, where
    for ring, picture in zip(rings, pictures, strict=True):
        left, top, right, bottom = ring["box"]
        assert min(left, top, width - right, height - bottom) > margin - HAIR, f"{ring}, {where}"
        for other in sheet["marks"]:
            if other["tag"] in ["text", "path", "rect"] and other is not picture:
                assert not overlap(ring["box"], other["box"]), f"{ring} runs into {other}, {where}"
        # It reaches no further than the key's, and as far within the picture.
        unit = (picture["box"][2] - picture["box"][0]) / 1200
        for at, (drawn, whole) in enumerate(zip(ring["box"], on_key)):
            ends = [whole, min(max(whole, 0), [1200, 800][at % 2])]
            low, high = sorted(picture["box"][at % 2] + unit * each for each in ends)
            assert low - HAIR < drawn < high + HAIR, f"{ring} isn't the key's, {where}"
