#!/usr/bin/env python3
"""Has a browser measure the sheets that $PROGRAM fits to paper, each as full as its street allows.

It also measures their outermost examples. An argument says how many seeds to try for each paper.
"""
import itertools
import math
import re
from pathlib import Path

from harness import FONTS, seeds, skip_without_chromium
from marks import HAIR, check_examples, make_fullest, measure, overlap

# The options, the paper's width, height and margin, and how many sheets the fullest key takes.
PAPERS = [
    ("-p A3 -l", 420, 297, 10, 1),
    ("-p A4 -b", 210, 297, 10, 1),
    ("-p letter -l", 279, 216, 10, 1),
    ("-p A5 --margin 25", 148, 210, 25, 2),
    ("-p 80x147 --margin 0", 80, 147, 0, 2),
    ("-p 89x165 -l --margin 0", 165, 89, 0, 2),
    ("-p 2000x2000 --margin 0", 2000, 2000, 0, 1),
]


def check_sheet(sheet, width, height, margin, where):
    assert math.dist(sheet["size"], [width, height]) < HAIR, f"wrong size, {where}"
    for mark in sheet["marks"]:
        left, top, right, bottom = mark["box"]
        assert min(left, top, width - right, height - bottom) > margin - HAIR, f"{mark}, {where}"
        if mark["tag"] == "text" and not mark["isOnPicture"]:
            assert mark["size"] > 2.499, f"{mark} is too small, {where}"
    # A number lies on its badge, and rings lie on their picture.
    for a, b in itertools.combinations([each for each in sheet["marks"] if not each["isNumber"]], 2):
        if not all(each["isOnPicture"] or each["tag"] == "rect" for each in [a, b]):
            assert not overlap(a["box"], b["box"]), f"{a} runs into {b}, {where}"


def picture_widths(sheet):
    return [each["box"][2] - each["box"][0] for each in sheet["marks"] if each["tag"] == "rect"]


def words(sheet):
    return " ".join(each["text"] for each in sheet["marks"] if each["text"] and not each["isOnPicture"])


def check_paper(options, width, height, margin, key_sheets):
    first_line, *answers, _ = make_fullest(options)
    heading = f"Answers {first_line.removesuffix(' in the second picture')} In the second picture: "
    sentences = " ".join(re.sub(r"\.(.*) \(.*", r"\1", each) for each in answers)
    labeled = int(re.search(r"(\d+) mm", first_line)[1])
    files = [Path("menu", name) for name in ["page.svg", "key.svg", "key-continued.svg"]]
    assert [file.exists() for file in files] == [True, True, key_sheets == 2], options
    for font, (page, *keys) in zip(FONTS, measure(files[: 1 + key_sheets]), strict=True):
        where = f"{options}, in {font or 'its own font'}"
        for sheet in [page, *keys]:
            check_sheet(sheet, width, height, margin, where)
        assert [abs(each - labeled) < HAIR for each in picture_widths(page)] == [True, True], where
        assert [each > 70 - HAIR for each in picture_widths(keys[0])] == [True, True], where
        between = " This key is continued on the next sheet. " + heading
        assert " ".join(map(words, keys)).replace(between, " ") == heading + sentences, where
    check_examples(f"{options} -n {len(answers)}", margin)


skip_without_chromium()
for at in seeds(1):
    for options, *paper in PAPERS:
        check_paper(f"-m 2027-09 {options} -s {at - 2**63}", *paper)
