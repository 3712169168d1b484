#!/usr/bin/env -S python3 -B
"""Opens pages in Chromium, to measure them with real lettering. Lengths are in millimeters."""
import os
import shutil
import subprocess
from pathlib import Path

from chromium import Chromium

ADVICE = "Stuck, or going round in circles? Lift your pencil and begin again at START."
RULES = [
    "Take any smooth turn.",
    "No sharp corners, no reversing.",
    "Keep to your lane at a bridge.",
]
CASES = [("easy", 3), ("easy", 1), ("medium", 2), ("hard", 7), ("fiendish", 2**64 - 1)]

# Every shape on the page, from the bottom up. A box is [left, top, right, bottom], with its stroke.
SHAPES = """[...document.querySelectorAll(":not(svg, g)")].filter(it => it.getBBox).map(it => {
  const box = it.getBoundingClientRect(), style = getComputedStyle(it), scale = it.getScreenCTM().a;
  const pen = style.stroke == "none" ? 0 : parseFloat(style.strokeWidth) * scale / 2;
  const mm = pixels => pixels * 25.4 / 96;
  return {
    box: [box.left - pen, box.top - pen, box.right + pen, box.bottom + pen].map(mm),
    words: it.textContent,
    size: mm(parseFloat(style.fontSize) * scale),
    ink: [style.fill, style.fillOpacity, style.opacity, style.visibility, style.fontWeight],
  };
})"""


def is_near(lengths, expected, tolerance):
    return all(abs(a - b) <= tolerance for a, b in zip(lengths, expected, strict=True))


def gap(a, b):
    return max(a[0] - b[2], b[0] - a[2], a[1] - b[3], b[1] - a[3])


def margin(inner, outer):
    return min(inner[0] - outer[0], inner[1] - outer[1], outer[2] - inner[2], outer[3] - inner[3])


def check_advice(paper, shapes):
    [advice] = [shape for shape in shapes if shape["words"] == ADVICE]
    assert margin(advice["box"], paper["box"]) >= 10, advice
    for shape in shapes:
        assert shape is advice or gap(advice["box"], shape["box"]) >= 2, (advice, shape)

    for words in RULES:
        [rule] = [shape for shape in shapes if shape["words"] == words]
        assert advice["size"] >= rule["size"] and advice["ink"] == rule["ink"], (advice, rule)


def check_page(browser, file):
    browser.open(file)
    paper, *shapes = browser.evaluate(SHAPES)
    assert is_near(paper["box"], [0, 0, 210, 297], 0.01), paper
    if file == "maze.svg":
        check_advice(paper, shapes)
    else:
        assert not any("Stuck" in shape["words"] for shape in shapes)


def main():
    if not shutil.which("chromium"):
        Path(os.environ["SKIP_FILE"]).write_text("chromium isn't installed")
        return

    with Chromium() as browser:
        for level, seed in CASES:
            options = f"--level {level} --seed {seed} --out maze.svg --key key.svg"
            subprocess.run([os.environ["PROGRAM"], *options.split()], check=True)
            for file in ["maze.svg", "key.svg"]:
                print(f"{file} of {level} {seed}", flush=True)
                check_page(browser, file)


main()
