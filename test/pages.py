#!/usr/bin/env -S python3 -B
"""Opens pages in Chromium, to measure them on screen and in print. Lengths are in millimeters."""
import base64
import os
import re
import shutil
import subprocess
import zlib
from pathlib import Path

from chromium import Chromium

ADVICE = "Stuck, or going round in circles? Lift your pencil and begin again at START."
WORD_ADVICE = "Stuck, or going round in circles? Rub out your letters and begin again at START."
PROMPT = "Pick up each letter the first time you drive over it. What's the secret word?"
RULES = [
    "Take any smooth turn.",
    "No sharp corners, no reversing.",
    "Keep to your lane at a bridge.",
]
PAPERS = {"A4": (210, 297), "Letter": (215.9, 279.4)}
CASES = [("easy", 3), ("easy", 1), ("medium", 2), ("hard", 7), ("fiendish", 2**64 - 1)]

# The last has the widest letters, and those that hang lowest.
WORD_CASES = [("easy", 1, "CARROT"), ("medium", 2, "STRAWBERRY"), ("fiendish", 0, "WMQJWMQJAZ")]

# Every shape on the page, from the bottom up. A box is [left, top, right, bottom], with its stroke.
SHAPES = """[...document.querySelectorAll(":not(svg, g)")].filter(it => it.getBBox).map(it => {
  const box = it.getBoundingClientRect(), style = getComputedStyle(it), scale = it.getScreenCTM().a;
  const pen = style.stroke == "none" ? 0 : parseFloat(style.strokeWidth) * scale / 2;
  const mm = pixels => pixels * 25.4 / 96;
  return {
    kind: it.tagName,
    box: [box.left - pen, box.top - pen, box.right + pen, box.bottom + pen].map(mm),
    words: it.textContent,
    size: mm(parseFloat(style.fontSize) * scale),
    ink: [style.fill, style.fillOpacity, style.opacity, style.visibility, style.fontWeight],
  };
})"""


# How far each sign's letter reaches from its middle, as a share of the radius inside its rim.
REACHES = """[...document.querySelectorAll("circle + text")].map(it => {
  const canvas = new OffscreenCanvas(400, 400).getContext("2d"), style = getComputedStyle(it);
  const disc = it.previousSibling;
  const inside = disc.r.baseVal.value - disc.getAttribute("stroke-width") / 2;
  canvas.setTransform(4, 0, 0, 4, 200, 200);
  Object.assign(canvas, { font: `${style.fontSize} ${style.fontFamily}`, textAlign: "center" });
  canvas.fillText(it.textContent, 0, it.getAttribute("y"));
  const pixels = canvas.getImageData(0, 0, 400, 400).data;
  let reach = 0;
  for (let at = 0; at < 400 * 400; at++) {
    if (pixels[4 * at + 3]) reach = Math.max(reach, Math.hypot(at % 400 - 200, at / 400 - 200) / 4);
  }
  return reach / inside;
})"""


def is_near(lengths, expected, tolerance):
    return all(abs(a - b) <= tolerance for a, b in zip(lengths, expected, strict=True))


def gap(a, b):
    return max(a[0] - b[2], b[0] - a[2], a[1] - b[3], b[1] - a[3])


def margin(inner, outer):
    return min(inner[0] - outer[0], inner[1] - outer[1], outer[2] - inner[2], outer[3] - inner[3])


def check_legible(text, shapes):
    for words in RULES:
        [rule] = [shape for shape in shapes if shape["words"] == words]
        assert text["size"] >= rule["size"] and text["ink"] == rule["ink"], (text, rule)


def check_line(words, paper, shapes):
    [line] = [shape for shape in shapes if shape["words"] == words]
    assert margin(line["box"], paper["box"]) >= 10, line
    for shape in shapes:
        assert shape is line or gap(line["box"], shape["box"]) >= 2, (line, shape)

    check_legible(line, shapes)


def check_word(browser, word, is_key, shapes):
    meadow = next(shape["box"] for shape in shapes if shape["kind"] == "rect")
    letters = [shape for shape in shapes if len(shape["words"]) == 1]
    on_signs = [letter for letter in letters if margin(letter["box"], meadow) > 0]
    for letter in on_signs:
        check_legible(letter, shapes)

    reaches = browser.evaluate(REACHES)
    assert len(reaches) == len(on_signs) >= len(word), on_signs
    assert 0.5 < min(reaches) <= max(reaches) < 1, reaches

    # A box is measured with its outline, of 0.3 mm. It's still 8 mm inside that on US Letter.
    boxes = [shape for shape in shapes if shape["kind"] == "rect" and shape["box"][1] > meadow[3]]
    written = []
    for box in boxes:
        left, top, right, bottom = box["box"]
        assert abs((right - left) - (bottom - top)) < 0.01 and (right - left - 0.6) * 0.94 >= 8, box
        near = [shape for shape in shapes if shape is not box and gap(box["box"], shape["box"]) < 1]
        assert all(margin(shape["box"], box["box"]) > 0.3 for shape in near), (box, near)
        written.append([shape["words"] for shape in near])

    assert written == [[letter] if is_key else [] for letter in word], written


def print_on_one_sheet(browser, width, height, settings):
    """Returns the PDF's drawing commands."""
    inches = {"paperWidth": width / 25.4, "paperHeight": height / 25.4}
    pdf = base64.b64decode(browser.call("Page.printToPDF", **inches, **settings)["data"])
    sheets = re.findall(rb"/Contents (\d+) 0 R", pdf)
    assert len(sheets) == 1, f"{len(sheets)} sheets"
    stream = re.search(rb"\n%s 0 obj.*?stream\n(.*?)\nendstream" % sheets[0], pdf, re.DOTALL)
    return zlib.decompress(stream[1]).decode()


def printed_boxes(drawing):
    """Returns the box that the sheet is clipped to, and the one that the page's white fills."""
    before, _ = drawing.split("\n0 0 2100 2970 re\n")

    def operands(command):  # Chromium draws in 300ths of an inch.
        words = re.findall(rf"(.*) {command}\n", before)[-1].split()
        return [float(word) * 25.4 / 300 for word in words]

    x, y, width, height = operands("re")
    across, _, _, down, left, top = operands("cm")
    return [x, y, x + width, y + height], [left, top, left + 2100 * across, top + 2970 * down]


def check_print(drawing, width, height, shapes):
    # Chromium rounds the paper to whole pixels, which are 0.26 mm.
    clip, page = printed_boxes(drawing)
    scale = height / 297
    side = (width - 210 * scale) / 2
    assert is_near(page, [side, 0, width - side, height], 0.26), page
    assert margin(page, clip) >= -0.26, (page, clip)

    # Each line of words is there, and nothing is so near the edge that a printer would miss it.
    assert drawing.count("\nBT\n") == sum(1 for shape in shapes if shape["words"])
    for shape in shapes:
        assert margin(shape["box"], [0, 0, 210, 297]) * scale >= 8, shape


def check_page(browser, file, caption, word):
    browser.open(file)
    paper, *shapes = browser.evaluate(SHAPES)
    assert is_near(paper["box"], [0, 0, 210, 297], 0.01), paper
    if file == "maze.svg":
        check_line(WORD_ADVICE if word else ADVICE, paper, shapes)
    else:
        assert not any("Stuck" in shape["words"] for shape in shapes)

    if word:
        check_line(PROMPT, paper, shapes)
        check_word(browser, word, file == "key.svg", shapes)

    # The print dialog asks for headers and footers unless they're turned off.
    assert any(shape["words"] == caption for shape in shapes)
    for name, size in PAPERS.items():
        for settings in [{}, {"displayHeaderFooter": True}]:
            print(f"  on {name} with {settings}", flush=True)
            check_print(print_on_one_sheet(browser, *size, settings), *size, shapes)


def main():
    if not shutil.which("chromium"):
        Path(os.environ["SKIP_FILE"]).write_text("chromium isn't installed")
        return

    with Chromium() as browser:
        for level, seed, word in [(*case, "") for case in CASES] + WORD_CASES:
            options = f"--level {level} --seed {seed} --out maze.svg --key key.svg"
            if word:
                options += f" --word {word}"
            subprocess.run([os.environ["PROGRAM"], *options.split()], check=True)
            for file in ["maze.svg", "key.svg"]:
                print(f"{file} of {level} {seed} {word}", flush=True)
                check_page(browser, file, f"Level: {level} · Seed: {seed}", word)


main()
