#!/usr/bin/env python3
"""Has a browser lay out the picture's text in a real font, and checks that none overlaps or is cut off."""
import html
import itertools
import json
import os
import re
import shutil
import subprocess
import sys

import program

# These give the longest labels, the narrowest cells and the most crowded axes.
COMMANDS = [
    "--supply 3.3 --capacitance 200p --clock 400k --bits 1011_0010 1k 4k7 10k",
    "--supply 1.234m --capacitance 888.8n --data-capacitance 777.7n --clock 1 --bits 1 --setup 1s 888.8M",
    "--supply 888.8 --capacitance 1.234f --data-capacitance 2.345f --clock 250M --bits 1 1.234 888.8k",
    "--supply 1.234m --capacitance 1.888p --data-capacitance 8.888p --clock 230M --bits 1011011101 888.8",
    "--supply 5 --capacitance 200p --clock 201M --bits 0000000000 10k",
    f"--supply 5 --capacitance 200p --clock 7 --bits {'10' * 60} 1k",
    f"--supply 5 --capacitance 200p --clock 250M --bits {'10' * 150} 1k",
]

# With a mode, these give the longest header, and the longest result over the longest figures.
COMMANDS += [
    "--supply 3.3 --capacitance 200p --clock 400k --bits 1011_0010 --mode fast 1k 4k7 10k",
    "--supply 888.8 --capacitance 1.234f --clock 1 --bits 1 --mode standard --sink 888.8m --tolerance 0.0008888",
    f"--supply 5 --capacitance 1n --clock 1M --bits 1 --mode fast-plus --sink 888.8u --tolerance 0.{'0' * 200}1",
    "--supply 888.8 --capacitance 888.8n --data-capacitance 777.7n --clock 1M --bits 1 --mode fast-plus 888.8",
    "--supply 1.234m --capacitance 888.8n --data-capacitance 777.7n --clock 1 --bits 1 --mode fast 888.8M 1",
]

# With a step, these give labels that only just fit, ones that are thinned out, the longest, and a notice.
COMMANDS += [
    "--supply 3.3 --capacitance 200p --clock 400k --bits 1011_0010 --tick 1531n 1k",
    "--supply 3.3 --capacitance 200p --clock 400k --bits 1011_0010 --tick 1212n 1k",
    "--supply 3.3 --capacitance 200p --clock 400k --bits 1011_0010 --tick 500n --mode fast 1k",
    "--supply 3.3 --capacitance 200p --clock 1 --bits 1 --tick 1n 1k",
    f"--supply 3.3 --capacitance 200p --clock 1 --bits {'10' * 60} --tick 999999999n 1k",
    "--supply 3.3 --capacitance 200p --clock 1 --bits 1011_0010_11 --tick 1n --mode standard 1k",
]

MEASURE = """
const edges = element => {
  const box = element.getBoundingClientRect()
  return [box.left, box.top, box.right, box.bottom]
}
const pictures = [...document.querySelectorAll("svg")].map(svg =>
  [edges(svg), [...svg.querySelectorAll("text")].map(text => [text.textContent, edges(text)])])
document.body.textContent = JSON.stringify(pictures)
"""

browser = next(filter(None, map(shutil.which, ["chromium", "chromium-browser", "google-chrome"])), None)
if browser is None:
    with open(os.environ["SKIP_FILE"], "w") as reason:
        reason.write("it needs Chromium")
    sys.exit()

with open("page.html", "w", encoding="utf-8") as page:
    page.write("<!doctype html><meta charset='utf-8'><body>")
    for command in COMMANDS:
        done = program.run(command, exit_codes=[0, 3])
        assert done.exit_code == (3 if "--mode" in command and "  ok\n" not in done.stdout else 0)
        page.write(program.read_file())
    page.write(f"<script>{MEASURE}</script>")

# The browser's sandbox can't start in most containers, and it only opens the page above.
flags = ["--headless", "--no-sandbox", "--disable-background-networking", "--user-data-dir=profile"]
shown = subprocess.run(
    [browser, *flags, "--dump-dom", os.path.abspath("page.html")], check=True, capture_output=True, timeout=120
)
pictures = json.loads(html.unescape(re.search("<body>(.*)</body>", shown.stdout.decode(), re.DOTALL)[1]))

assert len(pictures) == len(COMMANDS)
for command, (paper, texts) in zip(COMMANDS, pictures):
    assert len(texts) > 30
    for text, (left, top, right, bottom) in texts:
        is_on_page = paper[0] <= left < right <= paper[2] and paper[1] <= top < bottom <= paper[3]
        assert is_on_page, f"{text!r} is cut off, with {command}"
    for (text, a), (other, b) in itertools.combinations(texts, 2):
        are_apart = a[2] <= b[0] or b[2] <= a[0] or a[3] <= b[1] or b[3] <= a[1]
        assert are_apart, f"{text!r} overlaps {other!r}, with {command}"
