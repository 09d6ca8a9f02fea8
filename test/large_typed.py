#!/usr/bin/env python3
"""Runs the built program with --link on an article of 2 MB, and compares the article and the report
with those of a copy that was linked by hand."""
import os
import random
import re
import subprocess
import sys
from pathlib import Path

WORKS = int(sys.argv[1]) if len(sys.argv) > 1 else 3000
FIGURES = WORKS // 10
PROSE = "The stirrups of each beam yielded before the strut crushed, at 412.5 kN. " * 7
LEFT_TYPED = ["[4–2]", "Eurocode 2-[4]", "Fig. 2 to Fig. 4", "Fig. 3 of Lee", "[1]–[3 mm]", "[1, 2]"]
choices = random.Random(1)

paragraphs = []
for _ in range(WORKS):
    low, figure = choices.randint(1, WORKS - 9), choices.randint(1, FIGURES)
    ends = [f'<xref ref-type="bibr" rid="B{n}">{n}</xref>' for n in (low, low + choices.randint(1, 9))]
    panel = f'<xref ref-type="fig" rid="F{figure}">{figure}b</xref>'
    left = choices.choice(LEFT_TYPED)
    paragraphs.append(f"<p>{PROSE}See [{'–'.join(ends)}] on Fig. {panel}, but not {left}.</p>\n")

figures = [f'<fig id="F{n}"><label>Figure {n}</label></fig>\n' for n in range(1, FIGURES + 1)]
entries = [f'<ref id="B{n}"><label>{n}</label>Beams, part {n}.</ref>\n' for n in range(1, WORKS + 1)]
by_hand = "".join(["<article>", *paragraphs, *figures, "<ref-list>", *entries, "</ref-list></article>"])


def run(article, *options):
    Path("in.xml").write_text(article, encoding="utf-8")
    command = [os.environ["PROGRAM"], *options, "in.xml", "out.xml"]
    report = subprocess.run(command, check=True, stdout=subprocess.PIPE, encoding="utf-8").stdout
    return Path("out.xml").read_bytes(), report


expected, expected_report = run(by_hand)
article, report = run(re.sub("</?xref[^>]*>", "", by_hand), "--link", "--keep", "[1, 2]")
section = re.search(r"^Linked:\n(  .*\n)*", report, re.MULTILINE)[0]
assert article == expected
assert report.replace(section, "") == expected_report
assert section.count("  line ") == 2 * WORKS
