#!/usr/bin/env python3
"""Runs the built program on an article far larger than any real one, and reads the result with
ElementTree alone, so that nothing of the program's judges it."""
import os
import random
import subprocess
import sys
import xml.etree.ElementTree as ElementTree

WORKS = int(sys.argv[1]) if len(sys.argv) > 1 else 3000
FIGURES = EQUATIONS = WORKS // 10
PROSE = "The stirrups of each beam yielded before the strut crushed, at 412.5 kN. " * 6
choices = random.Random(1)

# Every tenth work is listed twice.
entries = [*range(WORKS), *range(0, WORKS, 10)]
choices.shuffle(entries)


def link(label):
    return f'<xref ref-type="bibr" rid="B{label}">{label}</xref>'


paragraphs, cited = [], []
for _ in range(WORKS):
    low, figure = choices.randint(1, len(entries) - 9), choices.randint(1, FIGURES)
    high = low + choices.randint(1, 9)
    cited.append((set(entries[low - 1 : high]), f"F{figure}"))
    figure_link = f'<xref ref-type="fig" rid="F{figure}">Fig. {figure}</xref>'
    paragraphs.append(f"<p>{PROSE}[{link(low)}–{link(high)}] {figure_link}</p>\n")

with open("in.xml", "w", encoding="utf-8") as file:
    file.write(f"<article><body>{''.join(paragraphs)}")
    for label in range(1, FIGURES + 1):
        file.write(f'<fig id="F{label}"><label>Figure {label}</label></fig>\n')
    # The equations are in order already, and only every third is linked.
    for label in range(1, EQUATIONS + 1):
        file.write(f'<sec><disp-formula id="E{label}"><label>({label})</label></disp-formula>')
        if label % 3 == 0:
            file.write(f'<p><xref ref-type="disp-formula" rid="E{label}">Eq. ({label})</xref></p>')
        file.write("</sec>\n")
    file.write("</body><ref-list>")
    for label, work in enumerate(entries, 1):
        doi = f'<pub-id pub-id-type="doi">10.5555/w{work}</pub-id>'
        file.write(f'<ref id="B{label}"><label>{label}</label>Beams, part {work}. {doi}</ref>\n')
    file.write("</ref-list></article>")

report = subprocess.check_output([os.environ["PROGRAM"], "in.xml", "out.xml"])

article = ElementTree.parse("out.xml").getroot()
by_id = {element.get("id"): element for element in article.iter()}
assert [ref.findtext("label") for ref in article.iter("ref")] == [str(n + 1) for n in range(WORKS)]
equations = [equation.findtext("label") for equation in article.iter("disp-formula")]
assert equations == [f"({n + 1})" for n in range(EQUATIONS)]
equation_links = [xref.text for xref in article.iterfind("body/sec/p/xref")]
assert equation_links == [f"Eq. ({n})" for n in range(3, EQUATIONS + 1, 3)]

highest = {"bibr": 0, "fig": 0}
for paragraph, (works, figure) in zip(article.iterfind("body/p"), cited, strict=True):
    assert paragraph.text == PROSE + "["
    *references, last = paragraph
    assert {int(by_id[x.get("rid")].findtext("pub-id").split("w")[1]) for x in references} == works
    assert last.get("rid") == figure
    for xref in paragraph:
        number, kind = int(xref.text.split()[-1]), xref.get("ref-type")
        assert number == int(by_id[xref.get("rid")].findtext("label").split()[-1])
        assert number <= highest[kind] + 1
        highest[kind] = max(highest[kind], number)

# With --ranges, a number is hidden just if both of its neighbors are cited with it.
command = [os.environ["PROGRAM"], "--ranges", "in.xml", "closed.xml"]
assert subprocess.check_output(command) == report
closed = ElementTree.parse("closed.xml").getroot()
for paragraph in article.iterfind("body/p"):
    numbers = {int(xref.text) for xref in paragraph[:-1]}
    for xref in paragraph[:-1]:
        number = int(xref.text)
        if {number - 1, number + 1} <= numbers:
            paragraph.remove(xref)
        elif {number + 1, number + 2} <= numbers:
            xref.tail = "–"
assert ElementTree.tostring(closed) == ElementTree.tostring(article)
