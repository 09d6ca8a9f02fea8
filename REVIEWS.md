# Reviews

## 2027-01-07, at 7bcc7c5
I read the code, and ran the built program on about 120 articles made by hand: lists, ranges, duplicates, the gaps that README.md names, and `--link` and `--ranges`. I found six bugs. These turned up none:
- Files that are empty, cut short or reached by a link, four encodings, huge numbers and deep nesting.
- 1,500 generated articles, with and without `--ranges`, against my own reading of which works each citation means and which runs should close up. 46 were refused both ways, each for a typed end after a spaced dash, as in "(2 – 9)".
- 6,000 paragraphs of random markup, half with `--link`. None crashed, and `--ranges` changed no report or success.
- Articles of 1,500 entries and 0.5 MB, which each took under a second.

Below, `{B2|2}` is `<xref ref-type="bibr" rid="B2">2</xref>`, and F is a figure and E an equation. Items are labeled in order, so B2 is reference 2. Every run exits with 0.

### Bugs, worst first
**1. Sorting moves words onto another work, with no report.**
- Input: `[{B1|1}] and (data from Table 4 of Ref. {B2|2}; Ref. {B1|1})`.
- Right: unchanged. NOTES.md sorts only references that fill their brackets, and says that other lists keep their order.
- Got: `(data from Table 4 of Ref. {B1|1}; Ref. {B2|2})`, so the data is credited to the wrong paper. `[Table 4 in {B2|2}; {B1|1}]` and `(beams A, B are from, respectively, Refs. {B2|2}, {B1|1})` are swapped too.

**2. The rest of a list goes stale, with no report, and `--link` renumbers only its start.**
- Input, with `--link`: `Fig. {F3|3} comes first. See Figs. 1a, b and 2c.`
- Right: "Figs. 2a, b and 3c", or else the 2c is reported. By rule 5, I'm told of typed numbers that look like references.
- Got: `Figs. {F1|2a}, b and 2c`, which now reads as three panels of one figure. The report has only "Figs. 1a", under "Linked".
- Likewise "Figs. 1(a), (b) and 2", "Figs. 1 (left) and 2 (right)", and "Fig. 1, 2 and 3", which becomes "Fig. 2, 2 and 3". So does "[1, p. 14; 2, p. 7]" after a `[{B3|3}]`, which becomes "[2, p. 14; 2, p. 7]".
- Without `--link`, `Figs. {F1|1a}, b and 2c` and `Fig. {F1|1}, 2 and 3` go wrong in the same way, and the report doesn't quote them at all.

**3. Papers with different first authors are merged, and one is lost.**
- Input: `[{B1|1}] [{B2|2}]`, with these entries:

      Zhang J. Shear in deep beams. Proc IABSE Congress, 2019. doi:10.2749/ny.2019
      Wang K, Zhang J. Fatigue of welds. Proc IABSE Congress, 2019. doi:10.2749/ny.2019

- Right: both stay, and are reported as look-alikes. NOTES.md says that no rule merges entries whose first authors, issues or first pages clash, "as with two papers that give the DOI of their proceedings".
- Got: "[1] [1]". Wang's entry is deleted, and is listed under "Merged" as the same work.
- With one DOI, these are merged too: "Li J, Wang K." and "Wu K, Wang K." on the same two papers, the tagged surnames Li and Wu on "Shear in beams" and "Shear in slabs", and one author's papers at "p. 45" and "p. 212", at "5(1):45" and "5(2):212", or with an `<fpage>` of S12 and S45.

**4. Two equations come out as (2), with no warning.**
- Input: `Eq. ({E1|1}) and Eq. ({E3|3})`, and three displayed equations. The first and last have the labels (1) and (3). The second has no `<label>`, and is `<tex-math>b \tag{2}</tex-math>`, or the text "b = c (2)".
- Right: by rule 7, equations that are displayed as (1), (2), (3) keep their numbers. Failing that, a refusal or a warning, as for the label "(2.a)".
- Got: they're displayed as (1), (2), (2), and the text says "Eq. (2)". The report says only "equation 3 is now equation 2".

**5. A range loses its middle, with no report, if a word in brackets follows its first end.**
- Input: `Figs. {F1|1} (left)–{F3|3} (left)`, or `Figs. {F1|1} (top) through {F3|3} (top)`.
- Right: all three figures, or a refusal, as NOTES.md gives "Figs. 2 (a)–5 (a)". That's rule 1.
- Got: `Figs. {F1|1} (left)–{F3|2} (left)`. The old figure 2 is now 3, is outside the range, and is listed as uncited.

**6. Prose inside a link is renumbered, with no report.**
- Input: `{F1|Fig. 1, 3D view}`, in an article with five figures.
- Right: unchanged, by rule 4.
- Got: `{F1 F3|Fig. 1, 2D view}`, which also cites a figure that it didn't. `{F1|Fig. 1, 5 mm gap}` becomes a "2 mm gap", and `{B1|[1, 3rd ed.]}` becomes "[1, 2rd ed.]".

### For the owner to decide
Each of these follows README.md or NOTES.md, or isn't ruled out by them, but could hurt a user. I saw each one.
- **A merge can delete a second work.** "(a) Lee J. Beams. 2019. doi:10.1000/a1; (b) Kim K. Slabs. 2018.", in one `<mixed-citation>`, is merged into an earlier entry for Lee alone, and Kim is gone. So is one of "Part A" and "Part B", or of "I" and "II", with one DOI. All are listed under "Merged", but not as something to check.
- **Some differences don't keep entries apart.** Entries are merged that differ only in "−20 °C" and "+20 °C", or in their journal, or in a typed "[PubMed: 123]" and "[PubMed: 456]" after one DOI, or in a typed "ISBN-13:" with the same tagged details. The last two look like different identifiers, but aren't read as any.
- **Ranges that aren't seen lose their middles silently:** "between Figs. 2 and 5", "[2:5]" and "Figuras 2 a 5". Should they at least be reported?
- **Numbers that aren't seen go stale silently:** "[reviewed in 2]", "[2 3]", "Fig. No. 2", "Fig-2", "［2］", and the 1 of an entry whose text begins "1 Lee".
- **"Id. at 45." and "—. Slabs." are moved away from the entry that they lean on,** with no report, where "Ibid." and "———." are refused.
- **`Ref. {B1|1}-4 specimens` becomes "Ref. 1, 2, 3, 4 specimens"** with no report. The same with a figure is listed under "Changed".
- **`--link` renumbers "the interval [1, 2]" and "Lee's Fig. 3",** as README.md warns. Only reading "Linked:" catches it.
- **With bare carriage returns for line ends,** every note of the report is at line 1.
