# Reviews
Bugs 2, 3, 7, 8 and 9 have since been fixed, and so have the gaps about a matrix under `--link` and a Chinese entry with no spaces. The rest are open.

## 2027-01-07, at 7bcc7c5
I read the code, and ran the built program on about 120 articles made by hand: lists, ranges, duplicates, the gaps that README.md names, and `--link` and `--ranges`. I found six bugs. These turned up none:
- Files that are empty, cut short or reached by a link, four encodings, huge numbers and deep nesting.
- 1,500 generated articles, with and without `--ranges`, against my own reading of which works each citation means and which runs should close up. 46 were refused both ways, each for a typed end after a spaced dash, as in "(2 – 9)".
- 6,000 paragraphs of random markup, half with `--link`. None crashed, and `--ranges` changed no report or success.
- Articles of 1,500 entries and 0.5 MB, which each took under a second.

Below, `{B2|2}` is `<xref ref-type="bibr" rid="B2">2</xref>`, and F is a figure and E an equation. Items are labeled in order, so B2 is reference 2. Every run exits with 0.

### Bugs, worst first
**1. Sorting moves words onto another work, with no report.**
- Input: `[{B1|1}] and (data from Table 4 of Ref. {B2|2}; Ref. {B1|1})`.
- Right: unchanged. NOTES.md sorts only references that fill their brackets, and says that other lists keep their order.
- Got: `(data from Table 4 of Ref. {B1|1}; Ref. {B2|2})`, so the data is credited to the wrong paper. `[Table 4 in {B2|2}; {B1|1}]` and `(beams A, B are from, respectively, Refs. {B2|2}, {B1|1})` are swapped too.

**2. The rest of a list goes stale, with no report, and `--link` renumbers only its start.**
- Input, with `--link`: `Fig. {F3|3} comes first. See Figs. 1a, b and 2c.`
- Right: "Figs. 2a, b and 3c", or else the 2c is reported. By rule 5, I'm told of typed numbers that look like references.
- Got: `Figs. {F1|2a}, b and 2c`, which now reads as three panels of one figure. The report has only "Figs. 1a", under "Linked".
- Likewise "Figs. 1(a), (b) and 2", "Figs. 1 (left) and 2 (right)", and "Fig. 1, 2 and 3", which becomes "Fig. 2, 2 and 3". So does "[1, p. 14; 2, p. 7]" after a `[{B3|3}]`, which becomes "[2, p. 14; 2, p. 7]".
- Without `--link`, `Figs. {F1|1a}, b and 2c` and `Fig. {F1|1}, 2 and 3` go wrong in the same way, and the report doesn't quote them at all.

**3. Papers with different first authors are merged, and one is lost.**
- Input: `[{B1|1}] [{B2|2}]`, with these entries:

      Zhang J. Shear in deep beams. Proc IABSE Congress, 2019. doi:10.2749/ny.2019
      Wang K, Zhang J. Fatigue of welds. Proc IABSE Congress, 2019. doi:10.2749/ny.2019

- Right: both stay, and are reported as look-alikes. NOTES.md says that no rule merges entries whose first authors, issues or first pages clash, "as with two papers that give the DOI of their proceedings".
- Got: "[1] [1]". Wang's entry is deleted, and is listed under "Merged" as the same work.
- With one DOI, these are merged too: "Li J, Wang K." and "Wu K, Wang K." on the same two papers, the tagged surnames Li and Wu on "Shear in beams" and "Shear in slabs", and one author's papers at "p. 45" and "p. 212", at "5(1):45" and "5(2):212", or with an `<fpage>` of S12 and S45.

**4. Two equations come out as (2), with no warning.**
- Input: `Eq. ({E1|1}) and Eq. ({E3|3})`, and three displayed equations. The first and last have the labels (1) and (3). The second has no `<label>`, and is `<tex-math>b \tag{2}</tex-math>`, or the text "b = c (2)".
- Right: by rule 7, equations that are displayed as (1), (2), (3) keep their numbers. Failing that, a refusal or a warning, as for the label "(2.a)".
- Got: they're displayed as (1), (2), (2), and the text says "Eq. (2)". The report says only "equation 3 is now equation 2".

**5. A range loses its middle, with no report, if a word in brackets follows its first end.**
- Input: `Figs. {F1|1} (left)–{F3|3} (left)`, or `Figs. {F1|1} (top) through {F3|3} (top)`.
- Right: all three figures, or a refusal, as NOTES.md gives "Figs. 2 (a)–5 (a)". That's rule 1.
- Got: `Figs. {F1|1} (left)–{F3|2} (left)`. The old figure 2 is now 3, is outside the range, and is listed as uncited.

**6. Prose inside a link is renumbered, with no report.**
- Input: `{F1|Fig. 1, 3D view}`, in an article with five figures.
- Right: unchanged, by rule 4.
- Got: `{F1 F3|Fig. 1, 2D view}`, which also cites a figure that it didn't. `{F1|Fig. 1, 5 mm gap}` becomes a "2 mm gap", and `{B1|[1, 3rd ed.]}` becomes "[1, 2rd ed.]".

### For the owner to decide
Each of these follows README.md or NOTES.md, or isn't ruled out by them, but could hurt a user. I saw each one.
- **A merge can delete a second work.** "(a) Lee J. Beams. 2019. doi:10.1000/a1; (b) Kim K. Slabs. 2018.", in one `<mixed-citation>`, is merged into an earlier entry for Lee alone, and Kim is gone. So is one of "Part A" and "Part B", or of "I" and "II", with one DOI. All are listed under "Merged", but not as something to check.
- **Some differences don't keep entries apart.** Entries are merged that differ only in "−20 °C" and "+20 °C", or in their journal, or in a typed "[PubMed: 123]" and "[PubMed: 456]" after one DOI, or in a typed "ISBN-13:" with the same tagged details. The last two look like different identifiers, but aren't read as any.
- **Ranges that aren't seen lose their middles silently:** "between Figs. 2 and 5", "[2:5]" and "Figuras 2 a 5". Should they at least be reported?
- **Numbers that aren't seen go stale silently:** "[reviewed in 2]", "[2 3]", "Fig. No. 2", "Fig-2", "［2］", and the 1 of an entry whose text begins "1 Lee".
- **"Id. at 45." and "—. Slabs." are moved away from the entry that they lean on,** with no report, where "Ibid." and "———." are refused.
- **`Ref. {B1|1}-4 specimens` becomes "Ref. 1, 2, 3, 4 specimens"** with no report. The same with a figure is listed under "Changed".
- **`--link` renumbers "the interval [1, 2]" and "Lee's Fig. 3",** as README.md warns. Only reading "Linked:" catches it.
- **With bare carriage returns for line ends,** every note of the report is at line 1.

## 2027-01-07, at 08e8b31
The code is as it was for the review above, so its six bugs are still open. I read the code, and ran the built program on about 100 articles made by hand, where that review didn't look: lists with no labels, lettered and continued items, prose that resembles a range, formulas under `--link`, links to other things, and several lists or articles in one file. I found nine more bugs. These turned up none:
- 400 generated articles with ranges and duplicates, each run again on its own output, with and without `--ranges`. No second run changed a byte, and a closed-up article was written out again to the same text.
- The original given as `/dev/stdin` or by a hard link, a folder or a private file as the output, a full disk for the report, and six runs at once to one output.
- Large inputs of other shapes: a table of 5,000 rows, 3.6 MB of MathML, 10,000 numbers in one bracket, 500 entries with one DOI, 3,000 authors, and an 8 MB attribute. The slowest took 6 seconds.

The notation is as above, and the bugs' numbers go on from there. Every run exits with 0, unless it's called refused.

### Bugs, worst first
**7. An author's initial or name is overwritten with the entry's number, with no warning.**
- Input: `[{B1|1}] [{B2|2}]`, with the entries "C. Okafor, Struts, 2004." and "X. Li, Stirrups, 2019.", neither with a `<label>`.
- Right: each gets a label and keeps its words, as happens with "Y. Li". README.md says that the words of the kept entries are unchanged.
- Got: "2. Li, Stirrups, 2019.", with no label. Tagged, it's `<given-names>2.</given-names>`. The report says only "unnumbered reference is now reference 2". It also happens to one new entry with no label in a labeled list.
- That one entry also gets a list that's cited only by name numbered and reordered, where NOTES.md leaves it alone. And it gets a sound `[{B1|1}–{B3|3}]` refused.
- Likewise, the entry "3M. (2019). Epoxy data sheet." became "2. (2019). Epoxy data sheet.", and its citation `{B1|3M (2019)}` became "2 (2019)".

**8. An ordinary "to" after a list is deleted, and items that weren't cited are added, with no report.**
- Input: `Applying Eqs. ({E1|1}) and ({E2|2}) to Eq. ({E5|5}) gives`, after five equations displayed in order.
- Right: unchanged, by rules 1 and 4, or at least listed under "Changed". NOTES.md lets "to" make a range after a plural, but this plural already has its two numbers, and the 5 has its own singular.
- Got: "Applying Eqs. (1) and (2), Eq. (3), Eq. (4), Eq. (5) gives", and an empty report.
- So too `Compare Figs. {F1|1} and {F2|2} to Fig. {F5|5}` and `Figs. {F1|1} and {F2|2}—Fig. {F5|5} shows the rest`. In `We rounded Figs. {F1|1} and {F2|2} to 4 decimal places`, the 4 is linked and renumbered as well.

**9. `--link` renumbers exponents, even in a displayed formula.**
- Input, with `--link`: `Tests<sup>{B3|3}</sup> give <disp-formula>δ = Pl<sup>3</sup>/48EI</disp-formula>`.
- Right: the formula is unchanged. By NOTES.md, a superscript after a unit or a variable isn't a typed citation.
- Got: `δ = Pl<sup>{B3|1}</sup>/48EI`. The squares of `σ<sub>max</sub><sup>2</sup>` and `5 Nmm<sup>2</sup>` became ones in the same way.
- It's under "Linked", but only as `"3": reference 3 is now reference 1`, just as a true citation is. `--keep 3` leaves the true ones typed too.

**10. A number in a link to anything but an item goes stale, with no report.**
- Input: `{F3|Fig. 3} and <xref rid="G1">Fig. 1</xref>`, where G1 is the `<graphic>` inside figure 1.
- Right: the second becomes "Fig. 2", by rule 1. Failing that, it's reported, as a typed number or a link to a missing id is.
- Got: "Fig. 1 and Fig. 1". The link isn't in the report. The old figure 1 is called uncited, but not even that if another link cites it.
- So too a `ref-type="fig"` link to a `<target>` bookmark or to a table, a `ref-type="bibr"` link to the `<ref-list>`, and a table's link that reads "Table 1 and Fig. 1".

**11. A range keeps only the first letter of a label such as "(2a,b)", with no report.**
- Input: `Eqs. ({E1|1})–({E3|3})`, with three equations labeled (1), (2a,b) and (3).
- Right: "Eqs. (1), (2), (3)" or "Eqs. (1), (2a,b), (3)", by rule 1.
- Got: "Eqs. (1), (2a), (3)", which a reader takes to leave out (2b). The report is empty. The labels "(2a–c)" and "Figure 2(a–d)" give "2a" too.

**12. The "b" of "[2a, b]" is left naming no entry, with no warning.**
- Input: `[{B1|1}] [{B2|2a}, {B3|b}]`, with entries labeled 1, 2a and 2b.
- Right: "[1] [2, 3]", by rule 1, or a refusal, as there is without the space.
- Got: "[1] [2, b]", and entries labeled 1, 2 and 3. The text prints no 3, and that entry isn't listed as uncited. A typed "b" is left in the same way, though then its entry is listed.

**13. Two authors' works are merged if both begin with a rule, and one is lost.**
- Input: `[{B1|1}] [{B2|2}] [{B3|3}] [{B4|4}]`, with these entries:

      ACI. 2013. Concrete code.
      ———. 2014. Annual report.
      AISC. 2013. Steel manual.
      ———. 2014. Annual report.

- Right: unchanged. By NOTES.md, "———." leans on the entry before it, and entries whose first authors clash aren't merged.
- Got: "[1] [2] [3] [2]". AISC's report is deleted, and is listed under "Merged" as the same work as ACI's.

**14. An equation that prints its own number isn't always reported when that changes.**
- Input: a lone equation with the label (2) and `<tex-math>a=b\qquad(2)</tex-math>`. Unlike bug 4's, it has a label.
- Right: the note "may show its old number too", as NOTES.md says, and as `\qquad (2)` gets.
- Got: it's labeled (1) and still prints (2), with no such note. So too `\quad\text{(2)}`, and MathML's `<mlabeledtr>` with `<mo>(</mo><mn>2</mn><mo>)</mo>`.

**15. A continued figure is split off, and a separate one is taken for a continuation.**
- Input: three figures labeled 1, 1 and 2, with links to the first and the last. The second's caption is "Test rig, continued.", "Test rig — continued" or "Test rig (cont'd).".
- Right: unchanged. By NOTES.md, a repeat shares its number if it says "continued".
- Got: 1, 3, 2, and the continuation is listed as an uncited figure.
- With the caption "Continued loading of beam B.", two separate figures both stay Figure 1, and the report is empty.

### For the owner to decide
Each of these follows README.md or NOTES.md, or isn't plainly ruled out by them, but could hurt a user. I saw each one.
- **`--link` sorts a matrix and drops its repeats.** `<disp-formula>K = [2, 1; 1, 2]</disp-formula>` becomes "K = [1, 2]", while "Linked:" says that each reference keeps its number. Should formulas be closed to linking?
- **A merge can keep the poorer entry.** An entry that's only "https://doi.org/10.2749/a1" is kept if it comes first, and the one with the authors and the title is deleted.
- **A Chinese entry with no spaces is merged with an unrelated paper that has its DOI,** though their authors, titles and pages all differ. Whoever mends bug 3 should try it: "张伟.深梁抗剪[C].北京,2019:45-50.DOI:10.2749/ny.2019".
- **Several reference lists are taken for one.** A duplicate with a DOI under "Further reading" replaces the main list's entry, so that list reads 1, 3. A translated copy of a list labeled 1, 2 becomes 3, 4.
- **More prose becomes a list with no report:** "Eq. (1) is tied to Eq. (2) through Eq. (5)", and a subtraction typed with a hyphen, "Eq. (1) - Eq. (3) gives".
- **More numbers go stale silently:** the superscripts of `ACI 318<sup>1</sup>`, `RC<sup>4</sup>` and `Lee’s<sup>5</sup>`, one after a `<break/>`, as in `[1,<break/>2]`, one in `[<ext-link xlink:href="#B1">1</ext-link>]`, a table's "Ref." column, and a link's `alt="reference 3"`.
- **"Lee, op. cit." and "(1999) Ibid." come to follow another work,** with no report.
- **A link that holds half a number has that half changed.** `[{B1|1}] [{B12|1}2]` becomes "[1] [22]". It's under "Changed", but NOTES.md says that a number that a tag cuts in two never is.
- **A group's panels labeled (1) and (2) are numbered as figures,** and became (3) and (4).
- **A link in a referee's report counts as a mention.** An entry that only a `<sub-article>` cites isn't listed as uncited.
- **Some sound text is refused:** `design equations [2–{B4|4}]`, with advice to join its ends with one dash, and the panels `Fig. {F2|2(i)}–{F2|(iii)}`.
