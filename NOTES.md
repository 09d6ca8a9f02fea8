# Notes

## Rules that must always hold
1. Every citation refers to the same works afterward, including those in the middle of a range. If those can't be known for sure, nothing is written.
2. My references, figures and equations are each numbered from one without gaps, in the order that I first mention them. Displaying an equation mentions it, so equations that are displayed as (1), (2), (3) keep their numbers, unless a link points ahead past another equation.
3. Entries with different publication identifiers, or that name different parts, are never merged, even by way of a third entry.
4. My prose stays unchanged, and so does the markup around it. So do a kept entry's words, apart from its own number and its citations, and `--link` changes nothing in a formula.
5. I'm told of every item that I don't cite, and of every typed phrase that looks like a reference. Each phrase is listed once, as linked or as linking to nothing.
   - A list's typed numbers are all linked, or all reported. The typed end of a linked range isn't one of them, since it always becomes a link.
   - A typed citation in square brackets is listed, as a reference, whatever stands before or after its brackets. "Eqs. [1] and [2]" and their like are the exception.
6. My original file is never changed, and I never get half an article.
7. No item is given a number that a label left alone in the same series still shows, unless it had that number before.
8. Whenever a link's number disagreed with its target's, I'm told.
9. A list's marker, such as "(2)", is never called a reference after a citation in square brackets.
10. A dash never joins a link to a typed number in the other kind of brackets.
11. With `--link`, my article is, byte for byte, the one I'd get by linking the phrases under "Linked:" by hand and running without it. A newly linked number refers to the item that had it in the original, and so does the middle of its range.
12. `--ranges` changes no item's number, nothing in the report, and no exit code. Every range that it writes stands for three or more numbers.

## Other rules
These add to what SPEC.md and README.md say.

### Numbering
- Mentions count in the file's order, and the middle of a range is mentioned too. A link in the bibliography, or in the caption of any part of the figure that it names, is corrected though it's no mention.
- Uncited references and figures are numbered among themselves in the file's order.
- Each reference list is sorted by its new numbers. Figures and equations stay where they are, and no id is renamed.
- The run is refused if an entry that leans on the one before it, as "Ibid.", "Idem" and "———." do, would come to follow another.
- Figures or equations labeled 3a and 3b keep their letters and share a number, and are first mentioned when any of them is. A reference labeled 12a gets a number to itself.
- A figure that repeats a number shares its new one if it says "continued", or is another version or language of the same figure. Any other repeat is a separate item.
- A label of another series, such as "Figure A1", "(2.3)", "Fig. 2-3" or "Scheme 1", is left alone and reported. Any word before the number makes another series, but for its kind's own, such as "Fig.", and "No.". Tables, and the items in a sub-article, are left alone.
- A label that has a number but isn't plain, such as "Fig. 2 Test rig", "(2.a)" or "2*", is left alone and reported too, even on a part of a group. The run is refused if its number would go to an item of its kind whose own label, or whose duplicate's, didn't have it.
- An item with no label gets one if a link prints a number for it, or if it's in a numbered reference list, but not just for being displayed. If no item of its kind has a label, the old numbers are the positions. A list that has no labels and is cited only by name is left alone, duplicates and all.
- A caption that begins "Figure 4. Setup" holds its figure's label, unless that's a link or runs on, as in "Figure 4 after the test".
- `?`, `X` and `XX` in a label or a link stand for a number that's yet to be given.
- At the start of an entry's own text, "X." and a number with a capital, such as "3M.", are words. "[X]", "[3A]", "XX." and "3a." are its number, and so is anything in a `<label>`. A link such as "3M (2019)" to that entry is a name, even if the entry is number 3.

### Citations
- A link is listed under "Changed" once for each number that isn't its target's. A reference's letter counts as part of its number, and a figure's or an equation's doesn't. A placeholder isn't listed, nor is a link whose target had no number.
- A link whose number can't be read, as in "Fig. S3", "[3.1]" or "Lee³", is left alone, and is reported if its target had a plain one. So is a link to a label such as "2*" that prints another number.
- Names and years in a link are left alone, even those that begin like a number, as "X. Li" and "4-point rig" do. One that holds its target's old number is reported.
- A range's middle goes by the old labels, unless its link lists a target for every number.
- A dash or "through" makes a range. "To" and a long dash do only after a plural such as "Figs.", or inside one link, superscript or pair of square brackets. Otherwise they're reported. The plural may come anywhere earlier in the list, as in "Fig. 5 and Figs. 1 to 3".
- The "to" or long dash of "Eqs. (1) and (2) to Eq. (5)" is reported only if a number beside it is linked. It makes a range only in one link that lists a target for each number of the middle.
- After a plural's two figures or equations, a bare typed end makes a range, as in "Figs. 1 and 2 to 4" and "Figs. 1 and 2—4". It's listed under "Changed", and refused if it runs backward. After a long dash, a number that no item had is prose.
- One end of a range may be typed with no link, and is given one. If it could be prose, as in "Fig. 2 – 4 beams failed", it's left alone and reported. An item that needs an id for its new link is given that too.
- A dash between round and square brackets is read as a comma, and left as it is, if either number is typed, as in "struts [3] – (5) rigs" and "Eq. (1) – [3]". If that number ends another range, and so becomes a link of the same kind, the two links would read as a range, and the run may be refused. "[1–3] – (5)", with its 3 typed, comes out as "[1, 2, 3] – (4)", which a second run refuses.
- Any other range with one end in square brackets and the other in round ones is refused, at the line of its first number. That covers "[3] through (5)", "[3] – (5)" with both linked to references, and figures and equations too, even "Eqs. (3a)–[3c]". Links to two kinds of item make no range, and nor do two typed numbers.
- A range of figures or equations is also listed under "Changed" if it has no plural such as "Figs." before it or its list, and has a minus sign or an end outside any link. "Eq. (2) − Eq. (4)" may be a subtraction, and "Fig. 1-3 specimens" prose.
- The run is refused if a range runs backward, includes a label that two works share, or has a gap that may be an item whose label is missing or isn't plain. An equation that's displayed with no label, or an item of a series such as A1, is never that, but a "Scheme 1" or a "(2.3)" that stands between the range's ends may be. The run is refused too if an end is a broken link, a panel of a figure, or a link that doesn't print its target's label, or if a link names an id that's used twice.
- It's also refused if something else looks like a range, as "Eqs. (2)–5", "[2÷5]", "[2, …, 5]" and "Figs. 2 (a)–5 (a)" do, even if it's prose, as "Eurocode 2-[4]" is. The message says how to repair either. Two numbers with less to join them, as in "(Fig. 2) – Fig. 4" or "Figs. 2 up to 5", or with any sign that doesn't make a list, are read as two items and reported.
- References that fill one bracket or superscript are sorted, and a repeat is dropped. A link to one of an entry's works goes with its number. Other lists keep their order, since "respectively" may depend on it.
- A number that a tag or a comment cuts in two is never changed. A range that ends in one is refused or reported, and so is a link that prints its target's number that way.
- The typed numbers that are reported are those after a word such as "Fig.", "Eq." or "Ref.", in square brackets, in a list with links, or in a superscript after a word, a year or punctuation, but not after a unit or a variable. No superscript in a formula is reported, even "[2]", unless it has a link to an item in its list. A second such number inside a link, as in "Fig. 2 vs. Fig. 5", counts as typed. In the bibliography, only numbers such as "Ref. 2" and "[2]" are reported.
- Typed numbers that make a list, as "[1], [2]" and "Eqs. (1) and (2)" do, share a line. A list whose first number has no link and no word such as "Ref." ends before brackets that hold no citation, as "[5 mm]" and "[0, 1]" do.
- In a list, further panels may be written "1a, b" or "1(a), (b)", and a word in parentheses may have hyphens or digits, as "(top-left)" and "(B2)" do. In square brackets, a word in parentheses after the last number is taken for a unit, as in "[5 (mm)]", unless the first number has one too.
- A list ends at a page and a semicolon if a word follows the next number, as in "[1, p. 14; 2 vols.]". A page comes after "p", "pp", "page", "pages" or a colon, and is never changed.
- After a singular "Fig." or "Eq.", commas make a list only if "and", "or" or "&" comes later in it. A semicolon doesn't.
- A number in parentheses never goes on from a citation in square brackets, nor from brackets that held a figure's or an equation's word, as in "(Fig. 2), and (3)". There it's a bare number, unless it has a word of its own.
- A number that opens square brackets after a figure or an equation is a reference, on its own line. It's more of the list only if the number before has square brackets to itself, which that of "Eqs. [1, 2] and [3]" hasn't, or if its own word or link says so.
- Square brackets are a reference too if a sentence ends in a word such as "figure" just before them, or if they're a superscript on that word.
- Several words such as "see" may open a citation's square brackets, in either case and with any commas, and the quotation begins at the bracket. "And" after the last number is no unit, so "[1 and references therein]" is reported as "[1", but "[1 and 2.5 mm]" isn't reported.
- Raised characters, as in "tests²", are reported wherever a superscript would be, and are quoted as typed. They're never changed, even in a link.
- A bare number in parentheses, as in "substituting (1) into (2)", is reported if an equation had it, and that equation's number changes. With a letter, as in "(2b)", the equation has to have had that too. It isn't reported in the bibliography or in mathematics, or straight after a letter or a digit, as in "f(2)", or with more in its parentheses, as in "(1, 2)".
- A number that an equation prints by itself is reported only if the equation's number changes.

### Linking
- A phrase is the typed numbers, and any links among them, that one line under "Numbers that link to nothing" quotes in a run without `--link`. Its typed numbers are linked all together, or not at all.
- A new link has a `ref-type` and a `rid`, and holds the digits and any attached letter, as in "3b". The letter stays outside in "3(b)", or if markup parts it from the digits. An item with no id that a link could name is given one, such as "figure-2".
- A figure's or an equation's letter that no label has is taken for a panel, so with only (3a) and (3b), "Eq. (3)" and "Eq. (3c)" are both linked to (3a).
- The report and the exit code are those of the article with the links made, even if the original would have been refused. "Linked:" gives the final numbers.
- A phrase stays typed if:
  1. One of its typed numbers belonged to no item, or to two that stay apart. A label such as "Fig. 2 Test rig" counts as a second, unless it's on a part of the first.
  2. Once linked, it would be refused, or listed under either "check by hand" heading. Two phrases that would be so together, as in "Fig. 2 up to Fig. 5", both stay. A new order that strands an "Ibid." refuses the run.
  3. Its figure or equation may be another work's. Either the next word is "of", "in" or "from", in any case, with nothing between but its panels or one word in parentheses, or it's inside a citation's brackets. Those are the nearest ones around a reference, linked or typed, and round ones count only from the reference on. So the figure stays in "[5, Fig. 3]" and "(Ref. 5, Fig. 3)", and is linked in "[Fig. 3]", "(Fig. 3; Ref. 5)" and "([5] and Fig. 3)".
  4. It gives a singular "Fig." or "Eq.", however spelled, a second number with no word of its own, even a linked one.
  5. Its square bracket directly follows a letter or a digit, and isn't a superscript.
  6. It's a bare "(2)", or raised characters, or a figure's or an equation's number in square brackets that don't hold its word too.
  7. It's in a `<sup>`, and none of the original's links to references is a superscript, or it comes straight after a `<sub>`, or a slash follows it, in or after the `<sup>` and with any spaces between.
  8. It's in a formula, a reference list, a sub-article or response, or an `<alt-text>`, or a typed number of it is in any kind of link.
- It also stays typed if it's in a CDATA section, which can't hold a link, if its item's id is used twice, if it has a range that wouldn't be read as one, as "Figs. 1 (left)–3 (left)" does, or if its links would make a range with a number outside it, make one across unlike brackets, or change what an existing citation refers to.
- `--keep` may name a phrase that would stay typed anyway. Nothing is written if it's misused.

### Closing up
- `--ranges` closes up the bibliography's citations too. It sorts nothing itself.
- The brackets may be square or round, and may hold other words, as in "(see Refs. 1, 2, 3)". Both have to be in the numbers' own paragraph, cell or note. Superscripts that touch count as one, but not those with a comma on the line between them.
- Only a comma, and any spaces, may stand between two numbers of a run. So a run ends at a semicolon, a word, a bracket, or another link, even an empty one. A typed number, a broken link or a number with a letter, such as "2b", is never part of one.
- Nor is a link whose id any other attribute names, as a `rid` or an `href="#id"` does, or one that points to only some of its entry's works. Those are the entry's citation elements and notes, and a `<citation-alternatives>` is one work.
- A link that holds only part of a run loses the targets of the middle, and goes if it has no more.
- Markup that held only the middle, such as a `<bold>`, goes with it, unless it has an id. Comments, processing instructions and elements that were already empty stay.
- A citation stays written out if it would read differently once closed up, as when the last link of "[1, 2, 3 Lee]" holds "2, 3 Lee", and would be left looking like a name.

### Duplicates
- Entries are one work if they share a DOI, a PubMed or PMC id or an arXiv id, and half the words of their titles, or of their text if one has no title. An ISBN isn't enough.
- So are entries with the same wording and a year or a title, and those with the same title, first author, year, volume and first page. "Ibid." never is.
- Neither rule merges entries whose first authors, issues or first pages clash, as with two papers that give the DOI of their proceedings. Only a shared identifier with the same tagged title outweighs that.
- The first author is the first tagged name that's no editor's, unless typed words come before it. Otherwise it's the name that the entry begins with. Two clash unless they share a surname, and the rest of one is in the other, where an initial matches a word. So "Lee J.", "J. H. Lee" and "Lee, John" agree, and "Lee K." doesn't. Names in a script with no capitals have to be the same. An entry that begins with its title is in doubt, and stays.
- A first page is an `<fpage>` or an `<elocation-id>`, the start of a span, or a number after "p.", "pp.", "page" or a volume or issue, as in "5:45", "5(1), 45" and "5, 45". S12 isn't 12. Two entries clash if each has such a number that the other lacks. A typed issue is the 1 of "5(1)".
- The address of a PubMed, PMC or arXiv page, typed or linked, counts as that identifier. That of a search doesn't, and nor does one through a library's proxy. "PMC12" is "12", and an arXiv id's version is part of it, so two versions stay apart, and are reported.
- A stand-in such as "N/A", the year in "arXiv 2019" or the issue in "10.5/6" merges nothing. A link that shows one DOI and leads to another counts as having both.
- A word with a digit just after a DOI is read as more of it, unless it's another identifier, an address, or a year in parentheses or after a full stop, or it follows a comma or a semicolon. So a DOI that a line break or the end of a link has split is read whole.
- If ending a DOI at such a space would make it another entry's, the two stay apart, and are reported. So are two whose DOIs would both have to end early, as before two dates, if they're otherwise alike enough to be merged.
- Entries that each have identifiers, and share none, stay apart, even if one has only a DOI and the other only a PubMed id.
- An entry names a part by "Part" and an Arabic or Roman number, anywhere in its text, and "Part 2" is "Part II". "Part 1-8" and "Part 2a" are parts of their own. Entries that both name parts have to name the same ones, in the same order.
- An entry with no identifier, or no part, that matches two that differ in those is merged with neither. Entries that look alike and stay apart are reported.

### Files
- The DTD isn't read. An entity that holds markup, or stands for another file, is refused.
