# Paper Citation Renumberer
After several authors have revised a paper, its numbering seldom follows the text. This command repairs that. It reads the article in JATS, the XML format that journals use, and renumbers its references, figures and equations in the order that they're first mentioned. It also merges duplicate bibliography entries, and writes out ranges such as "[1–4]", so that every citation refers to the same works as before.

You get a corrected copy of the article, and a report of what to check by hand. Your original is never changed. The doctype, entities, comments, encoding and layout all stay as they were typed, so a diff shows only the corrections.

## Correcting an article
To build the program, you need Stet, Python 3.11 or later, and a C compiler. Run these commands in the project's folder:

    stet build
    tmp/main example/paper.xml tmp/corrected.xml

The second command reads [the example paper](example/paper.xml), writes [the corrected article](example/corrected.xml) to tmp/corrected.xml, and prints [a report](example/report.txt). The output can't be the original file, and any other file of that name is replaced. If you move the program, keep the folder `main.foreign` beside it. That holds the Python code which reads the XML, with `xml.etree.ElementTree`, in a sandbox.

The program corrects the numbers that are *linked*, which means that they're in an `<xref>` element. A number with no link is *typed*. The program reports a typed number and leaves it alone, unless it ends a linked range or you give [`--link`](#linking-typed-numbers). An *item* is a reference, a figure or an equation.

Only links put references and figures in order. An equation is also mentioned where it's displayed, so equations are usually numbered down the page.

| Exit code | What it means |
|-|-|
| 0 | The article was written. |
| 1 | Nothing was written, and the message says what to repair. The file isn't a well-formed article, or it can't be corrected without guessing. For example, a range runs backward, a range has unlike brackets as "[3] through (5)" does, or an item would get the number in a label such as "Fig. 2 Test rig". |
| 2 | The command line is wrong, a `--keep` matches no phrase, or reading or writing failed. |

## Reading the report
The report's line numbers are those of the original article. The example's report ends like this:

    Uncited:
      line 30: reference 5: Berg A. Timber joints. 1998.
    Numbers that link to nothing:
      line 14: "[3]": reference 3 keeps its number

The sections come in this order, and an empty one is left out.

| Section | What it lists | What to do |
|-|-|-|
| Renumbered | These items have new numbers. | The article needs nothing more. Update anything outside it that uses the old numbers, such as a reply to the referees. |
| Merged | These entries were deleted as duplicates. The copy with the most identifiers was kept, or else the first. | Check that each was the same work as the one that was kept. If it wasn't, give the two their own identifiers in the original, and run the command again. |
| Uncited | Nothing in the text links to these items. They were kept, and are listed under their new numbers. | Cite or delete each one in the original, and run the command again. An equation may be fine as it is. |
| Linked | `--link` linked these phrases, and renumbered them. | Check that each refers to one of your own items. If one doesn't, run the command again with `--keep`. |
| Numbers that link to nothing | These are typed numbers and links to missing ids, which weren't changed, and numbers in a range that no item has, which were left out. | Link or correct each one that's a real reference. For a typed number, the line says what it should now be. |
| Left as it was, so check by hand | The program wasn't sure enough to change these. They include labels such as "Fig. A1", entries that look alike, two numbers that may be a range, and an equation that prints its own number, as with `\tag{2}`. | Decide what was meant. If it was a range or a duplicate, make that plain in the original, and run the command again. Correct any other number by hand. |
| Changed, so check by hand | These corrections rest on a guess. A link's number wasn't its target's, so the target was believed, or something like "Eq. (2) − Eq. (4)" was written out as a range. | Read each place in the corrected article. If the guess was wrong, mend the link or reword the phrase in the original, and run the command again. |

The report can't list what the program doesn't see, so also read [What else to check](#what-else-to-check) and [Known faults](#known-faults).

## Linking typed numbers
With `--link`, the program links phrases such as "[12]" and "Fig. 3" before it renumbers them. Each number means the item that had it in the original, and you get what you would by making those links by hand.

    tmp/main --link example/paper.xml tmp/corrected.xml

The report then ends:

    Linked:
      line 14: "[3]": reference 3 keeps its number

Use `--link` only on the original. The typed numbers in a corrected article are out of date, and would be linked to the wrong items.

Some phrases only look like citations, as "the interval [1, 2]" does. `--keep PHRASE` leaves typed every phrase that the report quotes exactly so. It needs `--link`, and you may repeat it. This command leaves the example's "[3]" typed:

    tmp/main --link --keep "[3]" example/paper.xml tmp/corrected.xml

A doubtful phrase stays typed anyway, and is listed under "Numbers that link to nothing". Examples are "Fig. 2 of Lee", "Fig. 3 and 4 beams", "Fig. 1, 2 and 3", "x[2]", "[4–2]", a bare "(2)", and a superscript straight after a subscript or before a slash. Nothing in an `<inline-formula>` or a `<disp-formula>` is linked. [NOTES.md](NOTES.md#linking) has the whole list.

## Closing up references
Every range is written out in full, even if its numbers are still consecutive, unless you give `--ranges`. Then three or more consecutive references with commas between them, in one pair of brackets or one superscript, are closed up with an en dash. So "[1, 2, 3, 5, 6, 8, 9, 10]" becomes "[1–3, 5, 6, 8–10]". This goes by the new numbers, after merging and sorting, and works with `--link` too.

    tmp/main --ranges example/paper.xml tmp/corrected.xml

The two ends keep their links, and the middle's links go. One link that holds a whole run keeps all its targets. The example's "[1, 2, 3, 4]" becomes:

    [<xref ref-type="bibr" rid="B2">1</xref>–<xref ref-type="bibr" rid="B4">4</xref>]

The numbers, the report and the exit code are the same as without it. Figures, equations, "Refs. 1, 2, 3" outside brackets, "[1], [2], [3]", "[1; 2; 3]" and numbers that are only typed stay written out. So does a link whose own id something names, or that points to just one of its entry's works. [NOTES.md](NOTES.md#closing-up) has the rarer cases.

## What else to check
These are the program's limits. A number *goes stale* if it's left as it was while its item gets a new one. [NOTES.md](NOTES.md) has the rules for unusual cases.

### Check that each range was seen
A range that's read as two items loses its middle, so write it with a dash before you run the command.
- "Between Figs. 2 and 5", "[2:5]" and most other languages' words, as in "Figuras 2 a 5", make two items, with no report.
- Once a plural has two numbers, "to" or a long dash before a number with its own word is prose. So "Figs. 1 and 2 to Fig. 5" is reported as two items.

### Check that no prose became a range
- Straight after a plural's first number, "to" always makes a range, even in "applying Eqs. (1) to Eq. (5)".
- "To" before a bare number makes one too, as in "Figs. 1 and 2 to 4 decimal places". That's listed under "Changed" for figures and equations, but "Refs. 1 and 2 to 4 places" isn't.
- "Ref. 1-4 specimens", "Eq. (1) is tied to Eq. (2) through Eq. (5)" and a subtraction with a hyphen, as in "Eq. (1) - Eq. (3)", are written out as ranges with no report.

### Look for numbers that aren't reported
These aren't seen, and may go stale.
- A list goes on past further panels, one word in parentheses, and a page with a semicolon, but it ends at anything else. So the 2 of "Figs. 1 (far left) and 2", "[1, ch. 4; 2]", "[1, p. 4, 2]" and "[1, p. 4; see 2]" is missed. So is that of "Fig. 1, 2", which has no "and", and a number after a `<break/>`.
- Words in the brackets hide a typed citation, as in "[reviewed in 2]" or "[2 among others]". Only "see", "also", "e.g." and "cf." may come before its first number, and only a comma, a semicolon, a colon, a page or "and" after its last.
- Unusual spellings are missed, such as "[2 3]", "Fig. No. 2", "Fig-2" and "［2］". So is a typed superscript in a formula, or one after "ACI 318", "RC" or "Lee’s".
- So are the numbers in an `<ext-link>`, in a table's "Ref." column, and in an attribute such as `alt="reference 3"`.
- So is a number that begins an entry's own text, as in "3 Lee" or "3A. Lee". "X." there is an initial, so write "[X]" or "?." for a number that's yet to be given.

### Check what `--link` linked
- "The interval [1, 2]", "Lee's Fig. 3" and "Supplementary Fig. 2" are all linked and renumbered unless you keep them.
- So is the 4 of "Figs. 1 and 2 to 4 decimal places" if all three numbers are typed, and that range isn't listed under "Changed".
- After a plural, a comma always continues the list, even in "Figs. 1 and 2 (right), 3 beams failed".
- Mathematics that's typed in the prose, such as "K = [2, 1]" or "δ = Pl³" with a `<sup>`, may be linked.

### Check the merged entries
- Only "Part" with a number keeps two entries apart, since "Part B" is often in a journal's name. With one DOI and similar words, "Part A" and "Part B", "Pt. 1" and "Pt. 2", or a bare "I" and "II" are merged.
- Two papers with one DOI and similar words are merged if they have the same tagged title, or if nothing that's read clashes. That's so if their first authors have one surname and initial, and one has no first page, or gives it in Roman numerals or another language, as in "S. 45".
- Entries may be merged if they differ only in their journal, in a sign as "−20 °C" and "+20 °C" do, or in a typed "[PubMed: 123]" or "ISBN-13:", which aren't read as identifiers.
- If a deleted entry named a second work in the same citation element or note, that work is lost.
- The poorer copy may be the one that's kept, such as an entry that's only a DOI.
- A true duplicate stays, and is reported, if one copy begins with its title, or spells its first author another way.

### Check the new order
- A link that points far ahead can put the displayed equations out of rising order. If the text links to the third equation before the second is displayed, they read (1), (3), (2).
- "Id. at 45.", "—. Slabs.", "Lee, op. cit." and "(1999) Ibid." may be moved away from the entry that they lean on, with no report.
- Several reference lists are numbered as one. So a duplicate under "Further reading" may replace the main list's entry, and a translated copy of a list gets new numbers.
- A group's panels that are labeled (1) and (2) are numbered as figures.
- A link in a `<sub-article>`, such as a referee's report, counts as a mention, so its entry isn't listed as uncited.

### If a message seems wrong
- Some sound text is refused, such as "design equations [2–4]" with only the 4 linked, and the linked panels of "Fig. 2(i)–(iii)".
- If the file's lines end in bare carriage returns, every note of the report is at line 1.

## Known faults
Each of these breaks one of the program's rules, and hasn't been fixed. The run succeeds, and the report gives no warning.
- Sorting can move words onto another work, so "(data from Table 4 of Ref. 2; Ref. 1)" becomes "(data from Table 4 of Ref. 1; Ref. 2)".
- An equation with no `<label>` that prints its own number isn't counted, so (1), `\tag{2}` and (3) come out as (1), (2) and (2).
- A linked range loses its middle if a word in parentheses follows its first end, as in "Figs. 1 (left)–3 (left)".
- Prose inside a link can be renumbered, so the link "Fig. 1, 3D view" may become "Fig. 1, 2D view", and cite another figure too.
- A number goes stale in a link to anything but an item, such as `<xref rid="G1">Fig. 1</xref>` where G1 is the figure's `<graphic>`.
- A range keeps only the first letter of a label such as "(2a,b)", so "Eqs. (1)–(3)" becomes "Eqs. (1), (2a), (3)".
- With entries labeled 2a and 2b, "[2a, b]" becomes "[2, b]", whose "b" names no entry.
- Two authors' works are merged if both begin with a rule and read alike, as "———. 2014. Annual report." may, and one is deleted and listed under "Merged".
- An equation that prints its own number isn't always reported when its label changes, as with `a=b\qquad(2)`.
- A continued figure gets its own number if its caption is "Test rig, continued.", while a separate figure with a repeated number keeps sharing it if its caption is "Continued loading of beam B."

## How sure it is
Some rules are proved for every input, some are checked on every run, and the rest are only tested. `stet prove` checks the proofs, and `stet test --scripts` runs the tests.

### What is proved
The proofs start from the article as it's been read: its items and their labels, its links, its typed phrases, and which numbers make a range. That reading is only tested, so no proof covers what it misses or misreads, as in the limits and faults above.

- Entries with different identifiers, or that name different parts, are never merged, even by way of a third entry. Reading an entry's identifiers and parts, and deciding that two entries are one work, are only tested.
- References, figures and equations are each numbered from one without gaps. Two items share a number only if they were merged, or are parts of one old number, as (3a) and (3b) are. Deciding which are parts is only tested.
- If a label such as "Fig. 2 Test rig" is left alone, its number goes to no item that didn't already have it. Finding those labels and their numbers is only tested. A number outside a label, as in `\tag{2}`, isn't covered.
- References and figures are numbered in the order that they're first cited, and the uncited ones come last. A link doesn't count if it's in the bibliography, or inside the figure that it names. The order among uncited items is only tested.
- Equations are numbered in the order that they're first displayed or cited. The order among those that one citation is first to mention is only tested.
- A range's middle has every item whose old number is between the printed ends, and none from outside them. A whole figure or equation may stand for its parts. Writing the middle into its citation is only tested. So are a middle that comes from a link's own targets, and the lettered parts of a figure or an equation at a range's end.
- Sorting a citation puts its numbers in rising order, with none lost, added or repeated. Deciding which citations may be sorted is only tested.
- Making the edits copies every byte that no edit names, and adds only the edits' own texts. Choosing the edits, and moving the entries, are checked below.
- If a link's number is taken to mean an item that had another, and none of the link's targets had it, the "Changed" section has a note on that link's line. An extra number gets none: in a link "Fig. 1, 5" to figure 1 alone, the 5 is taken to mean figure 5. The note is only tested for a wrong number that's hidden in a range, is paired with the wrong one of several targets, differs only in its letter, or can't be read.
- The report has as many notes of uncited items as there are uncited items, counting (3a) and (3b) as one. A run that succeeds prints its report.
- With `--link`, each number that's linked is given an item of the right kind that had that number, and that shared its label with no separate item. No number in a formula is chosen, nor any phrase that `--keep` quotes, and there are as many notes of linking as linked phrases. The article is then corrected by the same code as one that was linked by hand. The rest of choosing the phrases, and writing their links, are only tested.
- With `--ranges`, only references are chosen for closing up, and each range stands for three or more consecutive numbers. The report is made from the same notes as without it, and closing up returns no error, though that it never crashes is only tested. Given which numbers may be joined, the search finds every run at its full length. Deciding which may be joined, and that the runs are then closed up in the article, are only tested.
- Nothing is saved but a corrected article that has passed the checks below. It's saved only once the system has said that the output isn't the original file.

### What is checked on every run
Before the corrected article is saved, the program reads it afresh, and compares it with the original. With `--link`, it's compared with the article that has the new links. With `--ranges`, it's checked again once it's closed up, and a citation that would fail stays written out.

- Each citation outside the bibliography refers to the same works, in any order. Each linked number is its item's label, and the words of the prose and of the entries that are kept are unchanged. This reads citations and labels with the same code as the correction does, so it can't see words that both take for a citation's or an entry's number.
- Down the page, no item is mentioned before its turn. This goes by the labels, and not by the code that gives out numbers.
- No two merged entries have `<pub-id>` tags of one type that end differently, or for PubMed, PMC and arXiv, that have different numbers. This reads those tags with its own code, and doesn't look at identifiers that are only typed.
- Nothing that plainly looks like a linked range has been overlooked. This has its own, looser idea of what joins two numbers, and it looks at the original too. A doubtful case is reported, and loses its middle if it was a range. A range with other words between its ends, as in "Figs. 1 (left)–3 (left)", isn't seen at all.

### What is only tested
These jobs are only tested:
- The Python reads and writes the XML, the markup around the prose is kept, and a failed write leaves no half article.
- The program finds typed numbers, where their lists end and which kind they are, and reads each entry's first author and page.
- Citations inside the bibliography keep their works, and an "Ibid." keeps its meaning.
- The report is worded and laid out as shown, and lists the entries that look alike and the ranges that may be prose.
- A sound article is accepted.

Generated articles are compared with plain models: references and figures in many styles of range, equations in one, lists with "to" in any place, papers of one volume in many styles, and entries that begin like a number. On generated odd markup, no link may lose a work or print a wrong number, the other tags have to stay, and a paragraph with no range or lettered link has to be accepted. A script checks a 2 MB article with 3,300 entries, which takes about a second. One of 22 MB took 27 seconds and 1.7 GB.

For `--link`, generated articles are compared with ones linked by hand, down to the middles of their ranges and each phrase being listed once. Generated lists with panels and pages have to be linked or reported whole. On generated odd rows of numbers, linking may only add links, and may bring no refusal, doubt or lost work. A script checks a 2 MB article with 9,000 typed phrases, which takes about 3 seconds. A rare phrase whose links fail only the check above, such as a superscript "Refs. 2 (a) through 2; 3-5", has to be searched for, and each adds about 8 seconds at that size.

For `--ranges`, generated citations are compared with a plain model, and then written out again. On generated odd markup, closing up may lose no work and change no label. The script checks the 2 MB article with it too. That takes up to twice as long as without, and the one of 22 MB took a third longer, and 1.8 GB. A rare citation that fails the check once it's closed up has to be searched for, and each adds about 13 seconds at 2 MB.
