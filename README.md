# Paper Citation Renumberer
Repairs the numbered citations, figures and equations in a journal article's JATS XML after revision.

It expands citation ranges, merges duplicate bibliography entries, and renumbers references, figures and equations by first mention. It writes the corrected article, and lists uncited items and typed numbers that link to nothing, or links those first if you ask. It can also close up consecutive references, as in "[1–12]". Python's `xml.etree.ElementTree` reads the XML, in a sandbox. The doctype, entities, comments, encoding and layout all stay as they were typed, so a diff shows only the corrections.

Displaying an equation mentions it, so equations are usually numbered down the page. But a link that points far ahead comes first, and can put the displayed numbers out of rising order: if the text links to the third equation before the second is displayed, they read (1), (3), (2). Figures float, so only links order them.

## Running it
Building needs Python 3.11 or later, and a C compiler. Keep the folder `main.foreign` beside the program.

    stet build
    tmp/main example/paper.xml tmp/corrected.xml

That writes [this article](example/corrected.xml), and prints [this report](example/report.txt), whose lines are those of the original. Here is its end:

    Uncited:
      line 30: reference 5: Berg A. Timber joints. 1998.
    Numbers that link to nothing:
      line 14: "[3]": reference 3 keeps its number

Without `--link`, typed numbers are never changed unless they end a linked range, so go through that list by hand, and any under "Left as it was" too. The last section, "Changed, so check by hand", has the corrections that rest on a guess, such as a link whose number wasn't its target's, or "Eq. (2) − Eq. (4)" or "Figs. 1 and 2 to 4 decimal places" written out as a range.

| Exit code | Meaning |
|-|-|
| 0 | The article was written. |
| 1 | Nothing was written. The file isn't a well-formed article, an item would get the number in a label such as "Fig. 2 Test rig", a range has unlike brackets, as "[3] through (5)" does, or the works in some citation can't be known for sure, as when a range runs backward. The message says what to repair. |
| 2 | The command line is wrong, a `--keep` matches no phrase, or reading or writing failed. |

## Linking typed numbers
`--link` links phrases such as "[12]" and "Fig. 3" before renumbering. Each number means the item that had it in the original, and you get what you would by making those links by hand.

    tmp/main --link example/paper.xml tmp/corrected.xml

The report then ends:

    Linked:
      line 14: "[3]": reference 3 keeps its number

`--keep PHRASE` is for prose such as "the interval [1, 2]". It leaves typed every phrase that the report quotes exactly so. It needs `--link`, and may be repeated.

    tmp/main --link --keep "[1, 2]" --keep "Fig. 4" paper.xml corrected.xml

A doubtful phrase stays typed, and is listed under "Numbers that link to nothing". Examples are "Fig. 2 of Lee", "Fig. 3 and 4 beams", "Fig. 1, 2 and 3", "x[2]", "[4–2]", a bare "(2)", and a superscript straight after a subscript or before a slash. Nothing in a formula is linked. [NOTES.md](NOTES.md#linking) has the whole list.

- **These rules guess, so read "Linked:".** "The interval [1, 2]", "Lee's Fig. 3" and "Supplementary Fig. 2" are all linked and renumbered unless you keep them. So is the 4 of "Figs. 1 and 2 to 4 decimal places" if all three are typed, and that range isn't listed under "Changed".
- **A formula is an `<inline-formula>` or a `<disp-formula>`.** Mathematics that's typed in the prose, such as "K = [2, 1]" or "δ = Pl³" with a `<sup>`, may still be linked. A formula's superscripts aren't reported, so a typed citation there goes stale.
- **Use `--link` on the original.** The typed numbers in a corrected article are stale, and would be linked to the wrong items.

## Closing up references
Every range is written out in full, unless you give `--ranges`. Then three or more consecutive references with commas between them, in one pair of brackets or one superscript, are closed up with an en dash. So "[1, 2, 3, 5, 6, 8, 9, 10]" becomes "[1–3, 5, 6, 8–10]". This goes by the new numbers, after merging and sorting, and works with `--link` too.

    tmp/main --ranges example/paper.xml tmp/corrected.xml

The two ends keep their links, and the middle's links go. One link that holds a whole run keeps all its targets. The example's "[1, 2, 3, 4]" becomes:

    [<xref ref-type="bibr" rid="B2">1</xref>–<xref ref-type="bibr" rid="B4">4</xref>]

The numbers, the report and the exit code are the same as without it. Figures, equations, "Refs. 1, 2, 3" outside brackets, "[1], [2], [3]", "[1; 2; 3]" and numbers that are only typed stay written out. So does a link whose own id something names, or that points to just one of its entry's works. [NOTES.md](NOTES.md#closing-up) has the rarer cases.

## What it doesn't see
- "Between Figs. 2 and 5", "[2:5]" and most other languages' words, as in "Figuras 2 a 5", make two items, with no report. If a range was meant, its middle is lost.
- Once a plural has two numbers, "to" or a long dash before a number with its own word is prose. So if "Figs. 1 and 2 to Fig. 5" was a range, it loses its middle, and is reported as two items. Straight after a plural's first number it's always a range, even in "applying Eqs. (1) to Eq. (5)". So is "to" with a bare end, and "Refs. 1 and 2 to 4 places" isn't listed under "Changed", as figures and equations are.
- A list goes on past further panels, one word in parentheses, and a page with a semicolon. It ends at anything else, so the 2 of "Figs. 1 (far left) and 2", "[1, ch. 4; 2]", "[1, p. 4, 2]" or "[1, p. 4; see 2]" isn't seen, and may go stale. Nor is that of "Fig. 1, 2", with no "and". After a plural, a comma always goes on, even in "Figs. 1 and 2 (right), 3 beams failed".
- A number that begins an entry's own text, as in "3 Lee" or "3A. Lee", isn't reported, and may go stale. "X." there is an initial, so write "[X]" or "?." for a number that's yet to be given.
- Words in the brackets hide a typed citation, as in "[reviewed in 2]" or "[2 among others]". Only "see", "also", "e.g." and "cf." may come before its first number, and only a comma, a semicolon, a colon, a page or "and" after its last.
- "Eq. (4), (2) models" can't be told from a list of equations, so its "(2)" is reported as an equation. So is the "[2]" of "the design equation [2]", which can't be told from "Eq. [2]".
- Only "Part" with a number keeps two entries apart, since "Part B" is often in a journal's name. With one DOI and alike words, "Part A" and "Part B", "Pt. 1" and "Pt. 2", or a bare "I" and "II" are merged, and the report says so.
- Two papers with one DOI and alike words are still merged if they have the same tagged title, or if nothing that's read clashes. That's so if their first authors have one surname and initial, and one has no first page, or gives it in Roman numerals or another language, as in "S. 45". A true duplicate stays, and is reported, if one copy begins with its title, or spells its first author another way.

[NOTES.md](NOTES.md) has the rules for unusual cases, and any open questions.

## How sure it is
The proofs start from the article as it's been read: its items and their labels, its links, its typed phrases, and which numbers make a range. That reading is only tested, so no proof covers what it misses or misreads. [REVIEWS.md](REVIEWS.md) has known cases. Also only tested are the report's wording and layout, and that a sound article is accepted.

**Proved, for every input:**
- Entries with different identifiers, or that name different parts, are never merged, even by way of a third entry. Reading an entry's identifiers and parts, and deciding that two entries are one work, are only tested.
- References, figures and equations are each numbered from one without gaps. Two items share a number only if they were merged, or are parts of one old number, as (3a) and (3b) are. Deciding which are parts is only tested.
- If a label such as "Fig. 2 Test rig" is left alone, its number goes to no item that didn't already have it. Finding those labels and their numbers is only tested. A number outside a label, as in `\tag{2}`, isn't covered.
- References and figures are numbered in the order that they're first cited, and the uncited ones come last. A link doesn't count if it's in the bibliography, or inside the figure that it names. The order among uncited items is only tested.
- Equations are numbered in the order that they're first displayed or cited. The order among those that one citation is first to mention is only tested.
- A range's middle has every item whose old number is between the printed ends, and none from outside them. A whole figure or equation may stand for its parts. Writing the middle into its citation is only tested. So are a middle that comes from a link's own targets, and the lettered parts of a figure or an equation at a range's end.
- Sorting a citation puts its numbers in rising order, with none lost, added or repeated. Deciding which citations may be sorted is only tested.
- Making the edits copies every byte that no edit names, and adds only the edits' own texts. Choosing the edits, and moving the entries, are checked below.
- If a link's number is taken to mean an item that had another, and none of the link's targets had it, the "Changed" section has a note on that link's line. An extra number gets none: in a link "Fig. 1, 5" to figure 1 alone, the 5 is taken to mean figure 5. The note is only tested for a wrong number that's hidden in a range, is paired with the wrong one of several targets, differs only in its letter, or can't be read.
- The report has as many notes of uncited items as there are uncited items, counting (3a) and (3b) as one. A run that succeeds prints its report.
- With `--link`, each number that's linked is given an item of the right kind that had that number, and that shared its label with no separate item. No number in a formula is chosen, nor any phrase that `--keep` quotes, and there are as many notes of linking as linked phrases. The article is then corrected by the same code as one that was linked by hand. The rest of choosing the phrases, and writing their links, are only tested.
- With `--ranges`, only references are chosen for closing up, and each range stands for three or more consecutive numbers. The report is made from the same notes as without it, and closing up returns no error, though that it never crashes is only tested. Given which numbers may be joined, the search finds every run at its full length. Deciding which may be joined, and that the runs are then closed up in the article, are only tested.
- Nothing is saved but a corrected article that has passed the checks below. It's saved only once the system has said that the output isn't the original file.

**Checked on every run,** by reading the corrected article afresh before it's saved, and comparing it with the original. With `--link`, it's compared with the article that has the new links. With `--ranges`, it's checked again once it's closed up, and a citation that would fail stays written out.
- Each citation outside the bibliography refers to the same works, in any order. Each linked number is its item's label, and the words of the prose and of the entries that are kept are unchanged. This reads citations and labels with the same code as the correction does, so it can't see words that both take for a citation's or an entry's number.
- Down the page, no item is mentioned before its turn. This goes by the labels, and not by the code that gives out numbers.
- No two merged entries have `<pub-id>` tags of one type that end differently, or for PubMed, PMC and arXiv, that have different numbers. This reads those tags with its own code, and doesn't look at identifiers that are only typed.
- Nothing that plainly looks like a linked range has been overlooked. This has its own, looser idea of what joins two numbers, and it looks at the original too. A doubtful case is reported, and loses its middle if it was a range. A range with other words between its ends, as in "Figs. 1 (left)–3 (left)", isn't seen at all.

**Only tested:** the Python, finding typed numbers, where their lists end and which kind they are, reading first authors and pages, listing look-alike entries and the ranges that may be prose, the works that are cited inside the bibliography, that an "Ibid." keeps its meaning, the markup around the prose, and that a failed write leaves no half article. Generated articles are compared with plain models: references and figures in many styles of range, equations in one, lists with "to" in any place, papers of one volume in many styles, and entries that begin like a number. On generated odd markup, no link may lose a work or print a wrong number, the other tags have to stay, and a paragraph with no range or lettered link has to be accepted. A script checks a 2 MB article with 3,300 entries, which takes about a second. One of 22 MB took 27 seconds and 1.7 GB.

For `--link`, generated articles are compared with ones linked by hand, down to the middles of their ranges and each phrase being listed once. Generated lists with panels and pages have to be linked or reported whole. On generated odd rows of numbers, linking may only add links, and may bring no refusal, doubt or lost work. A script checks a 2 MB article with 9,000 typed phrases, which takes about 3 seconds. A rare phrase whose links fail only the check above, such as a superscript "Refs. 2 (a) through 2; 3-5", has to be searched for, and each adds about 8 seconds at that size.

For `--ranges`, generated citations are compared with a plain model, and then written out again. On generated odd markup, closing up may lose no work and change no label. The script checks the 2 MB article with it too. That takes up to twice as long as without, and the one of 22 MB took a third longer, and 1.8 GB. A rare citation that fails the check once it's closed up has to be searched for, and each adds about 13 seconds at 2 MB.
