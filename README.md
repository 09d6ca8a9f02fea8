# Paper Citation Renumberer
Repairs the numbered citations, figures and equations in a journal article's JATS XML after revision.

It expands citation ranges, merges duplicate bibliography entries, and renumbers references, figures and equations by first mention. It writes the corrected article, and lists uncited items and typed numbers that link to nothing. Python's `xml.etree.ElementTree` reads the XML, in a sandbox. The doctype, entities, comments, encoding and layout all stay as they were typed, so a diff shows only the corrections.

Displaying an equation mentions it, so equations are usually numbered down the page. But a link that points far ahead comes first, and can put the displayed numbers out of rising order: if the text links to the third equation before the second is displayed, they read (1), (3), (2). Figures float, so only links order them.

## Running it
Building needs Python 3.11 or later, and a C compiler. Keep the folder `main.foreign` beside the program.

    stet build
    tmp/main example/paper.xml tmp/corrected.xml

That writes [this article](example/corrected.xml), and prints [this report](example/report.txt), whose lines are those of the original. Here is its end:

    Uncited:
      line 30: reference 5: Berg A. Timber joints. 1998.
    Numbers that link to nothing:
      line 14: "[3]": reference 3 keeps its number

Typed numbers are never changed unless they end a linked range, so go through that list by hand.

| Exit code | Meaning |
|-|-|
| 0 | The article was written. |
| 1 | Nothing was written. The file isn't a well-formed article, or the works in some citation can't be known for sure, as when a range runs backward. The message says what to repair. |
| 2 | The command line is wrong, or reading or writing failed. |

[NOTES.md](NOTES.md) has the rules for unusual cases.

## How sure it is
**Proved, for every input:**
- Entries with different identifiers are never grouped as one work, even by way of a third entry. Reading the identifiers from an entry, and deciding which entries to try, are only tested.
- Given the list of mentions, the new numbers run from one without gaps, in the order of first appearance. Making that list is only tested, apart from the next point.
- An equation gets a lower number than any that is neither displayed nor cited until after its display. Finding the equations and their citations is only tested, and so is the effect of a link that points ahead.
- The search for a range's middle finds every item whose old number is between its ends, and none from outside them. Recognizing the range, and its lettered parts such as (3b), is only tested.
- Sorting a citation, and dropping its repeats, neither loses nor adds a number.
- A corrected article is never returned until it has passed the check below.

**Checked on every run,** by reading the corrected article afresh before it's saved: each citation outside the bibliography refers to the same works, the labels and the linked numbers follow first mention, and the words of the prose and of the entries that are kept are unchanged. The check reads citations with the same code as the correction does, so it can't catch a range that both overlook.

**Only tested:** the Python, the report, the markup around the prose, and that a failed write leaves no half article. Whole outputs are compared with a plain model on generated articles, and a script checks a 2 MB article with 3,300 entries, which takes about a second. One of 21 MB took 20 seconds and 1.6 GB.
