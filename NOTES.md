# Notes

## Open questions
- **Is showing an equation a mention of it?** SPEC.md treats references, figures and equations alike, so only a link counts. Equations that nothing links to are numbered last, and so displayed equations may not be in rising order. Many journals would want them in the order that they're shown.
- **Should a range be closed up again?** SPEC.md only says that ranges are expanded, so `[1–3]` is written as `[1, 2, 3]` even if its numbers are still consecutive.
- **Are a DOI and a PubMed id "different identifiers"?** If two entries each have identifiers, and share none, they're kept apart.

## Rules that must always hold
1. Every citation refers to the same works afterward, including those in the middle of a range. If I can't be told for sure which works those are, nothing is written.
2. My references, figures and equations are each numbered from one without gaps, in the order that I first mention them.
3. Entries with different publication identifiers are never merged, even by way of a third entry.
4. My prose stays unchanged, and so does the markup around it.
5. I'm told of every item that I don't cite, and of typed numbers that look like references but link to nothing.
6. My original file is never changed, and I never get half an article.
