# Paper Citation Renumberer
Repairs the numbered citations, figures and equations in a journal article's JATS XML after revision.
