#!/bin/sh
# Runs the built program, $PROGRAM, with the real Python, in an empty folder.
set -eu

# An article in Latin-1 keeps its encoding. In octal, 351 is an accented e.
printf '<?xml version="1.0" encoding="ISO-8859-1"?>\r\n<article><p>B\351ton</p></article>' > latin.xml
"$PROGRAM" latin.xml out.xml
cmp latin.xml out.xml

# The original isn't written over by way of a link to it.
ln -s latin.xml link.xml
status=0
"$PROGRAM" latin.xml link.xml 2> error || status=$?
test "$status" = 2
grep -q 'would replace the article' error

# The example in README.md. A second run finds nothing more to change.
example=$(dirname "$0")/../example
"$PROGRAM" "$example/paper.xml" once.xml > report
diff "$example/corrected.xml" once.xml
diff "$example/report.txt" report
"$PROGRAM" once.xml twice.xml > report
cmp once.xml twice.xml

# Its typed [3] is linked, unless it's kept.
"$PROGRAM" --link "$example/paper.xml" linked.xml > report
sed 's/^Numbers that link to nothing:/Linked:/' "$example/report.txt" | diff - report
"$PROGRAM" --link --keep '[3]' "$example/paper.xml" kept.xml > report
cmp once.xml kept.xml

# Its four references are closed up, and a run without --ranges writes them out again.
"$PROGRAM" --ranges "$example/paper.xml" closed.xml > report
diff "$example/report.txt" report
grep -qF '[<xref ref-type="bibr" rid="B2">1</xref>–<xref ref-type="bibr" rid="B4">4</xref>]' closed.xml
"$PROGRAM" closed.xml reopened.xml > report
cmp once.xml reopened.xml
