// Changes parts of a text. The corrected article is made only in this way, so whatever no edit
// names is copied from the original.

// A stretch of the source, in bytes.
pub data Span { start: Size, end: Size } where start <= end

pub data Edit { span: Span, text: Text }

pub fn Span.through(self, last: Span) -> Span { Span { start: @start, end: last.end } }
pub fn Span.of(self, source: Str) -> Str { source[@start..@end] }

pub fn insert(at: Size, text: Str) -> Edit { Edit { span: Span { start: at, end: at }, text } }
pub fn delete(span: Span) -> Edit { Edit { span, text: "" } }

// Returns a part of the source with the edits made. They must be inside that part, and mustn't
// overlap. Insertions at one place keep their order.
pub fn apply(source: Str, part: Span, edits: [Edit]) -> Text {
  var output = "", copied_to = part.start
  for change in edits.sorted_by(change => (change.span.start, change.span.end)) {
    if change.span.start < copied_to { panic("edits never overlap") }
    output.add(source[copied_to..change.span.start])
    output.add(change.text)
    copied_to = change.span.end
  }

  output.add(source[copied_to..part.end])
  output
}

test "edits are made in the source's order, and the rest is copied" {
  edits = [
    Edit { span: Span { start: 4, end: 5 }, text: "E" },
    insert(4, "1"),
    insert(4, "2"),
    delete(Span { start: 2, end: 3 }),
  ]
  expect apply("abcdefg", Span { start: 1, end: 6 }, edits) == "bd12Ef"
}
