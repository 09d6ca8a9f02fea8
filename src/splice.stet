// Changes parts of a text. The corrected article is made only in this way, so whatever no edit
// names is copied from the original.
part proofs/splice

// A stretch of the source, in bytes.
pub data Span { start: Size, end: Size } where start <= end

pub data Edit { span: Span, text: Text }

pub fn Span.through(self, last: Span) -> Span { Span { start: @start, end: last.end } }
pub fn Span.of(self, source: Str) -> Str { source[@start..@end] }

pub fn insert(at: Size, text: Str) -> Edit { Edit { span: Span { start: at, end: at }, text } }
pub fn delete(span: Span) -> Edit { Edit { span, text: "" } }

// Returns a part of the source with the edits made. They must be inside that part, and mustn't
// overlap. Insertions at one place keep their order.
pub fn apply(source: Str, part: Span, edits: [Edit]) -> Text {
  // A byte that no edit names is copied, and is only moved by the edits before it.
  claim every at in part.start..part.end {
    if is_untouched(edits, at) {
      result.get(at - part.start + growth_before(edits, at)) == source[at]
    }
  }

  // The edits' texts fill the places between those bytes, and nothing else is added.
  claim result.bytes == spliced(source.bytes, part.start, part.end, in_order(edits))

  var output = "", copied_to = part.start
  ordered = in_order(edits)
  for done, change in ordered {
    invariant copied_to == end_of(part.start, ordered[..done])
    invariant are_apart(part.start, ordered[..done])
    invariant output.bytes == spliced(source.bytes, part.start, copied_to, ordered[..done])

    if change.span.start < copied_to { panic("edits never overlap") }
    output.add(source[copied_to..change.span.start])
    output.add(change.text)
    copied_to = change.span.end
  }

  output.add(source[copied_to..part.end])
  prove output.bytes == spliced(source.bytes, part.start, part.end, ordered)
  prove every at in part.start..part.end {
    if is_untouched(edits, at) {
      output.get(at - part.start + growth_before(edits, at)) == source[at]
    }
  } by {
    keeps_untouched(source.bytes, part.start, part.end, ordered, at)
  }

  output
}

fn in_order(edits: [Edit]) -> List<Edit> {
  claim is_permutation(result, edits)

  edits.sorted_by(change => (change.span.start, change.span.end))
}

spec fn is_untouched(edits: [Edit], at: Int) -> Bool {
  every change in edits { not change.span.start <= at < change.span.end }
}

spec fn growth_before(edits: [Edit], at: Int) -> Int {
  edits.sum(change => if change.span.end <= at {
    change.text.size - (change.span.end - change.span.start)
  } else {
    0
  })
}

// The source from `start` to `end`, with each edit's text in place of its span.
spec fn spliced(source: [u8], start: Int, end: Int, ordered: [Edit]) -> [u8] {
  last = ordered.last() else return stretch(source, start, end)
  spliced(source, start, last.span.start, ordered[..ordered.size - 1])
    + last.text.bytes
    + stretch(source, last.span.end, end)
}

spec fn stretch(source: [u8], start: Int, end: Int) -> [u8] {
  if 0 <= start <= end <= source.size { source[start..end] } else { [] }
}

test "edits are made in the source's order, and the rest is copied" {
  edits = [
    Edit { span: Span { start: 4, end: 5 }, text: "E" },
    insert(4, "1"),
    insert(4, "2"),
    delete(Span { start: 2, end: 3 }),
  ]
  expect apply("abcdefg", Span { start: 1, end: 6 }, edits) == "bd12Ef"
}
