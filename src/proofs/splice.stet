// Shows that splicing in order keeps each byte that no edit names.
part of splice

spec fn end_of(start: Int, ordered: [Edit]) -> Int {
  if ordered.is_empty() { start } else { ordered[ordered.size - 1].span.end }
}

// Whether each edit begins at or after the end of the one before.
spec fn are_apart(start: Int, ordered: [Edit]) -> Bool {
  last = ordered.last() else return true
  earlier = ordered[..ordered.size - 1]
  are_apart(start, earlier) and end_of(start, earlier) <= last.span.start
}

// The result is longer than the part by what its edits add.
proof fn spliced_size(source: [u8], start: Int, end: Int, ordered: [Edit], at: Int) {
  require are_apart(start, ordered), 0 <= start, end_of(start, ordered) <= end <= source.size
  require end_of(start, ordered) <= at
  claim start <= end_of(start, ordered)
  claim spliced(source, start, end, ordered).size == end - start + growth_before(ordered, at)

  if ordered.last() is some(last) {
    spliced_size(source, start, last.span.start, ordered[..ordered.size - 1], at)
  }
}

proof fn keeps_untouched(source: [u8], start: Int, end: Int, ordered: [Edit], at: Int) {
  require are_apart(start, ordered),
    0 <= start <= at < end,
    end_of(start, ordered) <= end <= source.size
  require is_untouched(ordered, at)
  claim 0 <= at - start + growth_before(ordered, at) < spliced(source, start, end, ordered).size
  claim spliced(source, start, end, ordered)[at - start + growth_before(ordered, at)] == source[at]

  if ordered.last() is some(last) {
    earlier = ordered[..ordered.size - 1]
    if at < last.span.start {
      keeps_untouched(source, start, last.span.start, earlier, at)
    } else {
      spliced_size(source, start, last.span.start, earlier, at)
    }
  }
}
