// Puts each reference list in the order of its new numbers, without the duplicates.
import ./document { Document }
import ./items { Catalog }
import ./splice { Edit, Span }

// Takes edits in the source's order. Those inside an entry move with it, and all that's between
// the entries, such as a heading, stays where it is.
pub fn reorder(article: Document, catalog: Catalog, numbers: [Int], edits: [Edit]) -> List<Edit> {
  var outside = List<Edit>(), texts = Map<Size, Text>(), lists = Map<Size?, List<Size>>(), next = 0
  for index, item in catalog.items {
    if item.kind != :reference { continue }
    span = article.elements[item.element].span()
    first = edits.partition_point(change => change.span.start < span.start)
    end = edits.partition_point(change => change.span.start < span.end)
    outside.extend(edits[next..first])
    next = end

    if catalog.kept(index) == index {
      texts[index] = splice.apply(article.source, span, edits[first..end])
      lists.get_or_insert(article.elements[item.element].parent, []).push(index)
    } else {
      outside.push(splice.delete(with_indent(article, item.element)))
    }
  }

  outside.extend(edits[next..])
  for _, entries in lists {
    for at, entry in entries.sorted_by(entry => numbers[entry]) {
      place = article.elements[catalog.items[entries[at]].element].span()
      outside.push(Edit { span: place, text: texts[entry] })
    }
  }

  outside
}

// An element and the spaces before it, so that removing it leaves no blank line.
fn with_indent(article: Document, element: Size) -> Span {
  span = article.elements[element].span()
  before = article.words[article.elements[element].first_word - 1]
  if before.kind == :space and before.span.end == span.start {
    before.span.through(span)
  } else {
    span
  }
}
