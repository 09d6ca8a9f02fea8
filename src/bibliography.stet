// Puts each reference list in the order of its new numbers, without the duplicates.
import unicode
import ./document { Document }
import ./items { Catalog }
import ./naming
import ./report { Note }
import ./splice { Edit, Span }

// Takes edits in the source's order. Those inside an entry move with it, and all that's between
// the entries, such as a heading, stays where it is.
pub fn reorder(article: Document, catalog: Catalog, numbers: [Int], edits: [Edit]) -> List<Edit> {
  var outside = List<Edit>(), texts = Map<Size, Text>(), lists = Map<Size?, List<Size>>(), next = 0
  for index, item in catalog.items {
    if item.kind != :reference { continue }
    span = article.elements[item.element].span()
    first = edits.partition_point(change => change.span.start < span.start)
    end = edits.partition_point(change => change.span.start < span.end)
    outside.extend(edits[next..first])
    next = end

    if catalog.kept(index) == index {
      texts[index] = splice.apply(article.source, span, edits[first..end])
      lists.get_or_insert(article.elements[item.element].parent, []).push(index)
    } else {
      outside.push(splice.delete(with_indent(article, item.element)))
    }
  }

  outside.extend(edits[next..])
  for _, entries in lists {
    for at, entry in entries.sorted_by(entry => numbers[entry]) {
      place = article.elements[catalog.items[entries[at]].element].span()
      outside.push(Edit { span: place, text: texts[entry] })
    }
  }

  outside
}

// An element and the spaces before it, so that removing it leaves no blank line.
fn with_indent(article: Document, element: Size) -> Span {
  span = article.elements[element].span()
  before = article.words[article.elements[element].first_word - 1]
  if before.kind == :space and before.span.end == span.start {
    before.span.through(span)
  } else {
    span
  }
}

// An entry such as "Ibid." would mean another work if it came to follow another entry.
pub fn find_stranded(article: Document, catalog: Catalog, numbers: [Int]) -> List<Note> {
  var lists = Map<Size?, List<Size>>(), notes = List<Note>()
  for index, item in catalog.items {
    if item.kind == :reference {
      lists.get_or_insert(article.elements[item.element].parent, []).push(index)
    }
  }

  for _, entries in lists {
    sorted =
      entries.filter(entry => catalog.kept(entry) == entry).sorted_by(entry => numbers[entry])
    for at in 1..entries.size {
      (before, item) = (entries[at - 1], catalog.items[entries[at]])
      if not points_back(item.wording(article)) { continue }
      place = sorted.find(entries[at]) else continue
      if sorted.get(place - 1) != catalog.kept(before) {
        source = naming.old_name(catalog.items[before])
        text = "{naming.old_name(item)} would no longer follow {source}, so write it out in full"
        notes.push(
          report.note(article, :problem, item.place(article), text + naming.summary(article, item))
        )
      }
    }
  }

  notes
}

// An "ibid." that comes after a year or a page means a work in the same entry. A rule stands for
// the authors of the entry before.
fn points_back(entry: Str) -> Bool {
  opening = unicode.split_prefix_where(entry, c => not c.is_digit()).0.lower_ascii()
  words = unicode.split_where(opening, c => not unicode.is_letter(c))
  words.any(word => word is "ibid" | "ibidem" | "idem")
    or ["——", "––", "---", "___", "⸻"].any(rule => entry.starts_with(rule))
}
