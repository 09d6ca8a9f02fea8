// Corrects an article, from the bytes that are read to the bytes that are written.
import ./audit
import ./bibliography
import ./changes
import ./citations
import ./clashes
import ./document { Document }
import ./duplicates
import ./items
import ./naming
import ./numbering
import ./own_numbers
import ./reading { Reading }
import ./report { Note }
import ./rewrite
import ./typed

pub data Corrected { file: List<u8>, notes: List<Note> }

// The article can't be corrected without guessing.
pub data Refused { problems: List<Note> }

pub fn correct(file: [u8]) -> Corrected {
  // What's returned has passed the audit, against the reading of this very file.
  claim if succeeds {
    any audit.check(original, audited) returned _ {
      audited == result.file and any document.read(source) returned article {
        source == file and identical(original, understand(article).original)
      }
    }
  }

  // A problem is never passed over.
  claim if succeeds {
    any understand(_) returned understood {
      every note in understood.notes { note.topic != :problem }
    }
  }

  // No item newly shares its number with a label that's left alone.
  claim if succeeds {
    any audit.check(original, _) returned _ {
      clashes.have_no_clash(original.catalog, original.numbers)
    }
  }

  // The authors are told of each link whose number wasn't its target's.
  claim if succeeds {
    any audit.check(original, _) returned _ { changes.lists_wrong_numbers(original, result.notes) }
  }

  // The notes end with one for each item that nothing cites.
  claim if succeeds {
    any audit.check(original, _) returned _ { result.notes.ends_with(uncited_notes(original)) }
  }

  Understood { original, notes, .. } = understand(document.read(file))
  problems = notes.filter(note => note.topic == :problem)
  if not problems.is_empty() { fail Refused { problems } }

  corrected = corrected_file(original)
  audit.check(original, corrected)
  Corrected {
    file: corrected,
    notes: notes + describe(original) + changes.find(original) + uncited_notes(original),
  }
}

// `is_clear` is false if a link or a citation was refused.
pub data Understood { original: Reading, notes: List<Note>, is_clear: Bool }

// Whether the correction would pass its audit. Its order may still be refused, as for an "Ibid.".
pub fn Understood.can_be_rewritten(self) -> Bool {
  if not @is_clear { return false }
  audit.check(@original, corrected_file(@original)) catch _ { return false }
  true
}

pub fn understand(take article: Document) -> Understood {
  claim identical(result.original.article, article)
  claim duplicates.are_kept_apart(article, result.original.catalog)
  claim reading.has_no_gaps(result.original.catalog, result.original.numbers)
  claim reading.follows_first_mention(
    result.original.catalog, result.original.linked, result.original.numbers,
  )
  claim clashes.have_no_clash(result.original.catalog, result.original.numbers)
    or any note in result.notes { note.topic == :problem }

  var notes = List<Note>()
  var catalog = items.find(article, edit notes)
  duplicates.merge(article, edit catalog, edit notes)
  original = reading.of(article, catalog, edit notes)
  notes.append(citations.find_unlike_brackets(original.article, original.citations))

  // The order isn't known if a citation has been refused.
  is_clear = not notes.any(note => note.topic == :problem)
  if is_clear {
    notes.append(bibliography.find_stranded(original.article, original.catalog, original.numbers))
    clashing = clashes.find_clashes(original.article, original.catalog, original.numbers)
    notes.extend(clashing)
    prove clashing.is_empty() or notes[notes.size - 1].topic == :problem
  }

  Understood { original, notes, is_clear }
}

fn corrected_file(original: Reading) -> List<u8> {
  Reading { article, catalog, numbers, .. } = original
  var cited = copy original.citations
  for edit citation in cited {
    if citation.can_be_sorted(article, catalog) {
      citation.items = numbering.in_rising_order(citation.items, numbers)
    }
  }

  in_place = rewrite.edits(article, catalog, original.links, cited, numbers)
  edits = bibliography.reorder(article, catalog, numbers, in_place)
  article.edited(edits)
}

fn describe(original: Reading) -> List<Note> {
  Reading { article, catalog, numbers, .. } = original
  var notes = own_numbers.find_stale(article, catalog, numbers)
    + typed.find(article, catalog, original.citations, numbers)
  for index, item in catalog.items {
    name = naming.old_name(item)
    new_name = naming.new_name(item, numbers[index])
    if catalog.kept(index) != index {
      kept = naming.old_name(catalog.items[item.unit])
      text =
        "{name} was the same work as {kept}, and is now {new_name}{naming.summary(article, item)}"
      notes.push(report.note(article, :merged, item.place(article), text))
    } else if name != new_name {
      notes.push(report.note(article, :renumbered, item.place(article), "{name} is now {new_name}"))
    }
  }

  notes
}

fn uncited_notes(original: Reading) -> List<Note> {
  claim result.size == original.uncited().size and every note in result { note.topic == :uncited }

  original.uncited().map(index => {
    item = original.catalog.items[index]
    text = "{item.kind.name} {original.numbers[index]}{naming.summary(original.article, item)}"
    report.note(original.article, :uncited, item.place(original.article), text)
  })
}
