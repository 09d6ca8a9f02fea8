// Corrects an article, from the bytes that are read to the bytes that are written.
import ./bibliography
import ./citations { Citation }
import ./document { Document }
import ./duplicates
import ./etree { Etree }
import ./items { Catalog }
import ./links
import ./notation { Kind }
import ./numbering
import ./report { Note }
import ./rewrite
import ./splice { Span }
import ./typed

pub data Corrected { file: List<u8>, notes: List<Note> }

// The article can't be corrected without guessing.
pub data Refused { problems: List<Note> }

pub fn correct(file: [u8]) -> Corrected {
  article = document.read(file)
  var notes = List<Note>()
  var catalog = items.find(article, edit notes)
  duplicates.merge(article, edit catalog, edit notes)
  found = links.read(article, catalog, edit notes)
  var cited = citations.read(article, catalog, found, edit notes)
  problems = notes.filter(note => note.topic == :problem)
  if not problems.is_empty() { fail Refused { problems } }

  mentioned = mentioned_units(article, catalog, cited)
  numbers = new_numbers(catalog, mentioned)
  notes.extend(describe(article, catalog, numbers, Set.of(mentioned)))
  notes.extend(typed.find(article, catalog, cited, numbers))

  for edit citation in cited {
    if citation.can_be_sorted(article, catalog) {
      citation.items = numbering.in_rising_order(citation.items, numbers)
    }
  }

  in_place = rewrite.edits(article, catalog, found, cited, numbers)
  edits = bibliography.reorder(article, catalog, numbers, in_place)
  source = splice.apply(article.source, Span { start: 0, end: article.source.size }, edits)
  Corrected { file: Etree.encode(source, article.encoding), notes }
}

// A caption that names its own figure doesn't cite it. Nor do the bibliography's links count, since
// their order depends on the numbers.
fn mentioned_units(article: Document, catalog: Catalog, cited: [Citation]) -> List<Int> {
  var units = List<Int>()
  for citation in cited {
    if article.is_within(citation.xref, ["ref"]) { continue }
    for index in citation.items {
      item = catalog.items[index]
      is_own = item.element <= citation.xref < article.elements[item.element].end
      if not is_own { units.push(item.unit) }
    }
  }

  units
}

// Returns each item's new number.
fn new_numbers(catalog: Catalog, mentioned: [Int]) -> List<Int> {
  all = mentioned + catalog.items.map(item => Int(item.unit))
  by_kind = Kind.all.map(kind => {
    numbering.by_first_appearance(all.filter(unit => catalog.items[unit].kind == kind))
  })

  catalog.items.map(item => by_kind[Int(item.kind)][item.unit])
}

fn describe(
  article: Document,
  catalog: Catalog,
  numbers: [Int],
  mentioned: Set<Int>,
) -> List<Note> {
  var notes = List<Note>()
  for index, item in catalog.items {
    name = item.name()
    new_name = item.new_name(numbers[index])
    if catalog.kept(index) != index {
      kept = catalog.items[item.unit].name()
      text = "{name} was the same work as {kept}, and is now {new_name}{item.summary(article)}"
      notes.push(item.note(article, :merged, text))
    } else if name != new_name {
      notes.push(item.note(article, :renumbered, "{name} is now {new_name}"))
    }

    if index == item.unit and not mentioned.has(index) {
      text = "{item.kind.name} {numbers[index]}{item.summary(article)}"
      notes.push(item.note(article, :uncited, text))
    }
  }

  notes
}
