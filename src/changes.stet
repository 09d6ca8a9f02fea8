// Lists the corrections that rest on a guess, so that the authors can check them.
import ./connectors
import ./items { Catalog, Item }
import ./links { Mention }
import ./naming
import ./notation { Kind, Numeral }
import ./reading { Reading }
import ./report { Note }

pub fn find(subject: Reading) -> List<Note> {
  claim lists_wrong_numbers(subject, result)

  var notes = List<Note>()
  for citation in subject.citations {
    for at, mention in citation.mentions {
      if wrong_number(subject, mention) is some(note) { notes.push(note) }
      if mention.middle is some(middle) {
        first = citation.mentions[at - 1]
        notes.append(misplaced_targets(subject, first, mention, middle))
        joint = mention.joint else panic("a range's end is joined to its start")
        if connectors.is_doubtful_range(
          subject.article.words, citation.kind, first.numeral, joint,
        ) {
          notes.push(range_note(subject, citation.kind, first, mention))
        }
      }
    }
  }

  notes
}

// If a link prints a number that none of its targets had, there's a note on that link's line.
pub spec fn lists_wrong_numbers(subject: Reading, notes: [Note]) -> Bool {
  every citation in subject.citations {
    every mention in citation.mentions {
      if wrong_link(subject, mention) is some(xref)
          and subject.article.elements.get(xref) is some(link) {
        any note in notes {
          note.topic == :changed and note.line == subject.article.line_of(link.open_tag)
        }
      }
    }
  }
}

spec fn wrong_link(subject: Reading, mention: Mention) -> Int? {
  xref = try subject.article.words.get(mention.numeral.at)?.xref
  shown = try mention.numeral.value
  had = try subject.catalog.items.get(mention.item)?.old_number
  link = try subject.links.to_items.get(xref)
  is_wrong = shown != had
    and every target in link.targets { subject.catalog.items.get(target.item)?.old_number != shown }

  if is_wrong { xref } else { none }
}

fn wrong_number(subject: Reading, mention: Mention) -> Note? {
  Reading { article, catalog, .. } = subject
  (numeral, item) = (mention.numeral, catalog.items[mention.item])
  xref = try article.words[numeral.at].xref
  (shown, had) = (try numeral.value, try item.old_number)

  // One number may link to both copies of a work.
  is_right = is_label_of(catalog, numeral, item)
    or subject.links.to_items[xref].targets.any(target => {
      other = catalog.items[target.item]
      other.unit == item.unit and is_label_of(catalog, numeral, other)
    })

  if is_right { return none }
  link_note(subject, xref, "{shown}{if shown == had { numeral.letter } else { "" }}", mention.item)
}

// The entries 12 and 12a are two works, but with no 12a, that's a part of 12.
fn is_label_of(catalog: Catalog, numeral: Numeral, item: Item) -> Bool {
  if item.old_number != numeral.value { return false }
  if item.kind != :reference or item.letter == numeral.letter { return true }
  item.letter.is_empty() and not catalog.items.any(other => {
    other.kind == :reference
      and other.old_number == item.old_number
      and other.letter == numeral.letter
  })
}

// A link whose ends are right may still have a target that isn't between them.
fn misplaced_targets(
  subject: Reading,
  first: Mention,
  last: Mention,
  middle: [Size],
) -> List<Note> {
  (some(low), some(high)) = (first.numeral.value, last.numeral.value) else return []
  xref = subject.article.words[last.numeral.at].xref else return []
  if [first, last].any(end => wrong_number(subject, end) is not none) { return [] }
  middle
    .filter(
      index => subject.catalog.items[index].old_number is some(had) and not low <= had <= high
    )
    .map(index => link_note(subject, xref, "{low}–{high}", index))
}

fn link_note(subject: Reading, xref: Size, shown: Str, target: Size) -> Note {
  name = naming.old_name(subject.catalog.items[target])
  text = "a link showed {shown}, but points to {name}, and now shows {subject.numbers[target]}"
  report.note(subject.article, :changed, subject.article.elements[xref].open_tag, text)
}

fn range_note(subject: Reading, kind: Kind, first: Mention, last: Mention) -> Note {
  (low, high) = (old_label(subject.catalog, first), old_label(subject.catalog, last))
  text = "{kind.name}s {low} to {high} were read as a range"
  place = subject.article.span_of_words(first.numeral.at, last.numeral.at)
  report.note(subject.article, :changed, place, text)
}

fn old_label(catalog: Catalog, end: Mention) -> Text {
  printed = end.numeral.value else panic("a range's ends print numbers")
  "{catalog.items[end.item].old_number else printed}{end.numeral.letter}"
}
