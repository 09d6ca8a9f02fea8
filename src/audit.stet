// Reads the corrected article afresh, and compares it with the original before it may be saved.
// This catches markup so unusual that the edits don't mean what they should.
import unicode
import ./document { Document }
import ./items
import ./naming
import ./notation { Kind }
import ./reading { Reading }
import ./report { Note }

// `effect` completes "the correction would …".
pub data Flaw { effect: Text }

pub fn check(original: Reading, file: [u8]) {
  // None of the checks is skipped.
  claim if succeeds {
    check_numbers returned _ and check_order returned _ and check_merges returned _
  }

  var notes = List<Note>()
  article = document.read(file) catch e { fail Flaw { effect: "break the XML: {e.reason}" } }
  catalog = items.find(article, edit notes)
  corrected = reading.of(article, catalog, edit notes)
  if notes.first_where(note => note.topic == :problem) is some(problem) {
    fail Flaw { effect: "leave an article in which {problem.text}" }
  }

  check_numbers(corrected)
  check_order(corrected)
  check_merges(original)
  (before, after) = (outline(original, original), outline(corrected, original))
  if before.prose != after.prose or before.items != after.items {
    fail Flaw { effect: "change the prose or the entries" }
  }

  for at, (line, works) in before.citations {
    if after.citations.get(at)?.1 != works {
      fail Flaw { effect: "change what's cited at line {line}" }
    }
  }

  if after.citations.size != before.citations.size { fail Flaw { effect: "add a citation" } }
}

// Each label has the number that first mention gives it, and each citation prints those.
fn check_numbers(corrected: Reading) {
  for index, item in corrected.catalog.items {
    if item.old_number != corrected.numbers[index] {
      fail Flaw { effect: "leave {naming.old_name(item)} out of order" }
    }
  }

  for citation in corrected.citations {
    for mention in citation.mentions {
      if mention.numeral.value != corrected.numbers[mention.item] {
        fail Flaw {
          effect: "print a wrong number for {naming.old_name(corrected.catalog.items[mention.item])}",
        }
      }
    }
  }
}

// Reads down the page as a copy editor would: no number may be more than one above all before it.
// This goes by the printed labels alone, so a slip in giving out the numbers can't hide from it.
fn check_order(corrected: Reading) {
  Reading { article, catalog, .. } = corrected
  var places = List<(Size, Size)>()
  for citation in corrected.citations {
    if article.is_within(citation.xref, ["ref"]) { continue }
    is_in_figure = article.is_within(citation.xref, ["fig", "fig-group"])
    for index in citation.items {
      item = catalog.items[index]
      parts = if is_in_figure {
        catalog.items.filter(part => (part.kind, part.old_number) == (item.kind, item.old_number))
      } else {
        [item]
      }

      is_own = parts.any(part => {
        own = article.elements[part.element].span()
        own.start <= citation.span.start < own.end
      })

      if not is_own { places.push((citation.span.start, index)) }
    }
  }

  for index, item in catalog.items {
    if item.kind == :equation {
      places.push((article.elements[item.element].open_tag.start, index))
    }
  }

  // What's never mentioned has to carry on from the rest.
  mentioned = places.sorted_by(place => place.0).map(place => catalog.items[place.1])
  var highest = Map<Kind, Int>()
  for item in mentioned + catalog.items.sorted_by(item => item.old_number else 0) {
    edit so_far = highest.get_or_insert(item.kind, 0)
    number = item.old_number else 0
    if not 1 <= number <= so_far + 1 {
      fail Flaw { effect: "put {naming.old_name(item)} before its turn" }
    }

    so_far = max(so_far, number)
  }
}

// Compares the merged entries' <pub-id> tags, without the code that read them for the merge.
fn check_merges(original: Reading) {
  Reading { article, catalog, .. } = original
  references = catalog.items.filter(item => item.kind == :reference)
  for _, merged in references.group_by(item => item.unit) {
    if merged.size == 1 { continue }
    tags = merged.map(item => tagged_identifiers(article, item.element))
    for at, later in tags {
      for earlier_at, earlier in tags[..at] {
        if later.any(
          (scheme, ends) => earlier.get(scheme) is some(others) and not ends.has_any(others)
        ) {
          names = "{naming.old_name(merged[earlier_at])} and {naming.old_name(merged[at])}"
          fail Flaw { effect: "merge {names}, whose identifiers differ" }
        }
      }
    }
  }
}

// By scheme, the letters and digits that end each identifier, since it may be written as a URL.
fn tagged_identifiers(article: Document, entry: Size) -> Map<Text, Set<List<u8>>> {
  var found = Map<Text, Set<List<u8>>>()
  for index in entry..article.elements[entry].end {
    element = article.elements[index]
    scheme = (element.attribute("pub-id-type") else continue).lower_ascii()
    text = article.text_of(index)
    if element.name != "pub-id" or scheme == "other" or text.is_empty() { continue }
    decoded = (text.percent_decode() else text).lower_ascii()
    end = if scheme is "pmid" | "pmcid" | "arxiv" {
      from_number = unicode.split_prefix_where(decoded, c => not c.is_digit()).1
      from_number.cut_in(address_signs).0.trim_end_chars(letters_and_stops)
    } else {
      decoded.cut_last('/').1 else decoded
    }

    found.get_or_insert(scheme, Set()).add(end.bytes.filter(b => b.is_digit() or b.is_letter()))
  }

  found
}

const address_signs = ascii_set("/?#")
const letters_and_stops = ascii_set_where(c => c is 'a'..='z' | '.')

// All that renumbering mustn't change. An item is known by its id and its words.
data Outline {
  prose: Text,
  items: List<Text>,
  citations: List<(Int, Set<Text>)>,  // each one's line and works, outside the bibliography
}

fn outline(subject: Reading, original: Reading) -> Outline {
  Reading { article, catalog, .. } = subject
  var is_prose = prose_words(subject)
  identities = catalog.items.map(item => {
    element = article.elements[item.element]
    id = element.attribute("id") else ""
    is_original_id = original.catalog.elements_by_id.get(id)?.size == 1
    words = prose_between(subject, is_prose, element.first_word, element.end_word)
    "{item.kind.name}|{if is_original_id { id } else { "" }}|{words}"
  })

  // The entries may move, so they're compared one by one.
  var kept = List<Text>()
  for index, item in catalog.items {
    if catalog.kept(index) == index { kept.push(identities[index]) }
    if item.kind == :reference {
      entry = article.elements[item.element]
      for at in entry.first_word..entry.end_word { is_prose[at] = false }
    }
  }

  cited = subject.citations.filter(citation => not article.is_within(citation.xref, ["ref"]))
  Outline {
    prose: prose_between(subject, is_prose, 0, article.words.size),
    items: kept.sorted(),
    citations: cited.map(citation => {
      works = Set.of(citation.items.map(item => identities[catalog.items[item].unit]))
      (article.line_of(citation.span), works)
    }),
  }
}

// Marks the words that aren't a label, a citation's numbers, or the spaces between entries.
fn prose_words(subject: Reading) -> List<Bool> {
  Reading { article, catalog, .. } = subject
  var is_prose = article.words.map(word => word.kind != :boundary)
  var stretches = List<(Size, Size)>()
  for item in catalog.items {
    if item.label is :printed(numeral) { stretches.push((numeral.at, numeral.end)) }
    for child in article.children(item.element) {
      label = article.elements[child]
      if label.name == "label" { stretches.push((label.first_word, label.end_word)) }
    }

    before = article.elements[item.element].first_word - 1
    if item.kind == :reference and article.words[before].kind == :space { is_prose[before] = false }
  }

  for citation in subject.citations {
    last = citation.mentions.last() else continue
    stretches.push((citation.mentions[0].numeral.at, last.numeral.end))
  }

  for (start, end) in stretches {
    for at in start..end { is_prose[at] = false }
  }

  is_prose
}

fn prose_between(subject: Reading, is_prose: [Bool], start: Size, end: Size) -> Text {
  var text = ""
  for at in start..end {
    if is_prose[at] {
      text.add(subject.article.words[at].span.of(subject.article.source))
    }
  }

  text
}
