// Finds numbers that look like references, but were typed with no link. They're only reported,
// since "Fig. 3" may be another paper's, and "[1, 2]" may be an interval.
import ./citations { Citation }
import ./document { Document, Word }
import ./items { Catalog }
import ./notation { Kind, Numeral }
import ./report { Note }

// Numbers in these are seldom citations.
const not_prose: List<Text> = [
  "ref", "label", "math", "tex-math", "code", "preformat", "monospace", "contrib-group", "aff",
]

// Numbers that are joined into a list, as in "Figs. 2 and 3".
data Series { kind: Kind, start: Size, numerals: List<Numeral> }

pub fn find(article: Document, catalog: Catalog, cited: [Citation], numbers: [Int]) -> List<Note> {
  var known = Map<Size, Kind>(), renumbered_links = Set<Size>()
  for citation in cited {
    for mention in citation.mentions {
      known[mention.numeral.at] = citation.kind
      if article.words[mention.numeral.at].xref is some(xref) { renumbered_links.add(xref) }
    }
  }

  for item in catalog.items {
    if item.label is :printed(numeral) { known[numeral.at] = item.kind }
  }

  var notes = List<Note>(), read_to: Size = 0
  for at in 0..article.words.size {
    if at < read_to { continue }
    series = series_at(article.words, at, known.get(at)) else continue
    read_to = series.numerals[series.numerals.size - 1].end
    unlinked = series.numerals.filter(numeral => {
      word = article.words[numeral.at]

      // A link may hold a number that it has no target for, as in "Fig. 2 vs. Fig. 5".
      (word.xref is none or (word.xref is some(xref) and renumbered_links.has(xref)))
        and not known.has(numeral.at)
        and not article.is_within(word.element, not_prose)
    })

    first = unlinked.first() else continue
    end = if notation.is_closer(article.words[read_to]) and is_bracketed(article.words, series) {
      read_to + 1
    } else {
      read_to
    }

    hints = unlinked.map(numeral => hint(article, catalog, numbers, series.kind, numeral))
    text = "\"{article.text_between(series.start, end)}\": {hints.join("; ")}"
    notes.push(report.note(article, :unlinked, article.words[first.at].span, text))
  }

  notes
}

fn is_bracketed(words: [Word], series: Series) -> Bool {
  words[series.start..series.numerals[series.numerals.size - 1].at].any(
    word => notation.is_opener(word)
  )
}

// `linked` is the kind of the citation that the first number is in, if any.
fn series_at(words: [Word], at: Size, linked: Kind?) -> Series? {
  first = try notation.numeral_at(words, at)
  lead = notation.lead_of(words, at)
  is_guess = linked is none and lead.caption is none
  if is_guess and lead.bracket != "[" and not is_raised_like_citation(words, at) { return none }

  kind = linked else lead.caption else :reference
  var numerals: List<Numeral> = [first]
  while notation.joint_after(words, numerals[numerals.size - 1], kind) is some(joint) {
    // The 3 of "in Fig. 2, 3 beams" is prose.
    is_prose = joint.connector == :comma
      and kind != :reference
      and not lead.is_plural
      and not joint.has_brackets
      and notation.lead_of(words, joint.next.at).caption is none
    if is_prose or words[joint.next.at].is_raised != words[at].is_raised { break }
    numerals.push(joint.next)
  }

  // Nothing is numbered 0, so that's an interval such as [0, 1]. A word after the last number may
  // be a unit, as in [5 mm].
  after = words[notation.skip_spaces(words, numerals[numerals.size - 1].end)]
  is_closed = after.text is "]" | "," | ";" or words[at].is_raised
  if is_guess and (not is_closed or numerals.any(numeral => numeral.value == 0)) { return none }
  Series { kind, start: lead.start, numerals }
}

// A superscript after a word or a full stop looks like a citation, but the one in mm² doesn't.
fn is_raised_like_citation(words: [Word], at: Size) -> Bool {
  before = words[notation.previous_word(words, at)]
  follows_prose = before.text is "." | "," | ";" | ":"
    or (before.kind == :letters and before.text.char_count() > 3)
  words[at].is_raised and not before.is_raised and follows_prose
}

// Says what the number would be now, if it was right before.
fn hint(article: Document, catalog: Catalog, numbers: [Int], kind: Kind, numeral: Numeral) -> Text {
  index = catalog.item_labeled(kind, numeral) catch _ {
    return "no one {kind.name} was numbered {article.words[numeral.at].text}"
  }

  item = catalog.items[index]
  (name, new_name) = (item.name(), item.new_name(numbers[index]))
  if name == new_name { "{name} keeps its number" } else { "{name} is now {new_name}" }
}
