// Takes a second look for ranges that the citations' reader has passed over. Renumbering the ends
// of one would change its middle, and the audit would read it just as wrongly. So this has its own,
// looser idea of what may join two numbers, and mustn't share the reader's.
import unicode
import ./citations { Citation }
import ./document { Document, Word }
import ./items { Catalog }
import ./links { Links }
import ./notation
import ./report { Note }

// A number or an empty link. Positions count words.
data End {
  start: Size,
  end: Size,
  value: Int?,
  item: Size?,                     // none if it's only typed
  is_accounted_for: Bool = false,  // whether the reader has seen that it may end a range
}

// What a word may be in a range.
type Part = gap | closer | opener | caption | comma | dot | dash | ellipsis | weak_sign | prose

type Verdict = no_range | maybe_range | range

pub fn find(article: Document, catalog: Catalog, found: Links, cited: [Citation]) -> List<Note> {
  ends = ends_in(article, found, cited)
  var notes = List<Note>()
  for at in 1..ends.size {
    (first, last) = (ends[at - 1], ends[at])
    if last.is_accounted_for or last.start < first.end { continue }
    (topic, text): (report.Topic, Str) = match judge(article, catalog, first, last) {
      :no_range => continue
      :maybe_range => (:doubtful, "was read as two items, and not as a range")
      :range =>
        (:problem, "looks like a range, so join its ends with one dash, and bracket them alike")
    }

    printed = article.text_between(first.start, last.end)
    notes.push(report.note(article, topic, article.words[first.start].span, "\"{printed}\" {text}"))
  }

  notes
}

fn ends_in(article: Document, found: Links, cited: [Citation]) -> List<End> {
  var ends = List<End>(), linked = Set<Size>(), numbering_links = Set<Size>()
  for citation in cited {
    if citation.mentions.is_empty() and article.text_of(citation.xref).is_empty() {
      link = article.elements[citation.xref]
      ends.push(End {
        start: link.first_word,
        end: link.end_word,
        value: none,
        item: citation.items[0],
      })
    }

    for mention in citation.mentions {
      notation.Numeral { at, end, value, .. } = mention.numeral
      is_accounted_for = mention.joint is some(joint) and joint.may_be_range()
      ends.push(End { start: at, end, value, item: mention.item, is_accounted_for })
      linked.add(at)
      if article.words[at].xref is some(xref) { numbering_links.add(xref) }
    }
  }

  for at, word in article.words {
    if word.kind != :digits or linked.has(at) { continue }

    // The number of a table, or one in a name, is no end.
    if word.xref is some(xref) and not numbering_links.has(xref) and not found.broken.has(xref) {
      continue
    }

    numeral = notation.numeral_at(article.words, at) else continue
    ends.push(End { start: at, end: numeral.end, value: numeral.value, item: none })
  }

  ends.sorted_by(each => (each.start, each.end))
}

fn judge(article: Document, catalog: Catalog, first: End, last: End) -> Verdict {
  item = catalog.items[first.item else last.item else return :no_range]
  var parts = List<Part>()
  for word in article.words[first.end..last.start] {
    part = part_of(article, word)
    if part == :prose { return :no_range }
    parts.push(part)
  }

  bridge = bridge_of(parts) else return :no_range
  if (first.item, last.item) is (some(_), some(second)) {
    other = catalog.items[second]
    is_within_one = other.unit == item.unit and first.value == last.value
    if other.kind != item.kind or is_within_one { return :no_range }

    // "(Fig. 2) – Fig. 4 shows" is likely to be prose.
    is_even = parts.count(part => part == :closer) == parts.count(part => part == :opener)
    return if bridge.is_strong and (bridge.is_tight or is_even) { :range } else { :maybe_range }
  }

  // A typed number may be prose, so it takes more to believe that it's an end.
  typed = (if first.item is none { first.value } else { last.value }) else return :no_range
  is_level = article.words[first.start].is_raised == article.words[last.start].is_raised
  if not bridge.is_strong or not bridge.is_tight or not is_level { return :no_range }

  others = catalog.items.filter(each => each.kind == item.kind)
  highest = max(others.size, others.filter_map(each => each.old_number).max() else 0)
  if 1 <= typed <= highest { :range } else { :no_range }
}

// A weak sign, such as "to", often means no range. A tight one has no space beside it.
data Bridge { is_strong: Bool, is_tight: Bool }

// Brackets may close before the sign, and a caption and brackets may come after it.
fn bridge_of(parts: [Part]) -> Bridge? {
  start = try parts.find_where(part => part is not :gap | :closer)
  end = parts.find_where(part => part is :opener | :caption) else parts.size
  if end <= start or parts[end..].any(part => part is not :gap | :opener | :caption | :dot) {
    return none
  }

  sign = parts[start..end].filter(part => part != :gap)
  is_ellipsis = (sign.has(:ellipsis) or sign.count(part => part == :dot) >= 3)
    and sign.all(part => part is :ellipsis | :dot | :comma)
  if not is_ellipsis and sign.any(part => part is not :dash | :weak_sign) { return none }
  Bridge { is_strong: is_ellipsis or sign.has(:dash), is_tight: not parts[..end].has(:gap) }
}

// These can stand in the middle of a sentence.
const passing_elements: List<Text> = ["inline-formula", "break", "abbrev", "overline", "strike"]

fn part_of(article: Document, word: Word) -> Part {
  match word.kind {
    :space => :gap
    :boundary => if article.is_within(word.element, passing_elements) { :gap } else { :prose }
    :digits | :question_marks => :prose
    :letters => part_named(word.text.lower_ascii())
    :symbol => part_of_symbol(word.text)
  }
}

fn part_named(word: Str) -> Part {
  match word {
    "through" | "thru" | "sim" => :dash
    "dots" | "ldots" | "cdots" => :ellipsis
    "to" | "up" | "until" | "till" => :weak_sign
    else => if caption_starts.any(start => word.starts_with(start)) { :caption } else { :prose }
  }
}

const caption_starts: List<Text> = ["ref", "fig", "abb", "eq", "formula", "expression"]

fn part_of_symbol(symbol: Str) -> Part {
  [c] = symbol.char_list()[..] else return :prose
  match c {
    '—' | '―' => :weak_sign
    '−' | '⁻' | '₋' | '⁃' | '~' | '∼' | '～' => :dash
    '…' | '⋯' | '‥' => :ellipsis
    '.' => :dot
    ',' => :comma
    '$' | '\\' => :gap  // as in TeX's $\sim$
    else => match unicode.category(c) {
      :dash_punctuation => :dash
      :open_punctuation => :opener
      :close_punctuation => :closer
      :format => :gap  // such as a soft hyphen
      else => :prose
    }
  }
}
