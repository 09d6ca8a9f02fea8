// Takes a second look for ranges that the citations' reader has passed over. Renumbering the ends
// of one would change its middle, and the audit would read it just as wrongly. So this has its own,
// looser idea of what may join two numbers, and mustn't share the reader's.
import unicode
import ./citations { Citation }
import ./document { Document, Word }
import ./items { Catalog }
import ./links { Links }
import ./notation
import ./report { Note }

// A number or an empty link. Positions count words.
data End {
  start: Size,
  end: Size,
  value: Int?,
  item: Size?,                     // none if it's only typed
  is_accounted_for: Bool = false,  // whether the reader has seen that it may end a range
}

fn End.is_typed(self, article: Document) -> Bool {
  @start < @end and article.words[@start].xref is none
}

// What a word may be in a range.
type Part =
  | gap
  | closer
  | opener
  | caption
  | panel
  | comma
  | conjunction
  | dot
  | dash
  | ellipsis
  | weak_sign
  | prose

type Verdict = no_range | maybe_range | range

const refusal: Text = "looks like a range, so join its ends with one dash, and bracket them alike, "
  + "or, if it's no range, put a space or a word in place of the sign"

pub fn find(article: Document, catalog: Catalog, found: Links, cited: [Citation]) -> List<Note> {
  ends = ends_in(article, found, cited)
  var notes = List<Note>()
  for at in 1..ends.size {
    (first, last) = (ends[at - 1], ends[at])
    if last.is_accounted_for or last.start < first.end { continue }
    (topic, text): (report.Topic, Str) = match judge(article, catalog, first, last) {
      :no_range => continue
      :maybe_range => (:doubtful, "was read as two items, and not as a range")
      :range => (:problem, refusal)
    }

    printed = article.text_between(first.start, last.end)
    place = article.span_of_words(first.start, last.start)
    notes.push(report.note(article, topic, place, "\"{printed}\" {text}"))
  }

  notes
}

fn ends_in(article: Document, found: Links, cited: [Citation]) -> List<End> {
  var ends = List<End>(), linked = Set<Size>(), numbering_links = Set<Size>()
  for citation in cited {
    if citation.mentions.is_empty() and article.text_of(citation.xref).is_empty() {
      link = article.elements[citation.xref]
      ends.push(End {
        start: link.first_word,
        end: link.end_word,
        value: none,
        item: citation.items[0],
      })
    }

    for mention in citation.mentions {
      notation.Numeral { at, end, value, .. } = mention.numeral
      is_accounted_for = mention.joint is some(joint) and joint.may_be_range()
      ends.push(End { start: at, end, value, item: mention.item, is_accounted_for })
      linked.add(at)
      if article.words[at].xref is some(xref) { numbering_links.add(xref) }
    }
  }

  for at, word in article.words {
    if word.kind != :digits or linked.has(at) { continue }

    // The number of a table, or one in a name, is no end.
    if word.xref is some(xref) and not numbering_links.has(xref) and not found.broken.has(xref) {
      continue
    }

    if typed_end(article, at) is some(end) { ends.push(end) }
  }

  ends.sorted_by(each => (each.start, each.end))
}

// A number that markup has cut in two can't be rewritten, but it can still end a range.
fn typed_end(article: Document, start: Size) -> End? {
  if notation.numeral_at(article.words, start) is some(numeral) {
    return End { start, end: numeral.end, value: numeral.value, item: none }
  }

  end = notation.end_of_digits(article.words, start)
  if end == start + 1 or notation.is_more_of(article.words[start], article.words[start - 1]) {
    return none
  }

  End { start, end, value: article.text_between(start, end).to_int(), item: none }
}

fn judge(article: Document, catalog: Catalog, first: End, last: End) -> Verdict {
  item = catalog.items[first.item else last.item else return :no_range]
  var parts = List<Part>()
  for word in article.words[first.end..last.start] {
    part = part_of(article, word)
    if part == :prose { return :no_range }
    parts.push(part)
  }

  past_panels = parts[end_of_panels(parts)..]
  bridge = bridge_of(past_panels) else return :no_range

  // The dash of "struts [3] – (5) rigs" stands for a comma.
  between = article.words[last.start - past_panels.size..last.start]
  if (first.is_typed(article) or last.is_typed(article))
      and between.any(notation.is_dash)
      and notation.changes_brackets(between) {
    return :no_range
  }

  if (first.item, last.item) is (some(_), some(second)) {
    other = catalog.items[second]
    is_within_one = other.unit == item.unit and first.value == last.value
    if other.kind != item.kind or is_within_one { return :no_range }

    // "(Fig. 2) – Fig. 4 shows" is likely to be prose.
    is_even = parts.count(part => part == :closer) == parts.count(part => part == :opener)
    return if bridge.is_strong and (bridge.is_tight or is_even) { :range } else { :maybe_range }
  }

  // A typed number may be prose, so it takes more to believe that it's an end.
  typed = (if first.item is none { first.value } else { last.value }) else return :no_range
  is_level = article.words[first.start].is_raised == article.words[last.start].is_raised
  others = catalog.items.filter(each => each.kind == item.kind)
  highest = max(others.size, others.filter_map(each => each.old_number).max() else 0)
  if not is_level or not 1 <= typed <= highest { return :no_range }

  // A letter with no brackets may be a name, as in "Fig. 2, B-3 failed".
  is_sure = bridge.is_strong and (not parts.has(:panel) or parts.has(:closer))
  if is_sure and bridge.is_tight { return :range }

  // A bracket sets "[2] – 4 beams" apart, but an equation's is part of its number.
  if past_panels.any(part => part is :closer | :opener | :caption) {
    return if is_sure and item.kind == :equation { :maybe_range } else { :no_range }
  }

  // The 5 of "(2 – 5)" has no word to belong to.
  beyond = if first.item is none {
    notation.previous_word(article.words, first.start)
  } else {
    notation.skip_spaces(article.words, last.end)
  }

  is_alone = article.words[beyond].text is "(" | ")" | "." | "," | ";"
  if is_sure and is_alone { :range } else { :maybe_range }
}

// Steps over what trails the first number, as in "2 (a)", "2-a" and "2.".
fn end_of_panels(parts: [Part]) -> Size {
  last = parts.find_last_where(part => part == :panel) else {
    is_full_stop =
      parts.first() == :dot and parts.get(1) != :dot and parts.count(part => part == :dot) < 3
    return if is_full_stop { 1 } else { 0 }
  }

  if parts[..last].has(:opener) and parts.get(last + 1) == :closer { last + 2 } else { last + 1 }
}

// A weak sign, such as "to", often means no range. A tight one has no space beside it.
data Bridge { is_strong: Bool, is_tight: Bool }

// Brackets may close before the sign, and a caption and brackets may come after it.
fn bridge_of(parts: [Part]) -> Bridge? {
  start = try parts.find_where(part => part is not :gap | :closer)
  end = parts.find_where(part => part is :opener | :caption) else parts.size
  if end <= start or parts[end..].any(part => part is not :gap | :opener | :caption | :dot) {
    return none
  }

  sign = parts[start..end].filter(part => part != :gap)
  is_tight = not parts[..end].has(:gap)
  dots = sign.count(part => part == :dot)
  is_ellipsis = (sign.has(:ellipsis) or dots >= 3 or (dots == 2 and is_tight))
    and sign.all(part => part is :ellipsis | :dot | :comma)
  if not is_ellipsis and sign.any(part => part is not :dash | :weak_sign | :conjunction) {
    return none
  }

  // An "and" belongs only among other words, as in "up to and including".
  if sign.has(:conjunction) and (sign.has(:dash) or not sign.has(:weak_sign)) { return none }
  Bridge { is_strong: is_ellipsis or sign.has(:dash), is_tight }
}

// These can stand in the middle of a sentence.
const passing_elements: List<Text> = ["inline-formula", "break", "abbrev", "overline", "strike"]

const drawn_signs: List<Text> = ["inline-graphic", "private-char"]

fn part_of(article: Document, word: Word) -> Part {
  match word.kind {
    :space => :gap
    :boundary if article.is_within(word.element, drawn_signs) => :weak_sign
    :boundary => if article.is_within(word.element, passing_elements) { :gap } else { :prose }
    :digits => :prose
    :question_marks => :weak_sign  // what a change of encoding makes of a dash
    :letters => part_named(word.text.lower_ascii())
    :symbol | :raised_digits => part_of_symbol(word.text)
  }
}

fn part_named(word: Str) -> Part {
  match word {
    "through" | "thru" | "sim" | "div" | "ー" => :dash
    "dots" | "ldots" | "cdots" => :ellipsis
    "to" | "up" | "until" | "till" | "including" | "bis" | "à" => :weak_sign
    "and" => :conjunction
    "ii" | "iii" | "iv" | "vi" | "vii" | "viii" => :panel
    _ if word.char_count() == 1 => :panel
    else => if caption_starts.any(start => word.starts_with(start)) { :caption } else { :prose }
  }
}

const caption_starts: List<Text> = ["ref", "fig", "abb", "eq", "formula", "expression"]

// A sign that isn't known to make a list may make a range.
fn part_of_symbol(symbol: Str) -> Part {
  [c] = symbol.char_list()[..] else return :weak_sign
  match c {
    ';' | ':' | '&' | '/' | '+' | '、' | '，' | '；' => :prose
    '—' | '―' => :weak_sign
    '−' | '⁻' | '₋' | '⁃' | '~' | '∼' | '～' | '÷' | '─' => :dash
    '\u{96}' => :dash  // Windows-1252's, in a file that's read as Latin-1
    '…' | '⋯' | '‥' => :ellipsis
    '.' => :dot
    ',' => :comma
    '$' | '\\' => :gap  // as in TeX's $\sim$
    else => match unicode.category(c) {
      :dash_punctuation => :dash
      :open_punctuation => :opener
      :close_punctuation => :closer
      :format => :gap  // such as a soft hyphen
      else => :weak_sign
    }
  }
}
