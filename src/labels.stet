// Reads the label of a reference, a figure or an equation. A plain one, such as "Fig. 2", can be
// renumbered. An odd one, such as "Fig. 2 Test rig" or "Figure A1", is left alone.
import unicode
import ./document { Document, Element }
import ./name_or_number
import ./notation { Kind, Numeral }
import ./years { is_year }

pub type Label =
  | printed(Numeral)
  | blank(Size)  // a label element with nothing in it
  | missing

// Returns none if the label is odd.
pub fn read(article: Document, element: Size, kind: Kind) -> Label? {
  label = label_element(article, element) else {
    return if typed_label(article, element, kind) is some(typed) {
      :printed(typed)
    } else {
      :missing
    }
  }

  if article.text_of(label).is_empty() { return :blank(label) }
  numeral = try opening_numeral(article, label, kind)
  rest = article.text_between(numeral.end, article.elements[label].end_word)
  is_title = rest.starts_with(". ") or rest.starts_with(": ") or says_continued(rest)
  if is_title or rest.chars.all(c => c is ' ' | '.' | ':' | ')' | ']' | '|' | '-' | '–' | '—') {
    :printed(numeral)
  } else {
    none
  }
}

fn label_element(article: Document, element: Size) -> Size? {
  article.children(element).first_where(child => article.elements[child].name == "label")
}

// The number that an element begins with, perhaps after a caption and a bracket.
fn opening_numeral(article: Document, element: Size, kind: Kind) -> Numeral? {
  start = article.elements[element].first_word
  for at in start..article.elements[element].end_word {
    numeral = notation.numeral_at(article.words, at) else continue
    lead = notation.lead_of(article.words, at)
    is_first = article.text_between(start, lead.start).is_empty()
    return if is_first and (lead.caption else kind) == kind { numeral } else { none }
  }

  none
}

// With no label, the number may be at the start of the text, as in "[4] Lee" or "Figure 4. Setup".
fn typed_label(article: Document, element: Size, kind: Kind) -> Numeral? {
  if kind == :equation or article.elements[element].name == "fig-group" { return none }
  numeral = try opening_numeral(article, element, kind)
  next = article.words[numeral.end]
  is_label = if kind == :figure {
    // A caption may begin by speaking of another figure, as in "Figure 4 after the test".
    after = article.words[notation.skip_spaces(article.words, numeral.end)]
    notation.lead_of(article.words, numeral.at).caption == kind
      and article.words[numeral.at].xref is none
      and not (after.text.char_count() > 1 and after.text.chars.all(unicode.is_lower))
  } else {
    (next.text is "." | "]" | ")" or article.elements[next.element].name == "label")
      and not name_or_number.is_author(article, numeral)
  }

  if is_label and not is_year(numeral.value) { numeral } else { none }
}

// Takes what follows a label's number.
pub fn says_continued(text: Str) -> Bool {
  lower = text.lower_ascii()
  opening = unicode
    .split_where(lower, c => not unicode.is_letter(c))
    .first_where(word => not word.is_empty())
  opening is some("continued" | "cont" | "contd")
    or lower.contains("(continued)")
    or lower.contains("(cont.)")
}

pub data OddLabel {
  kind: Kind,
  element: Size,  // what it labels
  text: Text,
  numbers: List<Int>,    // those of its kind's own series that it shows
  opening_number: Int?,  // the one that it begins with, even in another series such as "Fig. 2-3"
}

// Takes an element for which `read` has returned none.
pub fn read_odd(article: Document, element: Size, kind: Kind) -> OddLabel {
  label = label_element(article, element) else panic("only a <label> can be odd")
  OddLabel {
    kind,
    element,
    text: article.text_of(label),
    numbers: numbers_shown(article, article.elements[label], kind),
    opening_number: opening_numeral(article, element, kind)?.value,
  }
}

pub fn OddLabel.complaint(self) -> Text {
  "the label \"{@text}\" isn't a plain {@kind.name} number"
}

// As in "Figure S2" and "(A.2)".
pub fn OddLabel.has_series_letter(self) -> Bool {
  before = unicode.split_prefix_where(@text, c => not c.is_digit()).0
  unicode.split_where(before, c => not unicode.is_letter(c)).any(word => word.size == 1)
}

// The 2 of "Fig. 2 Test rig", or both of "(2, 3)". "A1", "(2.3)" and "Scheme 1" have none.
fn numbers_shown(article: Document, label: Element, kind: Kind) -> List<Int> {
  words = article.words
  at = words[label.first_word..label.end_word].find_where(word => word.kind == :digits)
    else return []
  start = label.first_word + at
  lead = article.text_between(label.first_word, start).lower_ascii()
  is_own_series = unicode
    .split_where(lead, c => not unicode.is_letter(c))
    .all(word => word is "" | "no" or notation.caption_named(word) == kind)

  end = notation.end_of_digits(words, start)
  is_dash = words[end].text is "-" | "‐" | "‑" | "–"
  is_by_section = (words[end].text == "."
      or (is_dash and not notation.lead_of(words, start).is_plural))
    and words[end + 1].kind == :digits
  if not is_own_series or is_by_section { return [] }

  var numbers: List<Int> = [article.text_between(start, end).to_int() else return []]
  var numeral = notation.numeral_at(words, start) else return numbers
  while notation.joint_after(words, numeral, kind) is some(joint) {
    numeral = joint.next
    numbers.push(numeral.value else break)
  }

  numbers
}
