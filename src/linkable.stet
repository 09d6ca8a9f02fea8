// Decides, by its wording and by where it stands, whether a typed phrase may be linked. A wrong
// link changes a number in the prose, while a phrase that's passed over is still reported.
import ./asides
import ./document { Document, Word }
import ./name_or_number
import ./notation { Kind }
import ./reading { Reading }
import ./typed { Phrase }

// Numbers in these may be another work's, or can't be given a link.
const closed_elements: List<Text> = [
  "ref-list", "ref", "sub-article", "response", "alt-text", "xref", "ext-link", "uri", "self-uri",
  "email", "related-article", "related-object", "inline-supplementary-material", "inline-media",
]

// Takes all of the article's phrases.
pub fn among(original: Reading, phrases: [Phrase]) -> List<Phrase> {
  claim every phrase in result { is_outside_formulas(original.article, phrase) }

  article = original.article
  xrefs = reference_links(original)
  cites_by_superscript = xrefs.any(xref => is_superscript(article, xref))
  in_citations = words_in_citations(article, places_of_references(article, xrefs, phrases))
  phrases.filter(phrase => {
    is_raised = phrase.unlinked.any(numeral => article.words[numeral.at].is_raised)
    is_own_item = phrase.kind == :reference
      or not (in_citations.has(phrase.start) or names_its_source(article.words, phrase))
    can_hold_links(article, phrase)
      and not may_be_other_number(article, phrase)
      and not may_be_exponent(article, phrase)
      and not has_unread_range(article.words, phrase)
      and is_own_item
      and (cites_by_superscript or not is_raised)
  })
}

// None of the numbers that would be linked is in a formula, however deeply.
pub spec fn is_outside_formulas(article: Document, phrase: Phrase) -> Bool {
  every numeral in phrase.unlinked {
    article.words.get(numeral.at) is some(word)
      and not document.lies_within(article, word.element, ["inline-formula", "disp-formula"])
  }
}

fn can_hold_links(article: Document, phrase: Phrase) -> Bool {
  not article.words[phrase.start..phrase.end].any(word => word.is_in_cdata)
    and phrase.unlinked.all(numeral => {
      word = article.words[numeral.at]
      word.kind == :digits
        and not article.is_within(word.element, closed_elements)
        and not article.is_within(word.element, typed.formulas)
    })
}

// A superscript may be an exponent straight after a subscript, or before a slash, as in Pl³/48EI.
fn may_be_exponent(article: Document, phrase: Phrase) -> Bool {
  words = article.words
  var before = phrase.numerals[0].at, after = phrase.numerals[phrase.numerals.size - 1].at
  if not words[before].is_raised { return false }
  while words[before].is_raised { before -= 1 }
  while (words[after].is_raised or words[after].kind == :space) and not is_slash(words[after]) {
    after += 1
  }

  article.is_within(words[before].element, ["sub"]) or is_slash(words[after])
}

fn is_slash(word: Word) -> Bool { word.text is "/" | "\u{2215}" | "\u{2044}" }

// It may be a list's marker, an index as in "x[2]", or a citation as in "the design equation [2]".
fn may_be_other_number(article: Document, phrase: Phrase) -> Bool {
  for at in phrase.start..phrase.end {
    word = article.words[at]
    if word.text != "[" { continue }
    is_index = not word.is_raised and typed.is_argument(article, at)
    if is_index or phrase.kind != :reference { return true }
  }

  phrase.is_bare or (phrase.kind != :reference and has_extra_number(article.words, phrase))
}

// Whether a singular has a second number with no word of its own, as in "Fig. 3 and 4 beams".
fn has_extra_number(words: [Word], phrase: Phrase) -> Bool {
  var is_singular = false
  for numeral in phrase.numerals {
    lead = notation.lead_of(words, numeral.at)
    if lead.caption is not none {
      is_singular = not lead.is_plural
    } else if is_singular {
      return true
    }
  }

  false
}

// Once linked, "Figs. 1 (left)–3 (left)" would be read as two items, and lose its middle.
fn has_unread_range(words: [Word], phrase: Phrase) -> Bool {
  phrase.numerals.any(numeral => {
    asides.find_end(words, numeral) is not none
      and asides.joint_past(words, numeral, phrase.kind) is some(joint)
      and joint.may_be_range()
  })
}

// As in "Fig. 2 (a) of Lee" and "Eq. (2) in [5]", but not in "the rig (Fig. 2) in the lab".
fn names_its_source(words: [Word], phrase: Phrase) -> Bool {
  last = phrase.numerals[phrase.numerals.size - 1]
  var next = notation.skip_spaces(words, asides.find_end(words, last) else last.end)
  if notation.is_closer(words[next]) and words[phrase.start..last.at].any(notation.is_opener) {
    next = notation.skip_spaces(words, next + 1)
  }

  words[next].text.lower_ascii() is "of" | "in" | "from"
}

// A link that's broken, or whose entry has no number, still shows how the article cites.
fn reference_links(original: Reading) -> List<Size> {
  var xrefs = List<Size>()
  for xref, element in original.article.elements {
    if element.name != "xref" { continue }
    has_entry = original.links.to_items.get(xref) is some(link)
      and original.catalog.items[link.targets[0].item].kind == :reference
    if has_entry or element.attribute("ref-type") == Kind.reference.ref_type { xrefs.push(xref) }
  }

  xrefs
}

fn is_superscript(article: Document, xref: Size) -> Bool {
  article.is_within(xref, ["sup"])
    or (name_or_number.first_in_link(article, xref, :reference, []) is some(numeral)
      and article.words[numeral.at].is_raised)
}

// Where references are cited. A link cites at its first number, or else at its first word.
fn places_of_references(article: Document, xrefs: [Size], phrases: [Phrase]) -> Set<Size> {
  var places = Set<Size>()
  for xref in xrefs {
    link = article.elements[xref]
    words = article.words[link.first_word..link.end_word]
    places.add(link.first_word + (words.find_where(word => word.kind == :digits) else 0))
  }

  for phrase in phrases {
    if phrase.kind == :reference { places.extend(phrase.numerals.map(numeral => numeral.at)) }
  }

  places
}

// A bracket that has yet to close, and the word from which it holds a citation, if it does.
data Bracket { at: Size, cites_from: Size? = none }

// Returns the words that are in the nearest brackets around a reference. Round ones count only from
// the reference on, since the figure of "(Fig. 3; Lee 2019)" is likely to be the article's own.
fn words_in_citations(article: Document, references: Set<Size>) -> Set<Size> {
  var inside = Set<Size>(), open = List<Bracket>()
  for at, word in article.words {
    if notation.is_opener(word) { open.push(Bracket { at }) }
    if references.has(at) and not open.is_empty() {
      edit nearest = open[open.size - 1]
      opener = article.words[nearest.at]
      if nearest.cites_from is none and opener.is_raised == word.is_raised {
        nearest.cites_from = if opener.text == "[" { nearest.at } else { at }
      }
    }

    for closed in open.split_off(count_left_open(article, open, at)) {
      for held in (closed.cites_from else continue)..at { inside.add(held) }
    }
  }

  inside
}

// A closing bracket closes the nearest, and the end of a block closes all that were opened in it.
fn count_left_open(article: Document, open: [Bracket], at: Size) -> Size {
  word = article.words[at]
  if notation.is_closer(word) and not open.is_empty() { return open.size - 1 }
  if word.kind != :boundary { return open.size }
  open.partition_point(bracket => bracket.at < article.elements[word.element].first_word)
}
