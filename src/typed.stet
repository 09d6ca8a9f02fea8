// Finds numbers that look like references, but were typed with no link. That's a guess, since
// "Fig. 3" may be another paper's, and "[1, 2]" may be an interval.
import unicode
import ./citations { Citation }
import ./document { Document, Word }
import ./items { Catalog }
import ./lists { Series }
import ./naming
import ./notation { Kind, Numeral }
import ./report { Note, Topic }
import ./years { is_year }

// Numbers in these are seldom citations.
const not_prose: List<Text> = [
  "label", "math", "tex-math", "code", "preformat", "monospace", "contrib-group", "aff",
]

pub const formulas: List<Text> = ["inline-formula", "disp-formula"]

// A number in parentheses in these is an argument, or a journal's issue.
const formulas_and_entries: List<Text> = formulas + ["ref-list", "ref"]

// What one line of the report quotes. Positions count words.
pub data Phrase {
  kind: Kind,
  start: Size,
  end: Size,
  quotation: Text,
  numerals: List<Numeral>,
  unlinked: List<Numeral>,  // those of its numerals that were only typed
  is_bare: Bool,            // whether it's a "(2)" with no word or link to say what it is
}

pub fn Phrase.note(
  self,
  article: Document,
  catalog: Catalog,
  numbers: [Int],
  topic: Topic,
) -> Note {
  hints = @unlinked.map(numeral => hint(article, catalog, numbers, @kind, numeral))
  text = "\"{@quotation}\": {hints.join("; ")}"
  report.note(article, topic, article.words[@unlinked[0].at].span, text)
}

pub fn find(article: Document, catalog: Catalog, cited: [Citation], numbers: [Int]) -> List<Note> {
  found = phrases(article, catalog, cited, numbers)
  found.map(phrase => phrase.note(article, catalog, numbers, :unlinked))
}

// Returns the phrases in the article's order.
pub fn phrases(
  article: Document,
  catalog: Catalog,
  cited: [Citation],
  numbers: [Int],
) -> List<Phrase> {
  var known = Map<Size, Kind>(), renumbered_links = Set<Size>()
  for citation in cited {
    for mention in citation.mentions {
      known[mention.numeral.at] = citation.kind
      if article.words[mention.numeral.at].xref is some(xref) { renumbered_links.add(xref) }
    }
  }

  for item in catalog.items {
    if item.label is :printed(numeral) { known[numeral.at] = item.kind }
  }

  words = article.words.map(as_if_marked_up)
  var found = List<Phrase>(), read_to: Size = 0
  for at in 0..words.size {
    if at < read_to or is_date_of_entry(article, at) { continue }
    listed = lists.series_at(words, at, known)
    is_bare = listed is none
    series = listed else stale_bare_number(article, catalog, numbers, at) else continue
    read_to = series.numerals[series.numerals.size - 1].end
    if is_exponent_in_formula(article, words, series, known) { continue }
    unlinked = series.numerals.filter(numeral => {
      word = words[numeral.at]

      // A link may hold a number that it has no target for, as in "Fig. 2 vs. Fig. 5".
      (word.xref is none or (word.xref is some(xref) and renumbered_links.has(xref)))
        and not known.has(numeral.at)
        and not article.is_within(word.element, not_prose)
        and (not article.is_within(word.element, ["ref"]) or could_be_in_entry(words, series))
    })

    if unlinked.is_empty() { continue }
    end = if notation.is_closer(words[read_to]) and series.is_bracketed(words) {
      read_to + 1
    } else {
      read_to
    }

    Series { kind, start, numerals } = series
    quotation = article.text_between(start, end)
    found.push(Phrase { kind, start, end, quotation, numerals, unlinked, is_bare })
  }

  found
}

// Makes a raised character, such as the ² of "tests²", what it would be inside a <sup>.
fn as_if_marked_up(word: Word) -> Word {
  if word.kind == :raised_digits {
    return Word { ..word, kind: :digits, text: unicode.nfkc(word.text), is_raised: true }
  }

  Word { ..word, text: raised_sign(word.text) else return word, is_raised: true }
}

table raised_sign(character: Str) -> Text? {
  "⁻"  => "−"
  "⁽"  => "("
  "⁾"  => ")"
  "˒"  => ","
  else => none
}

// An entry's [2019] is a date, and begins no list.
fn is_date_of_entry(article: Document, at: Size) -> Bool {
  notation.numeral_at(article.words, at) is some(numeral)
    and is_year(numeral.value)
    and article.is_within(article.words[at].element, ["ref"])
}

// A formula's superscript is only a citation if a link in it says so.
fn is_exponent_in_formula(
  article: Document,
  words: [Word],
  series: Series,
  known: Map<Size, Kind>,
) -> Bool {
  first = words[series.numerals[0].at]
  first.is_raised
    and article.is_within(first.element, formulas)
    and not series.numerals.any(numeral => known.has(numeral.at))
}

// An entry's figures and superscripts are those of its own work.
fn could_be_in_entry(words: [Word], series: Series) -> Bool {
  series.kind == :reference and not words[series.numerals[0].at].is_raised
}

// The (1) of "substituting (1) into (2)" may as well be a step of a list, so it only counts if it
// would now mean another equation.
fn stale_bare_number(article: Document, catalog: Catalog, numbers: [Int], at: Size) -> Series? {
  words = article.words
  if words[at].kind != :digits or words[at].is_raised { return none }
  numeral = try notation.numeral_at(words, at)
  (opener, closer) = (notation.previous_word(words, at), notation.skip_spaces(words, numeral.end))
  if words[opener].text != "("
      or words[closer].text != ")"
      or is_argument(article, opener)
      or article.is_within(words[at].element, formulas_and_entries) {
    return none
  }

  for index, item in catalog.items {
    had_it = item.kind == :equation
      and item.old_number == numeral.value
      and (numeral.letter.is_empty() or numeral.letter == item.letter)
    if had_it and numbers[index] != numeral.value {
      return Series {
        kind: :equation,
        start: opener,
        numerals: [Numeral { ..numeral, end: closer }],
      }
    }
  }

  none
}

// Whether a bracket comes straight after a letter or a digit, even one that's set as a formula.
pub fn is_argument(article: Document, opener: Size) -> Bool {
  before = article.words[..opener].last_where(word => {
    word.kind != :boundary or not article.is_within(word.element, ["inline-formula"])
  })

  before?.kind is some(:letters | :digits | :raised_digits)
}

// Says what the number would be now, if it was right before.
fn hint(article: Document, catalog: Catalog, numbers: [Int], kind: Kind, numeral: Numeral) -> Text {
  index = catalog.item_labeled(kind, numeral) catch _ {
    return "no one {kind.name} was numbered {as_if_marked_up(article.words[numeral.at]).text}"
  }

  item = catalog.items[index]
  (name, new_name) = (naming.old_name(item), naming.new_name(item, numbers[index]))
  if name == new_name { "{name} keeps its number" } else { "{name} is now {new_name}" }
}
