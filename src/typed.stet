// Finds numbers that look like references, but were typed with no link. That's a guess, since
// "Fig. 3" may be another paper's, and "[1, 2]" may be an interval.
import unicode
import ./asides
import ./citations { Citation }
import ./document { Document, Word }
import ./items { Catalog }
import ./naming
import ./notation { Joint, Kind, Lead, Numeral }
import ./report { Note, Topic }
import ./years { is_year }

// Numbers in these are seldom citations.
const not_prose: List<Text> = [
  "label", "math", "tex-math", "code", "preformat", "monospace", "contrib-group", "aff",
]

pub const formulas: List<Text> = ["inline-formula", "disp-formula"]

// A number in parentheses in these is an argument, or a journal's issue.
const formulas_and_entries: List<Text> = formulas + ["ref-list", "ref"]

// Numbers that are joined into a list, as in "Figs. 2 and 3".
data Series { kind: Kind, start: Size, numerals: List<Numeral>, is_bare: Bool = false }

// What one line of the report quotes. Positions count words.
pub data Phrase {
  kind: Kind,
  start: Size,
  end: Size,
  quotation: Text,
  numerals: List<Numeral>,
  unlinked: List<Numeral>,  // those of its numerals that were only typed
  is_bare: Bool,            // whether it's a "(2)" with no word or link to say what it is
}

pub fn Phrase.note(
  self,
  article: Document,
  catalog: Catalog,
  numbers: [Int],
  topic: Topic,
) -> Note {
  hints = @unlinked.map(numeral => hint(article, catalog, numbers, @kind, numeral))
  text = "\"{@quotation}\": {hints.join("; ")}"
  report.note(article, topic, article.words[@unlinked[0].at].span, text)
}

pub fn find(article: Document, catalog: Catalog, cited: [Citation], numbers: [Int]) -> List<Note> {
  found = phrases(article, catalog, cited, numbers)
  found.map(phrase => phrase.note(article, catalog, numbers, :unlinked))
}

// Returns the phrases in the article's order.
pub fn phrases(
  article: Document,
  catalog: Catalog,
  cited: [Citation],
  numbers: [Int],
) -> List<Phrase> {
  var known = Map<Size, Kind>(), renumbered_links = Set<Size>()
  for citation in cited {
    for mention in citation.mentions {
      known[mention.numeral.at] = citation.kind
      if article.words[mention.numeral.at].xref is some(xref) { renumbered_links.add(xref) }
    }
  }

  for item in catalog.items {
    if item.label is :printed(numeral) { known[numeral.at] = item.kind }
  }

  words = article.words.map(as_if_marked_up)
  var found = List<Phrase>(), read_to: Size = 0
  for at in 0..words.size {
    if at < read_to or is_date_of_entry(article, at) { continue }
    series = series_at(words, at, known)
      else stale_bare_number(article, catalog, numbers, at)
      else continue
    read_to = series.numerals[series.numerals.size - 1].end
    if is_exponent_in_formula(article, words, series, known) { continue }
    unlinked = series.numerals.filter(numeral => {
      word = words[numeral.at]

      // A link may hold a number that it has no target for, as in "Fig. 2 vs. Fig. 5".
      (word.xref is none or (word.xref is some(xref) and renumbered_links.has(xref)))
        and not known.has(numeral.at)
        and not article.is_within(word.element, not_prose)
        and (not article.is_within(word.element, ["ref"]) or could_be_in_entry(words, series))
    })

    if unlinked.is_empty() { continue }
    end = if notation.is_closer(words[read_to]) and is_bracketed(words, series) {
      read_to + 1
    } else {
      read_to
    }

    Series { kind, start, numerals, is_bare } = series
    quotation = article.text_between(start, end)
    found.push(Phrase { kind, start, end, quotation, numerals, unlinked, is_bare })
  }

  found
}

// Makes a raised character, such as the ² of "tests²", what it would be inside a <sup>.
fn as_if_marked_up(word: Word) -> Word {
  if word.kind == :raised_digits {
    return Word { ..word, kind: :digits, text: unicode.nfkc(word.text), is_raised: true }
  }

  Word { ..word, text: raised_sign(word.text) else return word, is_raised: true }
}

table raised_sign(character: Str) -> Text? {
  "⁻"  => "−"
  "⁽"  => "("
  "⁾"  => ")"
  "˒"  => ","
  else => none
}

// An entry's [2019] is a date, and begins no list.
fn is_date_of_entry(article: Document, at: Size) -> Bool {
  notation.numeral_at(article.words, at) is some(numeral)
    and is_year(numeral.value)
    and article.is_within(article.words[at].element, ["ref"])
}

// A formula's superscript is only a citation if a link in it says so.
fn is_exponent_in_formula(
  article: Document,
  words: [Word],
  series: Series,
  known: Map<Size, Kind>,
) -> Bool {
  first = words[series.numerals[0].at]
  first.is_raised
    and article.is_within(first.element, formulas)
    and not series.numerals.any(numeral => known.has(numeral.at))
}

// An entry's figures and superscripts are those of its own work.
fn could_be_in_entry(words: [Word], series: Series) -> Bool {
  series.kind == :reference and not words[series.numerals[0].at].is_raised
}

fn is_bracketed(words: [Word], series: Series) -> Bool {
  words[series.start..series.numerals[series.numerals.size - 1].at].any(
    word => notation.is_opener(word)
  )
}

// `known` has the kind of each number that's in a citation or a label.
fn series_at(words: [Word], at: Size, known: Map<Size, Kind>) -> Series? {
  var first = try notation.numeral_at(words, at)
  linked = known.get(at)
  lead = lead_of_series(words, at)
  is_guess = linked is none and lead.caption is none
  if is_guess and lead.bracket != "[" and not is_raised_like_citation(words, at, lead) {
    return none
  }

  // Each pair of brackets is judged by itself, so the [5 mm] of "[3], [5 mm]" can't hide the [3].
  kind = linked else lead.caption else :reference
  var numerals = List<Numeral>()
  loop {
    var group = group_from(words, first, kind, lead, is_guess)
    if is_guess { group.truncate(count_cited(words, group)) }
    if group.is_empty() { break }
    numerals.extend(group)
    first = start_of_next_group(words, group, kind, known) else break
  }

  if numerals.is_empty() { none } else { Series { kind, start: lead.start, numerals } }
}

// A citation's lead begins at its square bracket, whatever words are beside that.
fn lead_of_series(words: [Word], at: Size) -> Lead {
  lead = notation.lead_of(words, at)
  bracket = if is_caption_apart(words, at, lead) {
    notation.previous_word(words, at)
  } else {
    bracket_before_signals(words, at) else return lead
  }

  Lead { start: bracket, caption: none, is_plural: false, bracket: "[" }
}

const abbreviations: List<Text> = ["fig", "figs", "abb", "eq", "eqs", "eqn", "eqns"]

// The [2] of "Eq. [2]" is an equation's number. But it's a citation in "equation<sup>[2]</sup>",
// and after a sentence that ends in "equation".
fn is_caption_apart(words: [Word], at: Size, lead: Lead) -> Bool {
  if lead.bracket != "[" or lead.caption is not some(:figure | :equation) { return false }
  caption = words[lead.start]
  ends_sentence =
    words[lead.start + 1].text == "." and not abbreviations.has(caption.text.lower_ascii())
  ends_sentence or caption.is_raised != words[at].is_raised
}

// The words that may introduce a citation inside its brackets.
const signals: List<Text> = ["see", "also", "e.g.", "cf."]

// Finds the bracket of "[see also 2]" or "[e.g., 2]". A signal may be several words, so each is
// gathered from its end.
fn bracket_before_signals(words: [Word], number: Size) -> Size? {
  var at = notation.previous_word(words, number), gathered = "", has_signal = false
  while words[at].text != "[" {
    if words[at].text != "," { gathered.insert(0, words[at].text.lower_ascii()) }
    if not signals.any(signal => signal.ends_with(gathered)) { return none }
    if signals.has(gathered) {
      gathered.clear()
      has_signal = true
    }

    at = notation.previous_word(words, at)
  }

  is_level = words[at].is_raised == words[number].is_raised
  if has_signal and gathered.is_empty() and is_level { at } else { none }
}

// The numbers of a list as far as its next closing bracket.
fn group_from(
  words: [Word],
  first: Numeral,
  kind: Kind,
  opening: Lead,
  is_guess: Bool,
) -> List<Numeral> {
  var group: List<Numeral> = [first], lead = opening

  // The 3 of "in Fig. 2, 3 beams" is prose, unless an "and" is still to come.
  var prose_from: Size? = none
  loop {
    last = asides.with_page(words, group[group.size - 1])
    lead = lead.with_plural_of(words, last)
    joint = notation.joint_after(words, last, kind) else {
      if is_guess { break }
      group.push(next_in_link(words, last) else break)
      continue
    }

    may_be_prose = joint.connector == :comma
      and kind != :reference
      and not lead.is_plural
      and notation.lead_of(words, joint.next.at).caption is none
    is_level = words[joint.next.at].is_raised == words[first.at].is_raised
    if joint.has_brackets or not is_level or (may_be_prose and words[joint.sign].text != ",") {
      break
    }

    if may_be_prose and prose_from is none { prose_from = group.size }
    if joint.connector == :conjunction { prose_from = none }
    group.push(joint.next)
  }

  group.truncate(prose_from else group.size)
  group
}

// How many of a group's numbers could be a citation. What comes after a page or a panel can't hide
// those before it, as the 0 of "[1, p. 4; 0]" would.
fn count_cited(words: [Word], group: [Numeral]) -> Size {
  for count in reverse 1..=group.size {
    is_end =
      count == group.size or notation.joint_after(words, group[count - 1], :reference) is none
    if is_end and could_be_citation(words, group[..count]) { return count }
  }

  0
}

// Nothing is numbered 0, so that's an interval such as [0, 1]. A word after the last number may be
// a unit, as in [5 mm], but not if the first has one too, as in [1 (Lee), 2 (Kim)].
fn could_be_citation(words: [Word], group: [Numeral]) -> Bool {
  (first, last) = (group[0], group[group.size - 1])
  has_asides = group.size > 1 and asides.included(words, first) != first
  is_closed = closes_citation(words, with_spaced_panel(words, last))
    or (has_asides and closes_citation(words, asides.included(words, last)))
  (is_closed or words[first.at].is_raised) and group.all(numeral => numeral.value != 0)
}

// "And" is no unit, but it may lead to an amount, as in [1 and 2.5 mm].
fn closes_citation(words: [Word], last: Numeral) -> Bool {
  after = notation.skip_spaces(words, last.end)
  if words[after].text.equals_no_case_ascii("and") {
    words[notation.skip_spaces(words, after + 1)].kind != :digits
  } else {
    words[after].text is "]" | "," | ";" | ":" | "p" | "pp"
  }
}

// Finds the number with which a list goes on in new brackets, as the 2 of "[1], [2]" does.
fn start_of_next_group(
  words: [Word],
  group: [Numeral],
  kind: Kind,
  known: Map<Size, Kind>,
) -> Numeral? {
  joint = try notation.joint_after(words, asides.included(words, group[group.size - 1]), kind)
  is_level = words[joint.next.at].is_raised == words[group[0].at].is_raised
  if not joint.has_brackets or not is_level { return none }
  next_lead = notation.lead_of(words, joint.next.at)
  goes_on = if next_lead.bracket == "[" {
    goes_on_in_square_brackets(words, group, kind, known.get(joint.next.at) else next_lead.caption)
  } else {
    goes_on_in_parentheses(words, group, joint, kind)
  }

  if goes_on { joint.next } else { none }
}

// The [2] of "Eqs. [1] and [2]" is an equation, but that of "Eq. (1) and [2]" is a reference.
// `stated` is the kind that its own link or caption gives it.
fn goes_on_in_square_brackets(words: [Word], group: [Numeral], kind: Kind, stated: Kind?) -> Bool {
  if kind == :reference { return true }
  if stated is not none { return stated == kind }
  group.size == 1 and notation.lead_of(words, group[0].at).bracket == "["
}

// The (2) of "Eqs. (1), (2)" is more of the list. That of "[1], (2)" or of "(Fig. 1), (2)" isn't,
// and may be the marker of the prose's own list.
fn goes_on_in_parentheses(words: [Word], group: [Numeral], joint: Joint, kind: Kind) -> Bool {
  if kind == :reference { return words[joint.start - 1].text == ")" }

  // The first link may be in the middle of its brackets, as in "(1, <xref>2</xref>)".
  notation.lead_of(words, group[0].at).bracket != ""
    or notation.nearest_lead(words, group[0], kind).bracket != ""
}

// The (1) of "substituting (1) into (2)" may as well be a step of a list, so it only counts if it
// would now mean another equation.
fn stale_bare_number(article: Document, catalog: Catalog, numbers: [Int], at: Size) -> Series? {
  words = article.words
  if words[at].kind != :digits or words[at].is_raised { return none }
  numeral = try notation.numeral_at(words, at)
  (opener, closer) = (notation.previous_word(words, at), notation.skip_spaces(words, numeral.end))
  if words[opener].text != "("
      or words[closer].text != ")"
      or is_argument(article, opener)
      or article.is_within(words[at].element, formulas_and_entries) {
    return none
  }

  for index, item in catalog.items {
    had_it = item.kind == :equation
      and item.old_number == numeral.value
      and (numeral.letter.is_empty() or numeral.letter == item.letter)
    if had_it and numbers[index] != numeral.value {
      return Series {
        kind: :equation,
        start: opener,
        numerals: [Numeral { ..numeral, end: closer }],
        is_bare: true,
      }
    }
  }

  none
}

// Whether a bracket comes straight after a letter or a digit, even one that's set as a formula.
pub fn is_argument(article: Document, opener: Size) -> Bool {
  before = article.words[..opener].last_where(word => {
    word.kind != :boundary or not article.is_within(word.element, ["inline-formula"])
  })

  before?.kind is some(:letters | :digits | :raised_digits)
}

// Takes in the "(a)" of "2 (a)", which is no unit.
fn with_spaced_panel(words: [Word], numeral: Numeral) -> Numeral {
  at = notation.skip_spaces(words, numeral.end)
  has_panel =
    words[at].text == "(" and notation.is_panel(words[at + 1]) and words[at + 2].text == ")"
  if has_panel { Numeral { ..numeral, end: at + 3 } } else { numeral }
}

// Inside one link, a space or a slash is enough to make a list.
fn next_in_link(words: [Word], numeral: Numeral) -> Numeral? {
  var at = notation.skip_spaces(words, numeral.end)
  if words[at].text is "/" | "+" { at = notation.skip_spaces(words, at + 1) }
  if words[at].xref != try words[numeral.at].xref { return none }
  notation.numeral_at(words, at)
}

// A superscript after a word or a full stop looks like a citation, but the one in mm² doesn't.
// After a bracket, it goes by the last word inside.
fn is_raised_like_citation(words: [Word], at: Size, lead: Lead) -> Bool {
  var start = lead.start
  while not words[start - 1].is_raised and words[start - 1].text == ")" { start -= 1 }
  before = notation.previous_word(words, start)
  follows_prose = match words[before].kind {
    :letters => not notation.is_exponent(words, start)
    :digits => notation.numeral_at(words, before) is some(numeral) and is_year(numeral.value)
    else => words[before].text is "." | "," | ";" | ":" | "?" | "!" | "”" | "\""
  }

  words[at].is_raised and not words[before].is_raised and follows_prose
}

// Says what the number would be now, if it was right before.
fn hint(article: Document, catalog: Catalog, numbers: [Int], kind: Kind, numeral: Numeral) -> Text {
  index = catalog.item_labeled(kind, numeral) catch _ {
    return "no one {kind.name} was numbered {as_if_marked_up(article.words[numeral.at]).text}"
  }

  item = catalog.items[index]
  (name, new_name) = (naming.old_name(item), naming.new_name(item, numbers[index]))
  if name == new_name { "{name} keeps its number" } else { "{name} is now {new_name}" }
}
