// The grammar of a list of numbers that may be typed: where it begins, how far it goes on, and
// which kind of item it names.
import ./asides
import ./document { Word }
import ./notation { Joint, Kind, Lead, Numeral }
import ./years { is_year }

// Numbers that are joined into a list, as in "Figs. 2 and 3". `start` is its first word.
pub data Series { kind: Kind, start: Size, numerals: List<Numeral> }

// Whether a bracket opens before its last number.
pub fn Series.is_bracketed(self, words: [Word]) -> Bool {
  words[@start..@numerals[@numerals.size - 1].at].any(notation.is_opener)
}

// `known` has the kind of each number that's in a citation or a label.
pub fn series_at(words: [Word], at: Size, known: Map<Size, Kind>) -> Series? {
  var first = try notation.numeral_at(words, at)
  linked = known.get(at)
  lead = lead_of_series(words, at)
  is_guess = linked is none and lead.caption is none
  if is_guess and lead.bracket != "[" and not is_raised_like_citation(words, at, lead) {
    return none
  }

  // Each pair of brackets is judged by itself, so the [5 mm] of "[3], [5 mm]" can't hide the [3].
  kind = linked else lead.caption else :reference
  var numerals = List<Numeral>()
  loop {
    var group = group_from(words, first, kind, lead, is_guess)
    if is_guess { group.truncate(count_cited(words, group)) }
    if group.is_empty() { break }
    numerals.extend(group)
    first = start_of_next_group(words, group, kind, known) else break
  }

  if numerals.is_empty() { none } else { Series { kind, start: lead.start, numerals } }
}

// A citation's lead begins at its square bracket, whatever words are beside that.
fn lead_of_series(words: [Word], at: Size) -> Lead {
  lead = notation.lead_of(words, at)
  bracket = if is_caption_apart(words, at, lead) {
    notation.previous_word(words, at)
  } else {
    bracket_before_signals(words, at) else return lead
  }

  Lead { start: bracket, caption: none, is_plural: false, bracket: "[" }
}

const abbreviations: List<Text> = ["fig", "figs", "abb", "eq", "eqs", "eqn", "eqns"]

// The [2] of "Eq. [2]" is an equation's number. But it's a citation in "equation<sup>[2]</sup>",
// and after a sentence that ends in "equation".
fn is_caption_apart(words: [Word], at: Size, lead: Lead) -> Bool {
  if lead.bracket != "[" or lead.caption is not some(:figure | :equation) { return false }
  caption = words[lead.start]
  ends_sentence =
    words[lead.start + 1].text == "." and not abbreviations.has(caption.text.lower_ascii())
  ends_sentence or caption.is_raised != words[at].is_raised
}

// The words that may introduce a citation inside its brackets.
const signals: List<Text> = ["see", "also", "e.g.", "cf."]

// Finds the bracket of "[see also 2]" or "[e.g., 2]". A signal may be several words, so each is
// gathered from its end.
fn bracket_before_signals(words: [Word], number: Size) -> Size? {
  var at = notation.previous_word(words, number), gathered = "", has_signal = false
  while words[at].text != "[" {
    if words[at].text != "," { gathered.insert(0, words[at].text.lower_ascii()) }
    if not signals.any(signal => signal.ends_with(gathered)) { return none }
    if signals.has(gathered) {
      gathered.clear()
      has_signal = true
    }

    at = notation.previous_word(words, at)
  }

  is_level = words[at].is_raised == words[number].is_raised
  if has_signal and gathered.is_empty() and is_level { at } else { none }
}

// The numbers of a list as far as its next closing bracket.
fn group_from(
  words: [Word],
  first: Numeral,
  kind: Kind,
  opening: Lead,
  is_guess: Bool,
) -> List<Numeral> {
  var group: List<Numeral> = [first], lead = opening

  // The 3 of "in Fig. 2, 3 beams" is prose, unless an "and" is still to come.
  var prose_from: Size? = none
  loop {
    number = group[group.size - 1]
    last = Numeral { ..number, end: asides.end_with_page(words, number) }
    lead = lead.with_plural_of(words, last)
    joint = notation.joint_after(words, last, kind) else {
      if is_guess { break }
      group.push(next_in_link(words, last) else break)
      continue
    }

    may_be_prose = joint.connector == :comma
      and kind != :reference
      and not lead.is_plural
      and notation.lead_of(words, joint.next.at).caption is none
    is_level = words[joint.next.at].is_raised == words[first.at].is_raised
    if joint.has_brackets or not is_level or (may_be_prose and words[joint.sign].text != ",") {
      break
    }

    if may_be_prose and prose_from is none { prose_from = group.size }
    if joint.connector == :conjunction { prose_from = none }
    group.push(joint.next)
  }

  group.truncate(prose_from else group.size)
  group
}

// How many of a group's numbers could be a citation. What comes after a page or a panel can't hide
// those before it, as the 0 of "[1, p. 4; 0]" would.
fn count_cited(words: [Word], group: [Numeral]) -> Size {
  for count in reverse 1..=group.size {
    is_end =
      count == group.size or notation.joint_after(words, group[count - 1], :reference) is none
    if is_end and could_be_citation(words, group[..count]) { return count }
  }

  0
}

// Nothing is numbered 0, so that's an interval such as [0, 1]. A word after the last number may be
// a unit, as in [5 mm], but not if the first has one too, as in [1 (Lee), 2 (Kim)].
fn could_be_citation(words: [Word], group: [Numeral]) -> Bool {
  (first, last) = (group[0], group[group.size - 1])
  has_asides = group.size > 1 and asides.find_end(words, first) is not none
  is_closed = closes_citation(words, asides.find_end_of_lone_panel(words, last) else last.end)
    or (has_asides and closes_citation(words, asides.find_end(words, last) else last.end))
  (is_closed or words[first.at].is_raised) and group.all(numeral => numeral.value != 0)
}

// "And" is no unit, but it may lead to an amount, as in [1 and 2.5 mm].
fn closes_citation(words: [Word], end: Size) -> Bool {
  after = notation.skip_spaces(words, end)
  if words[after].text.equals_no_case_ascii("and") {
    words[notation.skip_spaces(words, after + 1)].kind != :digits
  } else {
    words[after].text is "]" | "," | ";" | ":" | "p" | "pp"
  }
}

// Finds the number with which a list goes on in new brackets, as the 2 of "[1], [2]" does.
fn start_of_next_group(
  words: [Word],
  group: [Numeral],
  kind: Kind,
  known: Map<Size, Kind>,
) -> Numeral? {
  joint = try asides.joint_past(words, group[group.size - 1], kind)
  is_level = words[joint.next.at].is_raised == words[group[0].at].is_raised
  if not joint.has_brackets or not is_level { return none }
  next_lead = notation.lead_of(words, joint.next.at)
  goes_on = if next_lead.bracket == "[" {
    goes_on_in_square_brackets(words, group, kind, known.get(joint.next.at) else next_lead.caption)
  } else {
    goes_on_in_parentheses(words, group, joint, kind)
  }

  if goes_on { joint.next } else { none }
}

// The [2] of "Eqs. [1] and [2]" is an equation, but that of "Eq. (1) and [2]" is a reference.
// `stated` is the kind that its own link or caption gives it.
fn goes_on_in_square_brackets(words: [Word], group: [Numeral], kind: Kind, stated: Kind?) -> Bool {
  if kind == :reference { return true }
  if stated is not none { return stated == kind }
  group.size == 1 and notation.lead_of(words, group[0].at).bracket == "["
}

// The (2) of "Eqs. (1), (2)" is more of the list. That of "[1], (2)" or of "(Fig. 1), (2)" isn't,
// and may be the marker of the prose's own list.
fn goes_on_in_parentheses(words: [Word], group: [Numeral], joint: Joint, kind: Kind) -> Bool {
  if kind == :reference { return words[joint.start - 1].text == ")" }

  // The first link may be in the middle of its brackets, as in "(1, <xref>2</xref>)".
  notation.lead_of(words, group[0].at).bracket != ""
    or notation.nearest_lead(words, group[0], kind).bracket != ""
}

// Inside one link, a space or a slash is enough to make a list.
fn next_in_link(words: [Word], numeral: Numeral) -> Numeral? {
  var at = notation.skip_spaces(words, numeral.end)
  if words[at].text is "/" | "+" { at = notation.skip_spaces(words, at + 1) }
  if words[at].xref != try words[numeral.at].xref { return none }
  notation.numeral_at(words, at)
}

// A superscript after a word or a full stop looks like a citation, but the one in mm² doesn't.
// After a bracket, it goes by the last word inside.
fn is_raised_like_citation(words: [Word], at: Size, lead: Lead) -> Bool {
  var start = lead.start
  while not words[start - 1].is_raised and words[start - 1].text == ")" { start -= 1 }
  before = notation.previous_word(words, start)
  follows_prose = match words[before].kind {
    :letters => not notation.is_exponent(words, start)
    :digits => notation.numeral_at(words, before) is some(numeral) and is_year(numeral.value)
    else => words[before].text is "." | "," | ";" | ":" | "?" | "!" | "”" | "\""
  }

  words[at].is_raised and not words[before].is_raised and follows_prose
}
