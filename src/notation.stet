// How numbers are printed in running text, as in "Figs. 2a and 3" or "[4]–[7]". Nothing here knows
// what a number refers to.
import unicode
import ./asides
import ./document { Document, Word }

pub table Kind | ref_type: Str  | before_number: Str | after_number: Str {
  reference    | "bibr"         | ""                 | ""
  figure       | "fig"          | "Figure "          | ""
  equation     | "disp-formula" | "("                | ")"
}

// A number in the text, with its panels, as in 3, 3a or 3(a–c). Positions count words.
pub data Numeral {
  at: Size,
  end: Size,
  value: Int?,   // none for a placeholder, such as ? or XX
  letter: Text,  // the first panel's, or empty
  panels: Size,
}

// What comes just before a number, as in "Eqs. (".
pub data Lead { start: Size, caption: Kind?, is_plural: Bool, bracket: Text }

pub type Connector = comma | conjunction | dash | long_dash | to | through

// What's between two numbers of a list. In "[4] – [7]", `start..end` is the dash and its spaces.
pub data Joint {
  connector: Connector,
  start: Size,
  sign: Size,  // the connector itself
  end: Size,
  has_brackets: Bool,
  next: Numeral,
}

pub fn Joint.may_be_range(self) -> Bool { @connector is not :comma | :conjunction }

pub table caption_named(word: Str) -> Kind? {
  "ref" or "refs" or "reference" or "references" => :reference
  "fig" or "figs" or "figure" or "figures" or "figura" or "figuras" => :figure
  "abb" or "abbildung" => :figure
  "eq" or "eqs" or "eqn" or "eqns" or "equation" or "equations" => :equation
  "formula" or "formulas" or "formulae" or "expression" or "expressions" => :equation
  else                 => none
}

pub table connector_named(word: Str) -> Connector? {
  "," or ";"           => :comma
  "and" or "or" or "&" => :conjunction
  "-" or "‐" or "‑" or "‒" or "–" or "−" or "~" or "∼" => :dash
  "－" or "～" or "…"  => :dash
  "—" or "―"           => :long_dash
  "to"                 => :to
  "through" or "thru"  => :through
  else                 => none
}

fn caption_of(word: Word) -> Kind? { caption_named(word.text.lower_ascii()) }

pub fn is_opener(word: Word) -> Bool { word.text == "[" or word.text == "(" }
pub fn is_closer(word: Word) -> Bool { word.text == "]" or word.text == ")" }

pub fn is_connector(word: Word) -> Bool { connector_named(word.text) is not none }
pub fn is_dash(word: Word) -> Bool { connector_named(word.text) is some(:dash | :long_dash) }

// Whether the words between two numbers leave square brackets for round ones, or the reverse.
pub fn changes_brackets(between: [Word]) -> Bool {
  closer = between.first_where(is_closer) else return false
  opener = between.last_where(is_opener) else return false
  (closer.text == "]") != (opener.text == "[")
}

pub fn is_panel(word: Word) -> Bool {
  (word.kind == :letters and word.text.size == 1) or word.text == "′"
}

// The first word from `at` on that isn't a space.
pub fn skip_spaces(words: [Word], at: Size) -> Size {
  var next = at
  while words[next].kind == :space { next += 1 }
  next
}

// The last word before `at` that isn't a space.
pub fn previous_word(words: [Word], at: Size) -> Size {
  var previous: Size = at - 1
  while words[previous].kind == :space { previous -= 1 }
  previous
}

pub fn numeral_at(words: [Word], at: Size) -> Numeral? {
  word = words[at]
  is_placeholder = word.kind == :question_marks or word.text == "X" or word.text == "XX"
  if word.kind != :digits and not is_placeholder { return none }

  // The 2 and the 3 of "2.3" are only parts of a number, and so are those that markup has cut
  // apart. A full stop between two superscripts is no decimal point.
  before = if is_point(words[at - 1], word) { words[at - 2] } else { words[at - 1] }
  after = if is_point(words[at + 1], word) { words[at + 2] } else { words[at + 1] }
  if is_more_of(word, before) or is_more_of(word, after) { return none }

  value: Int? = if is_placeholder { none } else { try word.text.to_int() }
  end = end_of_panels(words, at)
  panels = words[at + 1..end].filter(each => is_panel(each))
  Numeral { at, end, value, letter: panels.first()?.text else "", panels: panels.size }
}

fn is_point(word: Word, number: Word) -> Bool {
  word.text == "." and (word.is_raised or not number.is_raised)
}

pub fn is_more_of(number: Word, other: Word) -> Bool {
  other.kind == :digits and other.xref == number.xref and other.is_raised == number.is_raised
}

// The end of a number that markup may have cut into several words.
pub fn end_of_digits(words: [Word], start: Size) -> Size {
  var end: Size = start + 1
  while is_more_of(words[start], words[end]) { end += 1 }
  end
}

// Steps over the "a–c" of "3a–c", or the "(a, b)" of "3(a, b)".
fn end_of_panels(words: [Word], number: Size) -> Size {
  var end: Size = number + 1, next: Size = number + 1, is_open = false
  while words[next].is_raised == words[number].is_raised {
    word = words[next]
    if word.text == "(" and is_panel(words[next + 1]) {
      is_open = true
    } else if word.text == ")" and is_open {
      is_open = false
      end = next + 1
    } else if is_panel(word) {
      if not is_open { end = next + 1 }
    } else {
      joins_panels = connector_named(word.text) is some(:dash | :comma | :conjunction)
      if not (joins_panels and next > number + 1) and not (is_open and word.kind == :space) {
        break
      }
    }

    next += 1
  }

  end
}

pub fn lead_of(words: [Word], number: Size) -> Lead {
  var lead = Lead { start: number, caption: none, is_plural: false, bracket: "" }
  var at = previous_word(words, number)
  if is_opener(words[at]) {
    lead.start = at
    lead.bracket = words[at].text
    at = previous_word(words, at)
  }

  if words[at].text == "." { at -= 1 }
  if caption_of(words[at]) is some(kind) {
    caption = words[at].text.lower_ascii()
    lead.start = at
    lead.caption = kind
    lead.is_plural = caption.ends_with("s") or caption == "formulae"
  }

  lead
}

// Finds the number before this one in a list, and what joins them.
pub fn joint_before(words: [Word], numeral: Numeral, kind: Kind) -> (Numeral, Joint)? {
  before = try numeral_before(words, numeral)
  joint = try joint_after(words, before, kind)
  if joint.next == numeral { (before, joint) } else { none }
}

fn numeral_before(words: [Word], numeral: Numeral) -> Numeral? {
  var at: Size = numeral.at - 1
  while words[at].kind is not :digits | :boundary { at -= 1 }
  numeral_at(words, at)
}

// Looks back along a list for the lead that a number shares, as the 3 of "Figs. 1, 3" does. It
// stops at the nearest caption or square bracket, so a singular hides any plural before it.
pub fn nearest_lead(words: [Word], numeral: Numeral, kind: Kind) -> Lead {
  var first = numeral
  loop {
    lead = lead_of(words, first.at)
    if lead.caption is not none or lead.bracket == "[" { return lead }
    before = numeral_before(words, first) else return lead
    if asides.joint_past(words, before, kind)?.next != first { return lead }
    first = before
  }
}

// Carries a list's lead forward to its next number. The list is plural from its first plural on, as
// "Fig. 5 and Figs. 1 to 3" is from its 1.
//
// This differs from `nearest_lead` if a singular or a new square bracket comes after the plural. At
// the 2 of "Figs. 1 and Fig. 2 to 4", this is still plural, so the "to" makes a range. That one is
// singular, so the range is listed as a guess.
pub fn Lead.with_plural_of(self, words: [Word], numeral: Numeral) -> Lead {
  Lead { ..self, is_plural: @is_plural or lead_of(words, numeral.at).is_plural }
}

// Finds the next number of a list. It may repeat the caption or the brackets, but if a bracket
// closes and none opens, the list has ended.
pub fn joint_after(words: [Word], numeral: Numeral, kind: Kind) -> Joint? {
  var start = numeral.end
  has_brackets = is_closer(words[skip_spaces(words, start)])
  if has_brackets { start = skip_spaces(words, start) + 1 }

  sign = skip_spaces(words, start)
  var connector = try connector_named(words[sign].text)
  var end = skip_spaces(words, sign + 1)

  // Some connectors have two parts, as "--" and ", and" do.
  second = connector_named(words[end].text)
  if (connector, second) is (:dash, some(:dash)) | (:comma, some(:conjunction)) {
    connector = try second
    end = skip_spaces(words, end + 1)
  }

  var at = end
  if caption_of(words[at]) == kind {
    at = skip_spaces(words, if words[at + 1].text == "." { at + 2 } else { at + 1 })
  }

  if is_opener(words[at]) != has_brackets { return none }
  if has_brackets { at = skip_spaces(words, at + 1) }

  // The typed (5) of "struts [3] – (5) rigs" ends no range.
  is_typed = words[numeral.at].xref is none or words[at].xref is none
  if is_typed and is_dash(words[sign]) and changes_brackets(words[numeral.end..at]) {
    connector = :comma
  }

  Joint { connector, start, sign, end, has_brackets, next: try numeral_at(words, at) }
}

// Whether these words are just a dash, perhaps between brackets, as in "]–[".
pub fn is_lone_dash(words: [Word]) -> Bool {
  match words.filter(word => word.kind != :space)[..] {
    [sign] => connector_named(sign.text) == :dash
    [closer, sign, opener] =>
      is_closer(closer) and connector_named(sign.text) == :dash and is_opener(opener)
    else => false
  }
}

// Other short words may be names, as in "Li<sup>2</sup>".
const exponent_bases: List<Text> = [
  "Pa", "kPa", "MPa", "GPa", "Nm", "kNm", "Nmm", "kNmm", "Hz", "sec", "min", "rad", "sin", "cos",
  "tan", "log",
]

// Whether a raised number follows a unit or a variable, as in mm² or wL².
pub fn is_exponent(words: [Word], number: Size) -> Bool {
  base = words[previous_word(words, number)]
  if not base.text.chars.all(c => unicode.is_upper(c) or unicode.is_lower(c)) { return false }
  match base.text.char_list()[..] {
    [_] => true
    [first, second] if not (unicode.is_upper(first) and unicode.is_lower(second)) =>
      base.text != "al"
    else => exponent_bases.has(base.text)
  }
}
