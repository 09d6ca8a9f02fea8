// Steps over what may stand between a list's number and its next sign, so that the list can go on.
// Positions count words.
import ./document { Word }
import ./notation { Joint, Kind, Numeral }

// Returns where a number's asides end, or none if it has none. They're further panels, as in "1a,
// b" and "1(a), (b)", and a word such as the "(left)" of "1 (left)".
pub fn find_end(words: [Word], numeral: Numeral) -> Size? {
  var end = numeral.end
  loop {
    // In "(1a), (b)", the number's own bracket closes first, so the last one is left in its place.
    var sign = notation.skip_spaces(words, end)
    is_closed = words[sign].text == ")"
    if is_closed { sign = notation.skip_spaces(words, sign + 1) }

    var at = sign
    while notation.is_connector(words[at]) { at = notation.skip_spaces(words, at + 1) }
    is_joined = at > sign
    has_panel = numeral.panels > 0 or end > numeral.end
    if (is_joined and not has_panel) or words[at].is_raised != words[numeral.at].is_raised { break }

    if closer_of_aside(words, at) is some(closer) {
      if is_joined and notation.numeral_at(words, at + 1) is not none { break }
      end = if is_closed { closer } else { closer + 1 }
    } else if is_joined and not is_closed and is_further_panel(words, at) {
      end = at + 1
    } else {
      break
    }
  }

  if end > numeral.end { end } else { none }
}

// Finds the next number of a list, past any asides of this one.
pub fn joint_past(words: [Word], numeral: Numeral, kind: Kind) -> Joint? {
  end = find_end(words, numeral) else numeral.end
  notation.joint_after(words, Numeral { ..numeral, end }, kind)
}

// Returns the end of the "(a)" in "2 (a)". This is narrower than `find_end`, for where a word in
// parentheses may be a unit, as in "[5 (mm)]".
pub fn find_end_of_lone_panel(words: [Word], numeral: Numeral) -> Size? {
  at = notation.skip_spaces(words, numeral.end)
  has_panel =
    words[at].text == "(" and notation.is_panel(words[at + 1]) and words[at + 2].text == ")"
  if has_panel { at + 3 } else { none }
}

fn is_further_panel(words: [Word], at: Size) -> Bool {
  notation.is_panel(words[at])
    and not names_page(words[at])
    and notation.numeral_at(words, at) is none
}

// Finds the end of one word in parentheses, such as "(top-left)" or "(B2)", or of "(a, b)".
fn closer_of_aside(words: [Word], opener: Size) -> Size? {
  if words[opener].text != "(" { return none }
  var closer: Size = opener + 1
  while words[closer].kind is :letters | :digits | :space or notation.is_connector(words[closer]) {
    closer += 1
  }

  inside = words[opener + 1..closer]
  is_one_word = inside.all(word => word.kind is :letters | :digits or notation.is_dash(word))
  are_panels = inside.all(
    word => notation.is_panel(word) or notation.is_connector(word) or word.kind == :space
  )
  has_letter = inside.any(word => word.kind == :letters)
  if words[closer].text == ")" and has_letter and (is_one_word or are_panels) {
    closer
  } else {
    none
  }
}

// Returns where a number ends with its asides and its page. That takes in the ", p. 14" of
// "[1, p. 14; 2]", but not that of "[1, p. 14; 2 vols.]".
pub fn end_with_page(words: [Word], numeral: Numeral) -> Size {
  before = find_end(words, numeral) else numeral.end
  var at = notation.skip_spaces(words, before)
  if words[at].text == "," { at = notation.skip_spaces(words, at + 1) }
  if not names_page(words[at]) and words[at].text != ":" { return before }

  link = words[numeral.at].xref
  at += 1
  while may_be_in_page(words[at]) and (words[at].xref is none or words[at].xref == link) { at += 1 }

  if words[at].text != ";" { return before }
  next = notation.numeral_at(words, notation.skip_spaces(words, at + 1)) else return before
  after = words[notation.skip_spaces(words, next.end)]
  is_amount = after.kind == :letters and not names_page(after) and not notation.is_connector(after)
  if is_amount { before } else { at }
}

fn names_page(word: Word) -> Bool { word.text is "p" | "pp" | "page" | "pages" }

const roman_digits = ascii_set("ivxlc")

// As in "pp. xii, S4–S9 and 14ff."
fn may_be_in_page(word: Word) -> Bool {
  word.kind is :digits | :space
    or word.text is "." | "ff"
    or (notation.is_connector(word) and word.text != ";")
    or notation.is_panel(word)
    or (word.kind == :letters and word.text.bytes.all(byte => roman_digits.has(byte)))
}
