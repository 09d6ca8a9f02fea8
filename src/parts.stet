// Reads which parts of a longer work an entry names, as in "Part II" and "Part 1-8".
import unicode

// Returns their numbers in Arabic figures, in the entry's order.
pub fn named_in(entry: Str) -> List<Text> {
  folded = unicode.lower(unicode.nfkc(entry))
  pieces = folded.split_text("part")
  var numbers = List<Text>()
  for at in 1..pieces.size {
    is_whole_word = unicode.split_suffix_where(pieces[at - 1], unicode.is_letter).1.is_empty()
    after = unicode.split_prefix_where(pieces[at], c => is_joiner(c) or c is ' ' | ':' | '—').1
    if is_whole_word and number_at_start(after) is some(number) { numbers.push_unique(number) }
  }

  numbers
}

fn is_joiner(c: Char) -> Bool { c is '.' | '-' | '‐' | '–' }

fn first_word(text: Str) -> (Str, Str) {
  unicode.split_prefix_where(text, c => c.is_digit() or unicode.is_letter(c))
}

// A part may be divided, as 2a and the 1-8 of a standard are.
fn number_at_start(text: Str) -> Text? {
  (word, after) = first_word(text)
  numeral = word.trim_end_chars(division_letters)
  var number = "{try (numeral.to_int() else from_roman(numeral))}{word[numeral.size..]}"
  var rest = after
  while rest.next_char() is some(sign) and is_joiner(sign) {
    (division, next) = first_word(rest)
    number.add("-{division.to_int() else break}")
    rest = next
  }

  number
}

const division_letters = ascii_set("ab")

const roman_signs: List<(Text, Int)> = [
  ("m", 1000),
  ("cm", 900),
  ("d", 500),
  ("cd", 400),
  ("c", 100),
  ("xc", 90),
  ("l", 50),
  ("xl", 40),
  ("x", 10),
  ("ix", 9),
  ("v", 5),
  ("iv", 4),
  ("i", 1),
]

fn from_roman(word: Str) -> Int? {
  var rest = word, total = 0
  for (sign, value) in roman_signs {
    while rest.strip_prefix(sign) is some(after) {
      total += value
      rest = after
    }
  }

  if rest.is_empty() and total > 0 { total } else { none }
}

expect named_in("Beams. Part XIV: tests, part 02. Part 14.") == ["14", "2"]
expect named_in("Beams, Part Ⅱ—3 tests. Part2. 2019") == ["2"]

expect named_in("EN 1993, Part 1-8: Joints. Part 1.2, part IIa, Part 3-2D")
  == ["1-8", "1-2", "2a", "3"]

expect named_in("Its counterpart 2, in part civil, is a party. Part B. Part").is_empty()
