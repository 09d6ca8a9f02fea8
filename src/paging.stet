// Reads where an entry's text says that its work is, as in "p. 45" or "5(1):S12–S17".
import unicode
import ./tokens { Token }
import ./years { spells_year }

// Returns the first page, and whatever else is written like one, as the 9 of "July 9–13" is.
pub fn first_pages(text: [Token]) -> Set<Text> {
  var pages = Set<Text>()
  for at, token in text {
    page = page_in(token.text) else continue
    before = text.get(at - 1) else Token { text: "" }
    begins_span = token.has_dash()
      and not before.has_dash()
      and not spells_year(page)
      and text.get(at + 1) is some(end)
      and end.text.bytes.any(b => b.is_digit())
    if begins_span or is_introduced(before, token) { pages.add(page) }
  }

  pages
}

// A page is its number, with any one letter before it, as a supplement's S12 has.
pub fn page_in(word: Str) -> Text? {
  lower = word.lower_ascii()
  (letters, digits) = unicode.split_suffix_where(lower, c => c.is_digit())
  "{if letters.size == 1 and letters != "p" { letters } else { "" }}{try digits.to_int()}"
}

// Whether a number comes after a word such as "pp.", or after a volume or an issue.
fn is_introduced(before: Token, number: Token) -> Bool {
  // As in "Novak P. 2011".
  if before.text == "P" and spells_year(number.text) { return false }
  if before.text.lower_ascii() is "p" | "pp" | "page" | "pages" {
    return before.sign is "" | "." | ":"
  }

  // A volume may come after a year, as in "2019, 5(1)" and "2019:5:45".
  follows_year = spells_year(before.text)
  if follows_year and (before.sign == "," or number.sign is "(" | ":") { return false }
  if before.sign == "):" { return true }
  before.text.to_int() is not none
    and (before.sign == ":" or (before.sign is ")" | ")," | "," and not spells_year(number.text)))
}

// The 1 of "5(1)", or else empty.
pub fn issue(text: [Token]) -> Text {
  for at in 1..text.size {
    (volume, token) = (text[at - 1], text[at])
    is_issue = volume.sign == "(" and token.sign.starts_with(")") and not spells_year(token.text)
    if is_issue and volume.text.to_int() is not none and token.text.to_int() is not none {
      return token.text
    }
  }

  ""
}

test "a first page is found however it's written" {
  text: Text = each(
    "Novak P. 2011. Beams, p. 45",
    "2019;5(Suppl):45",
    "(2019), 5(1), 45.",
    "5 (1) (2019) 45",
    "5, 45 (2019)",
    "2019, 5, 045",
    "2019:5:45",
    "pp45-50, 2020-05-12",
  )

  expect first_pages(tokens.of(text)) == Set.of(["45"])
}

expect issue(tokens.of("Lee (12) 5 (2019) 5(2):45")) == "2"
