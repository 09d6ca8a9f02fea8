// Cuts an entry's text into words, and keeps the punctuation that parts its details.
import unicode

// `text` is letters and digits. `sign` is what comes between it and the next, without the spaces.
pub data Token { text: Text, sign: Text = "" }

// An apostrophe is left out, so "O'Brien" is one word.
pub fn of(text: Str) -> List<Token> {
  var tokens = List<Token>(), is_in_word = false
  for c in unicode.nfkc(text).chars {
    if c is '\'' | '’' { continue }
    is_letter = unicode.is_letter(c) or c.is_digit()
    if is_letter and not is_in_word { tokens.push(Token { text: "" }) }
    is_in_word = is_letter
    if tokens.is_empty() or c.is_space() { continue }
    edit last = tokens[tokens.size - 1]
    if is_letter { last.text.push_char(c) } else { last.sign.push_char(c) }
  }

  tokens
}

pub fn Token.has_dash(self) -> Bool { @sign is "-" | "‐" | "–" }

// Returns the words in lower case with single spaces, so that case and punctuation don't matter.
pub fn simplify(text: Str) -> Text {
  folded = unicode.lower(unicode.nfkc(text))
  words = unicode.split_where(folded, c => not unicode.is_letter(c) and not c.is_digit())
  words.filter(word => not word.is_empty()).join(" ")
}

expect of("(O’Neil, J.-P. ５ (1)").map(token => "{token.text}|{token.sign}")
  == ["ONeil|,", "J|.-", "P|.", "5|(", "1|)"]
