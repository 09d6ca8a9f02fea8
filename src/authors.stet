// Reads the name of an entry's first author, and tells whether two names could be one author's.
import unicode
import ./document { Document }
import ./tokens { Token }

// All are in lower case. A name with no words is unknown.
pub data Name {
  words: List<Text> = [],  // the surname's, and any others that can't be told from them
  given: Part? = none,

  // The Lee of "John H. Lee" can't be told from the title of "Lee J. Beams."
  next_word: Text? = none,
}

// A word of a name, or its initials.
pub data Part { text: Text, is_initials: Bool = false }

// Two names have to share a surname, and the rest of one has to be in the other.
pub fn could_be_one(a: Name, b: Name) -> Bool {
  if a.words.is_empty() or b.words.is_empty() { return true }
  if a.next_word is not none and b.next_word is not none and a.next_word != b.next_word {
    return false
  }

  // A script with no capitals, such as Chinese, doesn't show where a surname ends.
  shared = a.words.filter(word => b.words.has(word) and word.chars.any(unicode.is_lower))
  if shared.is_empty() { return a.spelling() == b.spelling() }
  (first, second) = (a.parts_besides(shared), b.parts_besides(shared))
  are_among(first, second) or are_among(second, first)
}

fn Name.spelling(self) -> Text { @words.join("") + (@given?.text else "") }

fn Name.parts_besides(self, shared: [Text]) -> List<Part> {
  var parts = @words.filter(word => not shared.has(word)).map(text => Part { text })
  if @given is some(given) { parts.push(given) }
  parts
}

fn are_among(parts: [Part], others: [Part]) -> Bool {
  parts.all(part => others.any(other => match (part.is_initials, other.is_initials) {
    (false, false) => part.text == other.text
    (true, true) => part.text.starts_with(other.text) or other.text.starts_with(part.text)
    else => part.text.char_list()[0] == other.text.char_list()[0]
  }))
}

// An entry may give these before its first author.
const other_fields: List<Text> = [
  "label", "name", "string-name", "given-names", "prefix", "article-title", "chapter-title",
  "source",
]

// Returns none if there's no tagged author, or if one may have been typed before it.
pub fn tagged(article: Document, ref: Size) -> Name? {
  index = try first_tagged(article, ref)
  element = article.elements[index]
  before = article.words[article.elements[ref].first_word..element.first_word]
  if before.any(
    word => word.kind == :letters and not article.is_within(word.element, other_fields)
  ) {
    return none
  }

  text = tokens.of(article.text_of(index))
  if element.name != "surname" { return typed(text) }
  var name = Name { words: text.map(token => unicode.lower(token.text)) }
  holder = element.parent else panic("a surname is in its entry")
  if child_named(article, holder, "given-names") is some(given) {
    name.given = given_name(tokens.of(article.text_of(given)))
  }

  name
}

fn first_tagged(article: Document, ref: Size) -> Size? {
  var index: Size = ref + 1
  while index < article.elements[ref].end {
    element = article.elements[index]
    is_whole = element.name == "string-name" and child_named(article, index, "surname") is none
    is_name = is_whole or element.name is "surname" | "collab"
    if is_name and not article.text_of(index).is_empty() { return index }
    is_editors =
      (element.attribute("person-group-type") else "author") is not "author" | "allauthors"
    index = if is_editors { element.end } else { index + 1 }
  }

  none
}

fn child_named(article: Document, parent: Size, name: Str) -> Size? {
  article.children(parent).first_where(child => article.elements[child].name == name)
}

// Reads the name that a text begins with, as "Lee JH", "Lee, John" or "J. H. Lee".
pub fn typed(entry: [Token]) -> Name {
  text = entry[(entry.find_where(is_word) else entry.size)..]
  start = text.find_where(token => not is_initial(token)) else text.size
  var end = start
  while text.get(end) is some(token) and is_word(token) {
    if end > start and (is_initial(token) or are_initials(token, text[end - 1])) { break }
    end += 1
    if not token.sign.is_empty() and not token.has_dash() { break }
  }

  var name = Name { words: text[start..end].map(token => unicode.lower(token.text)) }
  if start > 0 { return Name { ..name, given: given_name(text) } }
  (some(last), some(next)) = (text.get(end - 1), text.get(end)) else return name
  if last.sign is not "" | "," { return name }
  if is_initial(next) or are_initials(next, last) or is_lone_name(text, end) {
    name.given = given_name(text[end..])
  }

  after = end + count_initials(text[end..])
  if last.sign.is_empty() and text[after - 1].sign == "." and is_lone_name(text, after) {
    name.next_word = unicode.lower(text[after].text)
  }

  name
}

// Reads the initials that a text begins with, or else its first word.
fn given_name(text: [Token]) -> Part? {
  first = try text.first()
  if not is_initial(first) {
    return Part { text: unicode.lower(first.text), is_initials: is_short_capitals(first) }
  }

  initials = text[..count_initials(text)].map(token => unicode.lower(token.text))
  Part { text: initials.join(""), is_initials: true }
}

// A comma ends them, since the next may be another author's. The A of "Lee J. A study" isn't one.
fn count_initials(text: [Token]) -> Size {
  for at, token in text {
    begins_title = token == Token { text: "A" } and text.get(at - 1)?.sign == "."
    if begins_title or not is_initial(token) { return at }
    if token.sign is not "" | "." | "-" | ".-" { return at + 1 }
  }

  text.size
}

fn is_word(token: Token) -> Bool {
  token.text.chars.any(unicode.is_letter) and token.text is not "and" | "et" | "und"
}

fn is_initial(token: Token) -> Bool {
  token.text.char_list()[..] is [c] and (unicode.is_upper(c) or unicode.is_lower(c))
}

fn is_short_capitals(token: Token) -> Bool {
  token.text.char_count() <= 3 and token.text.chars.all(unicode.is_upper)
}

// The JH of "Lee JH" is initials, but the WEI of "LI WEI" needn't be.
fn are_initials(token: Token, surname: Token) -> Bool {
  is_short_capitals(token) and surname.text.chars.any(unicode.is_lower)
}

// Whether a word has a capital, and doesn't run on as a title's first word would.
fn is_lone_name(text: [Token], at: Size) -> Bool {
  token = text.get(at) else return false
  runs_on = token.sign.is_empty()
    and text.get(at + 1) is some(next)
    and is_word(next)
    and not is_initial(next)
  unicode.is_upper(token.text.char_list()[0]) and not runs_on
}
