// The changes that are to be made to an article, in terms of its words and elements.
import ./document { Document }
import ./splice { Edit, Span }

pub type Draft {
  article: read Document,
  replacements: Map<Span, Text> = Map(),
  insertions: List<Edit> = [],
}

pub fn Draft.new(article: Document) -> Draft { Draft { article } }

pub fn Draft.replace(edit self, span: Span, text: Str) { @replacements[span] = text }

// Leaves a word that already says this as it was typed.
pub fn Draft.replace_word(edit self, at: Size, text: Str) {
  word = @article.words[at]
  if word.text != text { @replace(word.span, text) }
}

// Leaves any markup among the words, so the tags still match.
pub fn Draft.delete_words(edit self, start: Size, end: Size) {
  for at in start..end { @replace_word(at, "") }
}

// Removes an element's tags, and leaves what's in it.
pub fn Draft.unwrap(edit self, element: Size) {
  @replace(@article.elements[element].open_tag, "")
  @replace(@article.elements[element].close_tag, "")
}

pub fn Draft.set_attribute(edit self, element: Size, name: Str, value: Str) {
  tag = @article.elements[element].open_tag
  if @article.elements[element].attribute(name) == value { return }
  if find_value(@article.source, tag, name) is some(span) {
    @replace(span, escape(value))
  } else {
    @insertions.push(
      splice.insert(tag_ending(@article.source, tag).start, " {name}=\"{escape(value)}\"")
    )
  }
}

// Adds markup at the start of an element, but after its object ids, which JATS puts first.
pub fn Draft.prepend(edit self, index: Size, markup: Str) {
  element = @article.elements[index]
  if element.close_tag.start == element.close_tag.end {
    @replace(tag_ending(@article.source, element.open_tag), ">{markup}</{element.name}>")
    return
  }

  var at = element.open_tag.end
  for child in @article.children(index) {
    if @article.elements[child].name != "object-id" { break }
    at = @article.elements[child].close_tag.end
  }

  @insertions.push(splice.insert(at, markup))
}

// Returns the edits in the source's order.
pub fn Draft.edits(self) -> List<Edit> {
  all = @insertions + @replacements.map((span, text) => Edit { span, text })
  all.sorted_by(change => (change.span.start, change.span.end))
}

pub fn escape(value: Str) -> Text {
  value.replace("&", "&amp;").replace("<", "&lt;").replace("\"", "&quot;").replace("'", "&apos;")
}

// The `>` or `/>` of a start tag.
fn tag_ending(source: Str, tag: Span) -> Span {
  Span { start: tag.end - if tag.of(source).ends_with("/>") { 2 } else { 1 }, end: tag.end }
}

// Finds an attribute's value, inside its quotes, in a well-formed start tag.
fn find_value(source: Str, tag: Span, name: Str) -> Span? {
  var at = tag.start
  loop {
    quote = at + try source[at..tag.end].find_in(quotes)
    size = source.bytes[quote + 1..tag.end].find(source[quote]) else panic("a value's quotes match")
    if source[at..quote].trim_end().trim_suffix("=").words().last() == name {
      return Span { start: quote + 1, end: quote + 1 + size }
    }

    at = quote + size + 2
  }
}

const quotes = ascii_set("\"'")
