// An article as a list of elements and a list of the words that a reader sees. Each remembers
// where it is in the source.
import unicode
import ./etree { Etree, Tag }
import ./splice { Edit, Span }

pub data Element {
  name: Text,
  attributes: Map<Text, Text>,
  parent: Size?,
  end: Size,  // Its descendants are the elements after it, up to this one.
  open_tag: Span,
  close_tag: Span,  // This is empty for `<a/>`.
  first_word: Size,
  end_word: Size,
}

// A boundary stands at each end of an element that isn't just a style, so nothing that reads words
// in a row can run from one paragraph or table cell into the next.
pub type WordKind = digits | raised_digits | letters | question_marks | space | symbol | boundary

pub data Word {
  kind: WordKind,
  text: Text,
  span: Span,
  element: Size,  // the innermost one around it
  xref: Size?,
  is_raised: Bool,
  is_in_cdata: Bool,
}

pub type Document {
  pub readonly source: Text,
  pub readonly encoding: Text,
  pub readonly elements: List<Element> = [],
  pub readonly words: List<Word> = [],  // The first and the last are boundaries.
  line_starts: List<Size> = [0],
}
  claim every index, element in @elements {
    if element.parent is some(parent) { parent < index }
  }

const inline_names: List<Text> = [
  "xref", "sup", "sub", "bold", "italic", "roman", "sc", "underline", "monospace", "sans-serif",
  "named-content", "styled-content", "target", "x",
]

// An element that has been opened and not yet closed.
data Context { element: Size, xref: Size?, is_raised: Bool, is_in_cdata: Bool = false }

pub fn read(file: [u8]) -> Document {
  parsed = Etree.parse(file)
  var document = Document { source: "", encoding: parsed.encoding }, contexts = List<Context>()
  for piece in parsed.pieces {
    span = document.add_source(piece.source)
    match piece.role {
      :open(tag) => contexts.push(document.open(tag, span, contexts.last()))
      :close => document.close(contexts.pop() else panic("ElementTree has matched the tags"), span)
      :text => if contexts.last() is some(around) { document.add_text(piece.source, span, around) }
      :entity(text) => if contexts.last() is some(around) {
        document.add_word(kind_of_text(text), text, span, around)
      }
      :hidden => if not contexts.is_empty() {
        contexts[contexts.size - 1].is_in_cdata = piece.source == "<![CDATA["
      }
    }
  }

  document
}

fn Document.add_source(edit self, source: Str) -> Span {
  start = @source.size
  @source.add(source)
  for at, byte in source.bytes {
    if byte == '\n' { @line_starts.push(start + at + 1) }
  }

  Span { start, end: @source.size }
}

fn Document.open(edit self, tag: Tag, span: Span, around: Context?) -> Context {
  proved require if around is some(outer) { outer.element < @elements.size }

  if around is none and tag.name != "article" {
    fail etree.Unreadable { reason: "it isn't a JATS article, since it begins with <{tag.name}>" }
  }

  index = @elements.size
  context = Context {
    element: index,
    xref: if tag.name == "xref" { index } else { around?.xref },
    is_raised: tag.name == "sup" or (around?.is_raised else false),
  }

  @elements.push(Element {
    name: tag.name,
    attributes: tag.attributes,
    parent: around?.element,
    end: index + 1,
    open_tag: span,
    close_tag: span,
    first_word: @words.size,
    end_word: @words.size,
  })

  if not inline_names.has(tag.name) { @add_word(:boundary, " ", span, context) }
  context
}

fn Document.close(edit self, context: Context, span: Span) {
  if not inline_names.has(@elements[context.element].name) {
    @add_word(:boundary, " ", span, context)
  }

  (end, end_word) = (@elements.size, @words.size)
  edit element = @elements[context.element]
  element.end = end
  element.close_tag = span
  element.end_word = end_word
}

fn kind_of(c: Char) -> WordKind {
  match c {
    '0'..='9' => :digits
    '¹' | '²' | '³' | '⁰' | '⁴'..='⁹' => :raised_digits
    '?' => :question_marks
    ' ' | '\t' | '\r' | '\n' | '\u{a0}' | '\u{2000}'..='\u{200b}' | '\u{202f}' | '\u{2060}' =>
      :space
    else => if unicode.is_letter(c) { :letters } else { :symbol }
  }
}

// An entity can't be cut up, so one that mixes kinds is a single symbol.
fn kind_of_text(text: Str) -> WordKind {
  kinds = text.char_list().map(c => kind_of(c))
  first = kinds.first() else return :space
  if kinds.all(kind => kind == first) { first } else { :symbol }
}

fn Document.add_text(edit self, text: Str, span: Span, context: Context) {
  for (at, c) in unicode.char_indices(text) {
    end = at + c.utf8_size()
    place = Span { start: span.start + at, end: span.start + end }
    @add_word(kind_of(c), text[at..end], place, context)
  }
}

// Extends the last word if this is more of the same, with no markup between.
fn Document.add_word(edit self, kind: WordKind, text: Str, span: Span, context: Context) {
  if kind is not :symbol | :boundary and not @words.is_empty() {
    edit last = @words[@words.size - 1]
    if last.kind == kind and last.span.end == span.start {
      last.text.add(text)
      last.span = last.span.through(span)
      return
    }
  }

  Context { element, xref, is_raised, is_in_cdata } = context
  @words.push(Word { kind, text, span, element, xref, is_raised, is_in_cdata })
}

// Returns the file with these edits made, in its own encoding.
pub fn Document.edited(self, edits: [Edit]) -> List<u8> {
  Etree.encode(splice.apply(@source, Span { start: 0, end: @source.size }, edits), @encoding)
}

pub fn Element.span(self) -> Span { @open_tag.through(@close_tag) }

pub fn Element.attribute(self, name: Str) -> Str? {
  from self

  (try @attributes.get(name))[..]
}

pub fn Document.line_of(self, span: Span) -> Int {
  @line_starts.partition_point(start => start <= span.start)
}

pub fn Document.span_of_words(self, first: Size, last: Size) -> Span {
  @words[first].span.through(@words[last].span)
}

// Returns what these words say, on one line and with single spaces.
pub fn Document.text_between(self, first_word: Size, end_word: Size) -> Text {
  var text = ""
  for word in @words[first_word..end_word] {
    if word.kind is not :space | :boundary {
      text.add(word.text)
    } else if not text.ends_with(" ") {
      text.add(" ")
    }
  }

  text.trim()
}

pub fn Document.text_of(self, element: Size) -> Text {
  @text_between(@elements[element].first_word, @elements[element].end_word)
}

pub fn Document.children(self, element: Size) -> List<Size> {
  var children = List<Size>(), next: Size = element + 1
  while next < @elements[element].end {
    children.push(next)
    next = @elements[next].end
  }

  children
}

// Whether an element is another one, or is inside it.
pub fn Document.is_inside(self, inner: Size, outer: Size) -> Bool {
  outer <= inner < @elements[outer].end
}

// The elements that both open and close between two words.
pub fn Document.elements_between(self, first_word: Size, last_word: Size) -> List<Size> {
  (start, end) = (@words[first_word].span.end, @words[last_word].span.start)
  var found = List<Size>()
  var index = @elements.partition_point(element => element.open_tag.start < start)
  while @elements.get(index) is some(element) and element.open_tag.start < end {
    if element.close_tag.end <= end { found.push(index) }
    index += 1
  }

  found
}

// Whether an element has one of these names, or is inside one that has.
pub fn Document.is_within(self, element: Size, names: [Text]) -> Bool {
  claim result == lies_within(self, element, names)

  var next: Size? = element
  while next is some(index) {
    invariant lies_within(self, element, names)
      == (next is some(outer) and lies_within(self, outer, names))

    if names.has(@elements[index].name) { return true }
    next = @elements[index].parent
  }

  false
}

pub spec fn lies_within(article: Document, index: Int, names: [Text]) -> Bool {
  decreases index

  element = article.elements.get(index) else return false
  names.has(element.name)
    or (element.parent is some(parent) and parent < index and lies_within(article, parent, names))
}
