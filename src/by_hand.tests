// Compares linking with what an author would do by hand, on generated articles.
import ./linking
import ./plain
import ./renumber
import ./report { Note }
import ./samples

type Number = Int where 1 <= it <= 6  // Nothing is numbered 6.

fn article(paragraphs: [Text]) -> Text {
  samples.source(paragraphs.join("</p>\n<p>"), samples.five_of_each())
}

// When a phrase is linked, if items had its numbers.
type When = always | rising | raised_links | not_at_all

// Each is one phrase, linked by hand. A and B stand for its numbers.
table Wording | text: Str                       | when: When {
  single      | "Lee [@rA:A@]"                  | :always
  listed      | "[see @rA:A@, @rB:B@]"          | :always
  bracketed   | "[@rA:A@] and [@rB:B@]"         | :always
  paged       | "[@rA:A@, pp. 2–4]"             | :always
  panel       | "(Fig. @fA:Ab@)"                | :always
  equations   | "Eq. (@eA:A@) or Eq. (@eB:B@)"  | :always
  range       | "[@rA:A@&#x2013;@rB:B@]"        | :rising
  figures     | "Figs. @fA:A@ to @fB:B@"        | :rising
  displays    | "Eqs. (@eA:A@)–(@eB:B@)"        | :rising
  raised      | "tests<sup>@rA:A@,@rB:B@</sup>" | :raised_links
  minus       | "Eq. (A) − Eq. (B)"             | :not_at_all
  borrowed    | "Fig. A of Lee"                 | :not_at_all
  beams       | "Fig. A and B beams"            | :not_at_all
  index       | "x[A]"                          | :not_at_all
  design      | "the design equation [A]"       | :not_at_all
  described   | "<alt-text>Fig. A</alt-text>"   | :not_at_all
}

data Drawn { wording: Wording, a: Number, b: Number }

fn Drawn.by_hand(self) -> Text {
  samples.with_links(@wording.text.replace("A", "{@a}").replace("B", "{@b}"))
}

fn Drawn.typed(self) -> Text { plain.without_links(@by_hand()) }

fn Drawn.is_linked(self, has_raised_link: Bool) -> Bool {
  not @typed().contains("6") and match @wording.when {
    :always => true
    :rising => @a < @b
    :raised_links => has_raised_link
    :not_at_all => false
  }
}

fn ids_in(text: Str) -> List<Text> { plain.links_in(text).flat_map(link => link.ids) }

// The ids of all that a reader of the original would take it to mean.
fn Drawn.meaning(self) -> List<Text> {
  ends = ids_in(@by_hand())
  if @wording.when != :rising { return ends }
  List.filled_by(@b - @a + 1, step => "{ends[0][..1]}{@a + step}")
}

fn quoted(notes: [Note]) -> List<(Int, Text)> {
  listed = notes.filter(note => note.topic is :linked | :unlinked)
  listed.map(note => (note.line, plain.inside(note.text, "\"", "\""))).sorted()
}

test "just the phrases that the rules allow are linked, to what they meant, and each is listed once" (
  all: List<Drawn>,
  has_raised_link: Bool,
  keeps_first: Bool,
) {
  drawn = all.filter(phrase => phrase.a != phrase.b)  // The model doesn't cover "[2–2]".
  last: Text = if has_raised_link { "<sup>@r3:3@</sup>" } else { "[@r3:3@]" }
  original = article(drawn.map(phrase => phrase.typed()) + [last])
  before = quoted(renumber.correct(original).notes)
  keep = before.first_items(if keeps_first { 1 } else { 0 }).map(line => line.1)
  linked = linking.link(original, keep)
  corrected = renumber.correct(linked.file)
  written = corrected.file.utf8_lossy()

  var by_hand = List<Text>(), listed = List<(Int, Text)>()
  for at, phrase in drawn {
    paragraph = plain.inside(written.lines()[at], "<p>", "</p>")
    if phrase.is_linked(has_raised_link) and not keep.has(before[at].1) {
      by_hand.push(phrase.by_hand())
      listed.push(before[at])
      expect Set.of(ids_in(paragraph)) == Set.of(phrase.meaning())
    } else {
      by_hand.push(phrase.typed())
      expect paragraph == phrase.typed()
    }
  }

  expect linked.file.utf8_lossy() == article(by_hand + [last])
  expect quoted(linked.notes) == listed
  expect quoted(linked.notes + corrected.notes) == before
}

// A number, with what may be around it. Its link is left out if it's typed.
table Piece | text: Str {
  bare      | "@r#:#@"
  square    | "[@r#:#@]"
  opening   | "[@r#:#@"
  closing   | "@r#:#@]"
  amount    | "[# mm]"
  worded    | "Refs. (@r#:#@)"
  raised    | "<sup>@r#:#@</sup>"
  figure    | "@f#:Fig. #@"
  figures   | "Figs. @f#:#@"
  more      | "<bold>@f#:#@</bold>"
  panel     | "@f#:#a@"
  equation  | "Eq. (@e#:#@)"
  equations | "Eqs. @e#:(#)@"
  round     | "(@e#:#@)"
}

table Sign  | text: Str {
  comma     | ", "
  both      | " and "
  dash      | "–"
  spaced    | " – "
  long_dash | "—"
  to        | " to "
  through   | " through "
  space     | " "
  words     | " agrees with "
}

data Step { piece: Piece, number: Number, is_typed: Bool, sign: Sign }

fn Step.text(self) -> Text {
  linked = samples.with_links(@piece.text.replace("#", "{@number}"))
  "{@sign.text}{if @is_typed { plain.without_links(linked) } else { linked }}"
}

fn doubts(notes: [Note]) -> Size { notes.count(note => note.topic is :doubtful | :changed) }

test "on odd rows of numbers, linking only adds links, and brings no refusal, doubt or lost work" (
  rows: List<[Step; 4]>,
) {
  for row in rows {
    original = article([row.map(step => step.text()).join("")])
    linked = linking.link(original, []).file.utf8_lossy()
    expect plain.without_links(linked) == plain.without_links(original)
    expect plain.links_in(linked).all(link => link.numbers[0].starts_with(link.ids[0][1..]))

    before = renumber.correct(original) catch _ { continue }
    after = renumber.correct(linked)
    expect doubts(after.notes) <= doubts(before.notes)
    expect Set.of(ids_in(after.file.utf8_lossy())).has_all(Set.of(ids_in(before.file.utf8_lossy())))
  }
}
