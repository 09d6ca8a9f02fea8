import ./outcomes { notes_on, reported }
import ./renumber
import ./samples { Before, display }

test "a typed number is reported with what it may have meant" {
  expect reported("See [1] and Eq.&#160;(2).")
    == [`"[1]": reference 1 is now reference 2`, `"Eq. (2)": equation 2 is now equation 1`]
  expect reported("(Figures 1a and 7)")
    == [`"Figures 1a and 7": figure 1 is now figure 2; no one figure was numbered 7`]
  expect reported("It failed.<sup>2</sup>") == [`"2": reference 2 is now reference 1`]
  expect reported("[?]") == [`"[?]": no one reference was numbered ?`]
}

test "a typed number in a list with links is reported" {
  expect reported("[@r1:1@, 2]") == [`"[1, 2]": reference 2 is now reference 1`]
  expect reported("[1, @r2:2@]") == [`"[1, 2]": reference 1 is now reference 2`]
  expect reported("@f1:Figs. 1@, 2") == [`"Figs. 1, 2": figure 2 is now figure 1`]
}

test "a typed number inside a link to another item is reported" {
  expect reported("@f1:Fig. 1 vs. Fig. 2@") == [`"Fig. 2": figure 2 is now figure 1`]
  expect reported("@r1:[1][2]@") == [`"[2]": reference 2 is now reference 1`]
}

test "intervals, amounts and other numbers that cite nothing aren't reported" {
  prose: Text = each(
    "in [0, 1]",
    "[5 mm]",
    "[1.5, 2]",
    "30 mm<sup>2</sup>",
    "10<sup>2</sup>",
    "step (3)",
    "Table 1",
    "<tex-math>x[1]</tex-math>",
    "in @f1:Fig. 1@, 2 beams",
    "[@r1:1@–2]",
    "@r1:[1, p. 2]@",
    "<sup>@r1:1@</sup>, 2 beams",
  )

  expect reported(prose).is_empty()
}

test "a superscript after a short name or a bracket is reported, as is a number after a panel" {
  typed: Text = each(
    "Lee<sup>2</sup>",
    "Kim (2019)<sup>2</sup>",
    "tests<sup>(2)</sup>",
    "[2 p. 4]",
    "@r1:[1 2]@",
  )

  expect reported(typed).join("|").ends_with("reference 2 is now reference 1")
  expect reported(each("@f1:Figs. 1 (a) and 2 (b)@", "@f1:Figs. 1/2@"))
    .join("|")
    .ends_with("figure 2 is now figure 1")
}

test "a reference that's typed in an entry is reported, but not the figure of that entry's work" {
  list = samples.references("1 2").replace("Work 1", "Lee [2019], Fig. 1, as cited in Ref. 2")
  expect notes_on("@r2:[2]@", list) == [`"Ref. 2": reference 2 is now reference 1`]
}

table Dress | text: Str {
  raised    | "<sup>#</sup>"
  listed    | "<sup>#,9</sup>"
  round     | "<sup>(#)</sup>"
  square    | " [#]"
  paged     | " [#: 45]"
  worded    | " in Ref. #"
}

test "a citation that has lost its link is reported, wherever it stands" (
  before: Before,
  dress: Dress,
) {
  notes = reported("{before.text}{dress.text.replace("#", "1")} and so on")
  expect notes.size == 1 and notes[0].contains("reference 1 is now reference 2")
}

test "an exponent isn't reported" {
  base: Text =
    each("mm", "25 m", "MPa", "Nmm", "kNmm", "wL", "bd", "sin", "10", "(a + b)", "(1 − 2)", "σ")
  expect reported("{base}<sup>2</sup>").is_empty()
}

test "a bare number in parentheses is reported if that equation's number changes" {
  expect notes_on("Substituting (1) into (3) gives f(2).", samples.equations("2 1 3"))
    == [`"(1)": equation 1 is now equation 2`]
}

// Where `(#)` may stand.
table Setting     | text: Str                                | is_prose: Bool {
  sentence        | "substituting (#) into it"               | true
  opening         | "(#) gives"                              | true
  spaced          | "by ( # )"                               | true
  styled          | "by (<bold>#</bold>)"                    | true
  cell            | "<td>f</td><td>(#)</td>"                 | true
  after_sign      | "and/(#)"                                | true
  function        | "f(#)"                                   | false
  styled_function | "<italic>f</italic>(#)"                  | false
  set_function    | "<inline-formula><math><mi>f</mi></math></inline-formula>(#)" | false
  issue           | "12(#)"                                  | false
  inline          | "<inline-formula>x (#)</inline-formula>" | false
  displayed       | "<disp-formula>x (#)</disp-formula>"     | false
  tex             | "<tex-math>x (#)</tex-math>"             | false
  entry           | "<ref-list><ref>Struct. J. 12 (#)</ref></ref-list>" | false
  amount          | "(# mm)"                                 | false
  acronym         | "(#D)"                                   | false
  decimal         | "(#.5)"                                  | false
  other_link      | `<xref ref-type="list">(#)</xref>`       | false
}

type Number = Int where 1 <= it <= 4

test "just the bare numbers in prose that now mean another equation are reported" (
  labels: List<Number>,
  typed: List<(Setting, Number)>,
) {
  paragraphs = typed.map(((setting, number)) => setting.text.replace("#", "{number}"))
  rest = if labels.is_empty() { "" } else { samples.equations(labels.map(n => "{n}").join(" ")) }
  notes = renumber.correct(samples.source(paragraphs.join("</p><p>"), rest)).notes

  // Nothing links to the equations, so their positions are their new numbers.
  var changed = Set<Int>()
  for at, label in labels {
    if label != at + 1 { changed.add(label) }
  }

  stale = typed.filter(((setting, number)) => setting.is_prose and changed.has(number))
  quoted =
    notes.filter(note => note.topic == :unlinked).map(note => note.text.cut(':').0.replace(" ", ""))
  expect quoted == stale.map(((_, number)) => "\"({number})\"")
}

test "a bare number is listed once, whatever list it's in" {
  (first, second) = ("equation 1 is now equation 2", "equation 2 is now equation 1")
  expect reported("Eqs. (1) and (2)") == [`"Eqs. (1) and (2)": ` + "{first}; {second}"]
  expect reported("by (1)–(2)") == [`"(1)": ` + first, `"(2)": ` + second]
  expect reported("by (1) and (@e2:2@)") == [`"(1)": ` + first]
  expect reported("by (1)–(@e2:2@)").is_empty()
  expect notes_on("(2b), (2c) and (2)", samples.equations("2a 2b"))
    == [`"(2b)": equation 2b is now equation 1b`, `"(2)": equation 2a is now equation 1a`]
}

test "a raised character is reported as a superscript is" {
  displays = [2, 1, 3].map(n => display("e{n}", "{n}"))
  paragraphs: List<Text> = [
    "<p>We use @e2:Eq. (2)@, then @e1:Eq. (1)@, then @e3:Eq. (3)@, as in @r2:[2]@ and later @r1:[1]@.</p>",
    "<p>Substituting (1) into (3) gives f(2).</p>",
    "<p>Earlier tests² used 50 mm² bars.</p>",
  ]

  list = samples.paper_lines(2)
  expect report.format(renumber.correct(samples.article_of(displays + paragraphs + list)).notes)
    == """
      Renumbered:
        line 2: equation 2 is now equation 1
        line 3: equation 1 is now equation 2
        line 9: reference 1 is now reference 2
        line 10: reference 2 is now reference 1
      Numbers that link to nothing:
        line 6: "(1)": equation 1 is now equation 2
        line 7: "²": reference 2 is now reference 1

      """
}

// The same superscript, as markup and as characters.
table Superscript | marked: Str      | typed: Str | source: Str {
  one_digit       | "2"              | "²"        | "²"
  entity          | "1"              | "¹"        | "&#185;"
  two_digits      | "10"             | "¹⁰"       | "¹&#x2070;"
  listed          | "1</sup>,<sup>2" | "¹,²"      | "¹,²"
  raised_comma    | "1,2"            | "¹˒²"      | "¹˒²"
  range           | "2−4"            | "²⁻⁴"      | "²⁻⁴"
  round           | "(2)"            | "⁽²⁾"      | "⁽²⁾"
  negative        | "−2"             | "⁻²"       | "⁻²"
  zero            | "0"              | "⁰"        | "⁰"
}

table Base | text: Str {
  unit     | "50 mm"
  variable | "wL"
  power    | "10"
  sum      | "(a + b)"
  caption  | "Ref."
  code     | "<code>beams"
}

test "raised characters are reported just where a superscript is, and quoted as typed" (
  before: Before,
  base: Base?,
  superscript: Superscript,
) {
  start = base?.text else before.text
  end: Text = if base == :code { "</code>" } else { " and so on" }
  marked = reported("{start}<sup>{superscript.marked}</sup>{end}")
  expect reported("{start}{superscript.source}{end}")
    == marked.map(note => superscript.requote(note))
}

// Puts the raised characters in place of the plain ones that a note quotes.
fn Superscript.requote(self, note: Str) -> Text {
  (quoted, hints) = note.cut(':')
  var text: Text = quoted
  for at, plain in @marked.replace("</sup>", "").replace("<sup>", "").char_list() {
    text = text.replace("{plain}", "{@typed.char_list()[at]}")
  }

  "{text}:{hints else panic("a note has a colon")}"
}

test "an exponent and a full stop don't hide the citation after them" {
  expect reported("50 mm².<sup>1</sup>") == [`"1": reference 1 is now reference 2`]
  expect reported("50 mm².¹") == [`"¹": reference 1 is now reference 2`]
}
