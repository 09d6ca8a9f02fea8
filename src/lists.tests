import ./outcomes { notes_on, reported }
import ./renumber
import ./report
import ./samples { Before, display }

// The whole report on an article of these lines, which lists the first few papers.
fn report_on(lines: List<Text>, entries: Size) -> Text {
  article = samples.article_of(lines + samples.paper_lines(entries))
  report.format(renumber.correct(article).notes)
}

test "typed citations in a numbered list are each reported" {
  ways = "(1) struts [3], (2) finite elements [2], and (3) tests [1]"
  expect report_on(["<p>Lee @r4:[4]@ gives three ways: {ways}.</p>"], entries: 4) == """
    Renumbered:
      line 4: reference 1 is now reference 2
      line 5: reference 2 is now reference 3
      line 6: reference 3 is now reference 4
      line 7: reference 4 is now reference 1
    Uncited:
      line 4: reference 2: Okafor C. Struts and ties. 2004.
      line 5: reference 3: Novak P. Size effect in shear. 2011.
      line 6: reference 4: Haddad R. Deep beam tests. 2015.
    Numbers that link to nothing:
      line 2: "[3]": reference 3 is now reference 4
      line 2: "[2]": reference 2 is now reference 3
      line 2: "[1]": reference 1 is now reference 2

    """
}

// What the notes say of each number, whichever line it's on.
fn hints_in(notes: [Text]) -> List<Text> {
  notes.flat_map(note => {
    hints = note.cut_text("\": ").1 else panic("a note begins with a quotation")
    hints.split_text("; ").map(hint => "{hint}")
  })
}

// What's right to say of a 1 or a 2 in these articles.
fn swapped(kind: Str, number: Int) -> Text { "{kind} {number} is now {kind} {3 - number}" }

type Swapped = Int where 1 <= it <= 2

table Joiner | text: Str {
  comma      | ", "
  semicolon  | "; "
  both       | " and "
  last       | ", and "
  either     | " or "
  ampersand  | " &amp; "
  space      | " "
  words      | " as well as "
  long_dash  | " — "
}

// Typed numbers in brackets, and how often each cites reference #.
table Bracketed | text: Str          | cites: Size {
  single        | "[#]"              | 1
  spaced        | "[ # ]"            | 1
  styled        | "[<bold>#</bold>]" | 1
  pair          | "[#, #]"           | 2
  range         | "[#]–[#]"          | 2
  paged         | "[#, p. 4]"        | 1
  with_part     | "[# (a)]"          | 1
  amount        | "[# mm]"           | 0
  amounts       | "[1, # mm]"        | 0
  interval      | "[0, #]"           | 0
  half_open     | "[1, #)"           | 0
  decimal       | "[#.5]"            | 0
  marker        | "(3)"              | 0
  marked_item   | "(3) ties"         | 0
  year          | "(2019)"           | 0
}

test "each typed citation in square brackets is reported, whatever brackets are beside it" (
  row: List<(Bracketed, Swapped, Joiner)>,
) {
  var text = "", expected = List<Text>()
  for (bracketed, number, joiner) in row {
    text.add(bracketed.text.replace("#", "{number}") + joiner.text)
    expected.grow_by(bracketed.cites, swapped("reference", number))
  }

  expect hints_in(reported(text)) == expected
}

test "a typed citation in an entry is reported, even beside the entry's date" (joiner: Joiner) {
  list = samples.references("1 2").replace("Work 1", "Lee [2019]{joiner.text}[2]")
  expect notes_on("@r2:[2]@", list) == [`"[2]": reference 2 is now reference 1`]
}

test "a list's markers aren't reported as references or figures" {
  lines: List<Text> = [
    "<p>We compare (1) struts [@r2:2@], (2) rigs (@f2:Fig. 2@), and (3) tests (@f1:Fig. 1@) by Okafor [@r1:1@].</p>",
    `<fig id="f1"><label>Fig. 1</label></fig>`,
    `<fig id="f2"><label>Fig. 2</label></fig>`,
  ]

  expect report_on(lines, entries: 2) == """
    Renumbered:
      line 3: figure 1 is now figure 2
      line 4: figure 2 is now figure 1
      line 6: reference 1 is now reference 2
      line 7: reference 2 is now reference 1

    """
}

test "a list's markers are reported as bare numbers if they would now mean another equation" {
  lines: List<Text> = [
    display("e2", "2"),
    display("e1", "1"),
    "<p>We use @e2:Eq. (2)@, then @e1:Eq. (1)@.</p>",
    "<p>They cover (1) struts @r1:[1]@ and (2) ties @r2:[2]@; (3) nodes are left out.</p>",
  ]

  expect report_on(lines, entries: 2) == """
    Renumbered:
      line 2: equation 2 is now equation 1
      line 3: equation 1 is now equation 2
    Numbers that link to nothing:
      line 5: "(1)": equation 1 is now equation 2
      line 5: "(2)": equation 2 is now equation 1

    """
}

// A mention that no number in parentheses can go on from.
table Finished | text: Str {
  typed        | "[1]"
  typed_list   | "[1], [2]"
  worded       | "Ref. [1]"
  worded_in    | "[Ref. 1]"
  linked       | "@r1:[1]@"
  linked_in    | "[@r1:1@]"
  half_linked  | "[1, @r2:2@]"
  linked_range | "@r1:[1]@–@r2:[2]@"
  after_round  | "(@r1:1@), @r2:[2]@"
  figure       | "(Fig. 1)"
  figure_link  | "(@f1:Fig. 1@)"
  whole_link   | "@f1:(Fig. 1)@"
  figures      | "(see Figs. @f1:1@ and 2)"
  two_captions | "(Fig. 1, Fig. 2)"
  panel        | "(Fig. 1(a))"
  spaced_panel | "(Fig. 1 (a))"
  other_word   | "(Photo @f1:1@)"
  square       | "[Fig. 1]"
  in_citation  | "[2, Fig. 1]"
  equation     | "(Eq. 1)"
  nested       | "(Eq. (1))"
  equations    | "(Eqs. @e1:1@–@e2:2@)"
}

type Marker = Int where 1 <= it <= 3

test "a number in parentheses after a finished mention is a bare number" (
  finished: Finished,
  markers: List<(Joiner, Marker)>,
) {
  var text: Text = finished.text, expected = reported(finished.text)
  for (joiner, marker) in markers {
    text.add("{joiner.text}({marker})")
    if marker != 3 {
      expected.push("\"({marker})\": {swapped("equation", marker)}")
    }
  }

  expect reported("{text} rigs") == expected
}

// Lists that go on in new brackets. Each has a typed 2 at its end, and is quoted whole.
table TrueList | text: Str                | kind: Str {
  equations    | "Eqs. (1) and (2)"       | "equation"
  singular     | "Eq. (1), (2)"           | "equation"
  after_pair   | "Eqs. (1, 1) and (2)"    | "equation"
  linked       | "@e1:Eqs. (1)@, (2)"     | "equation"
  no_caption   | "(@e1:1@) and (2)"       | "equation"
  square       | "Eqs. [1] and [2]"       | "equation"
  square_link  | "@e1:[1]@, [2]"          | "equation"
  square_round | "Eqs. [1] and (2)"       | "equation"
  repeated     | "Eq. (1) and Eq. [2]"    | "equation"
  figures      | "Figs. (1) and (2)"      | "figure"
  square_panel | "Figs. [1a], [1] or [2]" | "figure"
  citations    | "[1], [2]"               | "reference"
  round        | "(@r1:1@), (2)"          | "reference"
  round_worded | "Refs. (1) and (2)"      | "reference"
}

test "a true list is one line, and all of one kind" {
  list = each(TrueList.all)
  printed = samples.article(list.text, "").text_of(0)
  notes = reported("{list.text} models")
  expect notes.size == 1 and notes[0].starts_with("\"{printed}\": ")
  expect hints_in(notes).all(hint => hint.starts_with(list.kind))
  expect hints_in(notes).last() == swapped(list.kind, 2)
}

test "a list goes on from parentheses whose first link isn't their first number" {
  expect hints_in(reported("(1, @e2:2@) and (7)")) == ["no one equation was numbered 7"]
}

const novak_first = "<p>Novak @r2:[2]@ followed Okafor @r1:[1]@.</p>"

test "a typed citation after an equation or a figure is a reference" {
  lines: List<Text> = [
    novak_first,
    display("e1", "1"),
    display("e2", "2"),
    "<p>The capacity follows from @e1:Eq. (1)@ and [2], and the stress from @e2:Eq. (2)@.</p>",
    "<p>The rig is the usual one (@f1:Fig. 1@), [1].</p>",
    "<p>Compare [2, Fig. 1] and [1].</p>",
    `<fig id="f1"><label>Fig. 1</label></fig>`,
  ]

  expect report_on(lines, entries: 2) == """
    Renumbered:
      line 10: reference 1 is now reference 2
      line 11: reference 2 is now reference 1
    Numbers that link to nothing:
      line 5: "[2]": reference 2 is now reference 1
      line 6: "[1]": reference 1 is now reference 2
      line 7: "[2": reference 2 is now reference 1
      line 7: "Fig. 1": figure 1 keeps its number
      line 7: "[1]": reference 1 is now reference 2

    """
}

test "a list of equations or of references in separate brackets is reported whole" {
  lines: List<Text> = [
    novak_first,
    display("e1", "1"),
    display("e2", "2"),
    "<p>Take @e1:Eq. (1)@, then @e2:Eq. (2)@.</p>",
    "<p>Both Eqs. (1) and (2) hold.</p>",
    "<p>Both papers [1], [2] agree.</p>",
    "<p>So Eqs. [1] and [2] are safe.</p>",
  ]

  expect report_on(lines, entries: 2) == """
    Renumbered:
      line 10: reference 1 is now reference 2
      line 11: reference 2 is now reference 1
    Numbers that link to nothing:
      line 6: "Eqs. (1) and (2)": equation 1 keeps its number; equation 2 keeps its number
      line 7: "[1], [2]": reference 1 is now reference 2; reference 2 is now reference 1
      line 8: "Eqs. [1] and [2]": equation 1 keeps its number; equation 2 keeps its number

    """
}

// A figure or an equation whose number has no square brackets to itself.
table Mentioned | text: Str {
  equation      | "Eq. (1)"
  equations     | "Eqs. (1) and (2)"
  linked        | "@e1:Eq. (1)@"
  no_caption    | "(@e1:1@)"
  linked_range  | "Eqs. (@e1:1@)–(@e2:2@)"
  enclosed      | "(Eq. 1)"
  shared        | "Eqs. [1, 2]"
  after_square  | "Eqs. [1], (2)"
  plain         | "Fig. 1"
  figure        | "(Fig. 1)"
  figure_link   | "(@f1:Fig. 1@)"
  panel         | "(Figs. 1 (a) and 2 (b))"
  square        | "[Fig. 1]"
  square_link   | "[Fig. @f1:1@]"
  in_citation   | "[2, Fig. 1]"
}

test "square brackets after a figure or an equation hold references, on their own line" (
  mentioned: Mentioned,
  joiner: Joiner,
  bracketed: Bracketed,
  number: Swapped,
) {
  text = bracketed.text.replace("#", "{number}")
  if not text.starts_with("[") { return }
  expect hints_in(reported(text)) == List.filled(bracketed.cites, swapped("reference", number))
  expect reported("{mentioned.text}{joiner.text}{text}")
    == reported(mentioned.text) + reported(text)
}

test "square brackets hold references after a linked one, or apart from a word such as \"figure\"" {
  text: Text = each(
    "@e1:Eq. [1]@ and @r1:[1]@, [2]",
    "@e1:Eq. [1]@ and @r1:[1]@, (3) ties [2]",
    "as in the figure. [2] agrees",
    "the strut equation<sup>[2]</sup>",
  )

  expect hints_in(reported(text)) == [swapped("reference", 2)]
}

test "words in the brackets don't hide a typed citation" {
  lines: List<Text> = [
    novak_first,
    "<p>Many agree [e.g., 1, 2].</p>",
    "<p>Size matters [See also 2].</p>",
    "<p>So do ties [1 and references therein].</p>",
    "<p>The gap is small [see 5 mm], as listed [see Table 2].</p>",
  ]

  expect report_on(lines, entries: 2) == """
    Renumbered:
      line 8: reference 1 is now reference 2
      line 9: reference 2 is now reference 1
    Numbers that link to nothing:
      line 3: "[e.g., 1, 2]": reference 1 is now reference 2; reference 2 is now reference 1
      line 4: "[See also 2]": reference 2 is now reference 1
      line 5: "[1": reference 1 is now reference 2

    """
}

// What may come before the first number in square brackets.
table Opening | text: Str                 | hides: Bool {
  see         | "see "                    | false
  capital     | "See "                    | false
  also        | "also "                   | false
  with_comma  | "see, "                   | false
  example     | "e.g. "                   | false
  tight       | "e.g.,"                   | false
  upper       | "E.G., "                  | false
  spaced      | "e.&#160;g. "             | false
  styled      | "<italic>e.g</italic>., " | false
  compare     | "cf. "                    | false
  capital_cf  | "Cf.&#160;"               | false
  of_table    | "Table "                  | true
  longer      | "seen "                   | true
  that_is     | "i.e., "                  | true
  grams       | "g. "                     | true
}

// The rest of the brackets, and as much of it as is quoted if it's a citation.
table Ending  | text: Str                   | quoted: Str | cites: Size {
  single      | "#]"                        | "#]"        | 1
  pair        | "#, #]"                     | "#, #]"     | 2
  joined      | "# and #]"                  | "# and #]"  | 2
  range       | "#–#]"                      | "#–#]"      | 2
  paged       | "#, p. 4]"                  | "#"         | 1
  therein     | "# and references therein]" | "#"         | 1
  all_therein | "#, # and refs. therein]"   | "#, #"      | 2
  amount      | "# mm]"                     | ""          | 0
  amounts     | "# and # mm]"               | ""          | 0
  decimals    | "# and 2.5 mm]"             | ""          | 0
  interval    | "0, #]"                     | ""          | 0
}

test "just \"see\", \"also\", \"e.g.\" and \"cf.\" may come before a citation in its brackets" (
  before: Before,
  openings: List<Opening>,
  ending: Ending,
  number: Swapped,
) {
  start = "[{openings.map(opening => opening.text).join("")}"
  notes = reported("{before.text} {start}{ending.text.replace("#", "{number}")} and so on")
  if ending.cites == 0 or openings.any(opening => opening.hides) {
    expect notes.is_empty()
    return
  }

  quoted = samples.article(start + ending.quoted.replace("#", "{number}"), "").text_of(0)
  hints = List.filled(ending.cites, swapped("reference", number))
  expect notes == ["\"{quoted}\": {hints.join("; ")}"]
}

test "words such as \"see\" count only in square brackets, and leave a caption its own number" {
  expect reported(each("(see 2)", "see 2]", "[@r1:1@] see 2, 1", "[see @r1:1@]", "x[, 2]"))
    .is_empty()
  expect reported("[see Fig. 2]") == [`"Fig. 2": figure 2 is now figure 1`]
  expect reported("[see @r1:1@, 2]") == [`"[see 1, 2]": reference 2 is now reference 1`]
  expect reported("[see 1], (3) ties") == [`"[see 1]": reference 1 is now reference 2`]
  expect reported("Eq. [see 1]") == [`"[see 1]": reference 1 is now reference 2`]
}
