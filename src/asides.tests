// A list's typed numbers are all linked, or all reported, whatever asides stand between them.
import ./linking
import ./plain
import ./renumber
import ./report
import ./samples

// What a run with --link gives.
fn with_linking(article: Str) -> renumber.Corrected {
  linked = linking.link(article, [])
  corrected = renumber.correct(linked.file)
  renumber.Corrected { ..corrected, notes: corrected.notes + linked.notes }
}

fn cracks_article(cracks: Str) -> Text {
  lines: List<Text> = [
    "<p>Haddad [@r3:3@] built the rig in Fig. @f3:3@.</p>",
    "<p>See {cracks} for the cracks.</p>",
    "<p>See Figs. 1(a), (b) and 2 for the loads.</p>",
    "<p>See Figs. 1 (left) and 2 (right) for the bars.</p>",
    "<p>Two books agree [1, p. 14; 2, p. 3].</p>",
    "<p>The beams are in Fig. 1, 2 and 3.</p>",
    "<p>In Fig. 1, 2 beams failed.</p>",
  ]

  samples.article_of(lines + samples.figure_lines(3) + samples.paper_lines(3))
}

const renumbered: Text = """
  Renumbered:
    line 9: figure 1 is now figure 2
    line 10: figure 2 is now figure 3
    line 11: figure 3 is now figure 1
    line 13: reference 1 is now reference 2
    line 14: reference 2 is now reference 3
    line 15: reference 3 is now reference 1

  """

test "a list is linked past its panels, a word in parentheses and a page" {
  corrected = with_linking(cracks_article("Figs. 1a, b and 2c"))
  written = plain.without_links(corrected.file.utf8_lossy())
  expect written.contains("Figs. 2a, b and 3c") and written.contains("[2, p. 14; 3, p. 3]")
  expect report.format(corrected.notes) == renumbered + """
    Linked:
      line 3: "Figs. 1a, b and 2c": figure 1 is now figure 2; figure 2 is now figure 3
      line 4: "Figs. 1(a), (b) and 2": figure 1 is now figure 2; figure 2 is now figure 3
      line 5: "Figs. 1 (left) and 2": figure 1 is now figure 2; figure 2 is now figure 3
      line 6: "[1, p. 14; 2": reference 1 is now reference 2; reference 2 is now reference 3
      line 8: "Fig. 1": figure 1 is now figure 2
    Numbers that link to nothing:
      line 7: "Fig. 1, 2 and 3": figure 1 is now figure 2; figure 2 is now figure 3; figure 3 is now figure 1

    """
}

test "a list is reported past its asides and pages, even if it begins with a link" {
  corrected = renumber.correct(cracks_article("Figs. @f1:1a@, b and 2c"))
  expect report.format(corrected.notes) == renumbered + """
    Uncited:
      line 10: figure 3
      line 13: reference 2: Okafor C. Struts and ties. 2004.
      line 14: reference 3: Novak P. Size effect in shear. 2011.
    Numbers that link to nothing:
      line 3: "Figs. 1a, b and 2c": figure 2 is now figure 3
      line 4: "Figs. 1(a), (b) and 2": figure 1 is now figure 2; figure 2 is now figure 3
      line 5: "Figs. 1 (left) and 2": figure 1 is now figure 2; figure 2 is now figure 3
      line 6: "[1, p. 14; 2": reference 1 is now reference 2; reference 2 is now reference 3
      line 7: "Fig. 1, 2 and 3": figure 1 is now figure 2; figure 2 is now figure 3; figure 3 is now figure 1
      line 8: "Fig. 1": figure 1 is now figure 2

    """
}

// What may follow a figure's number. `#` is the number.
table Panels | text: Str {
  alone      | "#"
  lettered   | "#a"
  two        | "#a, b"
  three      | "#a, b and c"
  serial     | "#a, b, and c"
  spanned    | "#a – c"
  round      | "#(a), (b)"
  spaced     | "# (a) and (b)"
  shared     | "# (a, b)"
  roman      | "#(i), (ii)"
  side       | "# (left)"
  tight      | "#(top)"
  styled     | "# (<italic>top-left</italic>)"
  specimen   | "# (B4)"
  both       | "#a, b (left)"
}

table Display | text: Str {
  alone       | "(#)"
  inside      | "(#a, b)"
  outside     | "(#a), (b)"
  described   | "(#) (shear)"
}

// What may follow a reference's number, up to the next one.
table Page | text: Str              | sign: Str {
  alone    | "#"                    | ", "
  parts    | "#a, b"                | ", "
  one      | "#, p. 3"              | "; "
  tight    | "# p.1"                | ";"
  span     | "#, pp. 1–3"           | "; "
  several  | "#, pp. 2, 4 and 5ff." | "; "
  roman    | "#, p. xii"            | "; "
  worded   | "#, page 2"            | "; "
  colon    | "#: 4"                 | "; "
}

type Form =
  | figures([Panels; 3])
  | singular([Panels; 3])
  | later_plural([Panels; 3])
  | equations([Display; 3])
  | citation([Page; 3])

// The letter of its items' ids, and its text, with a # for each of its three numbers.
fn Form.template(self) -> (Text, Text) {
  match self {
    :figures([a, b, c]) => ("f", "Figs. {a.text}, {b.text} and {c.text}")
    :singular([a, b, c]) => ("f", "Fig. {a.text}, {b.text}, and {c.text}")
    :later_plural([a, b, c]) => ("f", "Fig. {a.text} and Figs. {b.text}, {c.text}")
    :equations([a, b, c]) => ("e", "Eqs. {a.text}, {b.text} and {c.text}")
    :citation([a, b, c]) => ("r", "[{a.text}{a.sign}{b.text}{b.sign}{c.text}]")
  }
}

fn filled(template: Str, numbers: [Text]) -> Text {
  var text = ""
  for at, piece in template.split('#').list() { text.add("{piece}{numbers.get(at) else ""}") }
  text
}

// Whatever was numbered 1 to 4 is now 2 to 5.
fn shifted(paragraph: Str) -> Text {
  first = ["r", "f", "e"].map(id => "@{id}5 {id}1 {id}2 {id}3 {id}4:All@").join(" of ")
  rest = samples.five_of_each()
  samples.with_links("<article><title>{first}</title><p>{paragraph}</p>{rest}</article>")
}

fn paragraph_of(corrected: renumber.Corrected) -> Text {
  plain.without_links(plain.inside(corrected.file.utf8_lossy(), "<p>", "</p>"))
}

// For each line under this heading, the old numbers that it speaks of.
fn listed(corrected: renumber.Corrected, topic: report.Topic) -> List<List<Int>> {
  corrected.notes.filter(note => note.topic == topic).map(note => {
    pieces = note.text.split_text(" is now ")
    pieces[..pieces.size - 1].filter_map(before => before.words().last()?.to_int())
  })
}

test "a list's typed numbers are all linked or all reported, and nothing else in it changes" (
  form: Form,
  has_link: [Bool; 3],
) {
  (id, template) = form.template()
  typed = [1, 2, 3].filter(n => not has_link[n - 1])
  marked = [1, 2, 3].map(n => if typed.has(n) { "{n}" } else { "@{id}{n}:{n}@" })
  article = shifted("See {filled(template, marked)} too")
  lines: List<List<Int>> = if typed.is_empty() { [] } else { [typed] }
  stale = [1, 2, 3].map(n => "{if typed.has(n) { n } else { n + 1 }}")

  plain_run = renumber.correct(article)
  expect paragraph_of(plain_run) == "See {filled(template, stale)} too"
  expect listed(plain_run, :unlinked) == lines

  linked_run = with_linking(article)
  if form is :singular(_) {
    expect linked_run == plain_run
  } else {
    expect paragraph_of(linked_run) == "See {filled(template, ["2", "3", "4"])} too"
    expect listed(linked_run, :linked) == lines and listed(linked_run, :unlinked).is_empty()
  }
}

fn relinked(paragraph: Str) -> Text { paragraph_of(with_linking(shifted(paragraph))) }

test "a list doesn't go on into prose" {
  text: Text = each(
    "In Fig. #, 2, 3 beams failed",
    "as in Fig. #; 2 and 3 beams failed",
    "Fig. # (left), 2 beams",
    "Figs. #a and a 3 m beam",
    "[#, p. 4; 2 vols.]",
    "[#, p. 4; 0]",
    "[#a, b, 3 mm]",
    "[#] (Lee), (5 rigs)",
  )

  expect relinked(text.replace("#", "1")) == text.replace("#", "2")
  expect relinked("[1 (mm)]") == "[1 (mm)]"
}

test "a citation goes on past a word in parentheses" {
  expect relinked("[1 (Lee), 2 (Kim)]") == "[2 (Lee), 3 (Kim)]"
}

test "a plural before the panels still makes a range" {
  expect relinked("Figs. 1a, b and 2 to 4") == "Figs. 2a, b and 3, 4, 5"
}

test "a list stays typed if it would lose a range's middle, or may be another work's" {
  text: Text = each("Figs. 1 (left)–3 (left)", "Figs. 1 (left) and 2 (right) of Lee")
  expect relinked(text) == text
  expect listed(with_linking(shifted(text)), :unlinked).map(line => line.size) == [2]
}
