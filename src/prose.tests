// The audit tells prose from numbers just as the correction does, so it can't see prose that's
// taken for a number. These tests know which is which.
import ./plain
import ./renumber
import ./report
import ./samples { Family }

// Returns the corrected paragraph.
fn corrected(paragraph: Str) -> Text {
  output = renumber.correct(samples.source(paragraph, samples.five_of_each())).file
  plain.inside(output.utf8() else panic("it's UTF-8"), "<p>", "</p>")
}

fn report_on(paragraph: Str) -> Text {
  report.format(renumber.correct(samples.source(paragraph, samples.five_of_each())).notes)
}

test "a name in a link isn't its number" {
  link: Text = each(
    "@r3:X. Li et al. (2019)@",
    "@r3:3M Company (2019)@",
    "@f4:4-point bending rig@",
    "@r2:tests on 50 mm<sup>2</sup> bars@",
  )

  expect corrected(link) == samples.with_links(link)
}

test "a list that's cited by name is left alone, though an initial is X" {
  list = `<ref id="r1">Berg 1998</ref><ref id="r2">Li X 2019</ref>`
  article = samples.source("@r2:X. Li (2019)@ and @r1:Berg (1998)@", list)
  expect renumber.correct(article).file.utf8() == article[..]
}

test "a table's number doesn't begin a range of figures" {
  expect corrected("Table 2–@f4:Fig. 4@") fails renumber.Refused { .. }
}

test "a caption that begins by speaking of another figure has no label" {
  opening: Text = each("Figure 1 after the test", "@f1:Figure 2@. After the test")
  caption = "<fig><caption><p>{opening}</p></caption></fig>"
  article = samples.source("@f2:Fig. 1@", samples.figures("2 1") + caption)
  expect renumber.correct(article).file.utf8() == article[..]
}

type Target = Int where 1 <= it <= 5

// How a name may begin. `#` stands for a digit or an X.
table Opening | text: Str {
  initial     | "#. "
  initials    | "#.-Y. "
  capital     | "#D "
  ordinal     | "#nd-"
  hyphen      | "#-"
  ratio       | "#:10 "
  angle       | "#° "
  area        | "the 50 mm<sup>#</sup> "
}

table Around | before: Str | after: Str {
  bare       | "see "      | " too"
  round      | "("         | ")"
  square     | "["         | "]"
}

test "a link that's a name keeps its words, and one that's a number gets the new one" (
  family: Family,
  target: Target,
  opening: Opening,
  digit: Target?,
  around: Around,
) {
  (id, number) = ("{family.id}{target}", if digit is some(n) { "{n}" } else { "X" })
  name = "{around.before}@{id}:{opening.text.replace("#", number)}beam@{around.after}"
  expect corrected("{name}. So @{id}:{family.caption} {number} left@.")
    == samples.with_links("{name}. So @{id}:{family.caption} 1 left@.")
}

table Noun | text: Str {
  table_of | "Table "
  section  | "Section "
  specimen | "specimen B"
  standard | "Eurocode "
}

table Sign | text: Str {
  dash     | "–"
  spaced   | " - "
  to       | " to "
  through  | " through "
  comma    | ", "
}

test "the number of something else stays as it is beside a link, or the run is refused" (
  noun: Noun,
  number: Target,
  sign: Sign,
  family: Family,
  target: Target,
) {
  prose = "{noun.text}{number}{sign.text}@{family.id}{target}:{family.caption}"
  after = corrected("{prose} {target}@") catch renumber.Refused(_) {
    expect sign == :dash
    return
  }

  expect after == samples.with_links("{prose} 1@")
}

test "a dash doesn't join a link to a typed number in the other kind of brackets" {
  paragraph = "We compare (4) struts @r3:[3]@ – (5) rigs, by @e1:Eq. (1)@ – [2] gives its proof."
  expect corrected(paragraph) == samples.with_links(paragraph.replace("[3]", "[1]"))
  expect report_on(paragraph)
    .ends_with("link to nothing:\n  line 1: \"[2]\": reference 2 is now reference 3\n")
}

// `#` stands between a link and a typed number.
table Unlike   | text: Str {
  marker       | "struts @r3:[3]@#(5) rigs"
  inner_link   | "struts [@r3:3@]#(5) rigs"
  backward     | "struts [@r3:3@]#(1) rigs"
  marker_first | "(1)#[@r3:3@]"
  equation     | "@e2:Eq. (2)@#[4]"
  equations    | "Eqs. (@e2:2@)#[4]"
  nested       | "(Eq. (@e2:2@))#[4]"
  captioned    | "@e2:Eq. (2)@#Eq. [4]"
  typed_first  | "[2]#(@e4:4@)"
  figure       | "(@f2:Fig. 2@)#[4]"
  typed_figure | "[@r2:2@]#(Fig. 4)"
  before_range | "[@r2:2@]#(3)~(@e5:5@)"
  after_range  | "[@r2:2@~4]#(@e5:5@)"
}

test "such a dash is read as a comma, and is left as it is" {
  text = each(Unlike.all).text
  dash: Text = each("–", " – ", "-", "--", " − ", "—")
  comma: Text = if dash.starts_with(" ") { " ; " } else { ";" }
  (dashed, listed) = (text.replace("#", dash), text.replace("#", comma))
  expect corrected(dashed) == corrected(listed).replace(comma, dash)
  expect report_on(dashed).replace(dash, comma) == report_on(listed)
}

test "a dash between brackets of one kind still makes a range" {
  expect corrected("[@r3:3@] – [5]") == samples.with_links("[@r3:1@], [@r4:2@], [@r5:3@]")
  expect corrected("(3)–(@e5:5@)") == samples.with_links("(@e3:1@), (@e4:2@), (@e5:3@)")
}

test "a range with one end in square brackets and the other in round ones is refused" {
  range: Text = each(
    "[@r3:3@] through (5)",
    "(3) through [@r5:5@]",
    "[@r3:3@] – (@r5:5@)",
    "@r3:(3)@-@r4:[4]@",
    "[@r1:1@, @r3:3@]–(@r4:4@, @r5:5@)",
    "@r3 r4 r5:[3]–(5)@",
    "Refs. [@r3:3@] to (5)",
    "<sup>[@r3:3@]—(@r5:5@)</sup>",
    "Eqs. (@e1:1@)–[@e3:3@]",
    "Eqs. (@e3:3a@)–[@e3:3c@]",
    "Figs. [@f1:1@] through (@f3:3@)",
  )

  outcome = corrected(range) catch renumber.Refused(refused) { report.format(refused.problems) }
  expect outcome.contains("one end in square brackets and the other in round ones")
}

test "unlike brackets that make no range aren't refused" {
  paragraph: Text = each(
    "[@r1:1@], (@r2:2@)",
    "[@r1:1@] to (@r2:2@)",
    "[@r1:1@] – (@e1:1@)",
    "[@r1:1@] through (@e1:1@)",
    "[3] through (5)",
  )

  expect corrected(paragraph) == samples.with_links(paragraph)
}

test "a dash is still a comma if its typed number ends another range" {
  expect corrected("[@r1:1@–3] – (@r5:5@)")
    == samples.with_links("[@r1:1@, @r2:2@, @r3:3@] – (@r5:4@)")
}

test "a \"to\" after a plural's two numbers is prose, and one after a later plural is a range" {
  var lines = samples.equation_lines(5)
  applying = "<p>Applying Eqs. (@e1:1@) and (@e2:2@) to Eq. (@e5:5@) gives the shear.</p>"
  lines.push(applying)
  lines.push("<p>The rig is in Fig. @f5:5@ and Figs. @f1:1@ to @f3:3@.</p>")
  lines.push("<p>The cracks are in Figs. @f1:1@ and @f2:2@ to 4.</p>")
  lines.append(samples.figure_lines(5))
  outcome = renumber.correct(samples.article_of(lines))
  expect outcome.file.utf8_lossy().contains(samples.with_links(applying))
  expect report.format(outcome.notes) == """
    Renumbered:
      line 10: figure 1 is now figure 2
      line 11: figure 2 is now figure 3
      line 12: figure 3 is now figure 4
      line 13: figure 4 is now figure 5
      line 14: figure 5 is now figure 1
    Uncited:
      line 4: equation 3
      line 5: equation 4
    Left as it was, so check by hand:
      line 7: "2) to Eq. (5" was read as two items, and not as a range
    Changed, so check by hand:
      line 9: figures 2 to 4 were read as a range

    """
}

test "an entry with no label keeps an author such as \"X. Li\" or \"3M.\"" {
  texts: List<Text> = [
    "C. Okafor, Struts, 2004.",
    "X. Li, Stirrups, 2019.",
    "P. Novak, Size effect, 2011.",
    "3M. (2019). Epoxy data sheet.",
    "X. Wu, Slabs, 2020.",
  ]

  tests: Text = "<p>Tests [@r1:1@–@r3:3@] used the epoxy of @r4:3M (2019)@.</p>"
  outcome = renumber.correct(samples.article_of([tests] + unlabeled(texts)))
  expect outcome.file.utf8_lossy()
    == samples.article_of([tests.replace("–", ", @r2:2@, ")] + samples.entry_lines(texts))
  expect report.format(outcome.notes) == "Uncited:\n  line 8: reference 5: X. Wu, Slabs, 2020.\n"

  names: Text = "<p>@r2:Li (2019)@ followed @r1:Okafor (2004)@.</p>"
  article = samples.article_of([names] + unlabeled(texts[..2]))
  by_name = renumber.correct(article)
  expect by_name.file.utf8() == article[..]
  expect report.format(by_name.notes)
    == "Left as it was, so check by hand:\n  line 4: the references have no numbers\n"
}

fn unlabeled(texts: [Text]) -> List<Text> {
  var lines = samples.entry_lines(texts)
  for n in 1..=texts.size { lines[n] = lines[n].replace("<label>{n}</label>", "") }
  lines
}
