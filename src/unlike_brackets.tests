// Two numbers make no range if one is in square brackets and the other is in round ones.
import ./outcomes { corrected }
import ./renumber
import ./report
import ./samples

fn report_on(paragraph: Str) -> Text {
  report.format(renumber.correct(samples.source(paragraph, samples.five_of_each())).notes)
}

test "a dash doesn't join a link to a typed number in the other kind of brackets" {
  paragraph = "We compare (4) struts @r3:[3]@ – (5) rigs, by @e1:Eq. (1)@ – [2] gives its proof."
  expect corrected(paragraph) == samples.with_links(paragraph.replace("[3]", "[1]"))
  expect report_on(paragraph)
    .ends_with("link to nothing:\n  line 1: \"[2]\": reference 2 is now reference 3\n")
}

// `#` stands between a link and a typed number.
table Unlike   | text: Str {
  marker       | "struts @r3:[3]@#(5) rigs"
  inner_link   | "struts [@r3:3@]#(5) rigs"
  backward     | "struts [@r3:3@]#(1) rigs"
  marker_first | "(1)#[@r3:3@]"
  equation     | "@e2:Eq. (2)@#[4]"
  equations    | "Eqs. (@e2:2@)#[4]"
  nested       | "(Eq. (@e2:2@))#[4]"
  captioned    | "@e2:Eq. (2)@#Eq. [4]"
  typed_first  | "[2]#(@e4:4@)"
  figure       | "(@f2:Fig. 2@)#[4]"
  typed_figure | "[@r2:2@]#(Fig. 4)"
  before_range | "[@r2:2@]#(3)~(@e5:5@)"
  after_range  | "[@r2:2@~4]#(@e5:5@)"
}

test "a dash between a link and a typed number in unlike brackets is read as a comma, and stays" {
  text = each(Unlike.all).text
  dash: Text = each("–", " – ", "-", "--", " − ", "—")
  comma: Text = if dash.starts_with(" ") { " ; " } else { ";" }
  (dashed, listed) = (text.replace("#", dash), text.replace("#", comma))
  expect corrected(dashed) == corrected(listed).replace(comma, dash)
  expect report_on(dashed).replace(dash, comma) == report_on(listed)
}

test "a dash between brackets of one kind makes a range" {
  expect corrected("[@r3:3@] – [5]") == samples.with_links("[@r3:1@], [@r4:2@], [@r5:3@]")
  expect corrected("(3)–(@e5:5@)") == samples.with_links("(@e3:1@), (@e4:2@), (@e5:3@)")
}

test "a range with one end in square brackets and the other in round ones is refused" {
  range: Text = each(
    "[@r3:3@] through (5)",
    "(3) through [@r5:5@]",
    "[@r3:3@] – (@r5:5@)",
    "@r3:(3)@-@r4:[4]@",
    "[@r1:1@, @r3:3@]–(@r4:4@, @r5:5@)",
    "@r3 r4 r5:[3]–(5)@",
    "Refs. [@r3:3@] to (5)",
    "<sup>[@r3:3@]—(@r5:5@)</sup>",
    "Eqs. (@e1:1@)–[@e3:3@]",
    "Eqs. (@e3:3a@)–[@e3:3c@]",
    "Figs. [@f1:1@] through (@f3:3@)",
  )

  outcome = corrected(range) catch renumber.Refused(refused) { report.format(refused.problems) }
  expect outcome.contains("one end in square brackets and the other in round ones")
}

test "unlike brackets that make no range aren't refused" {
  paragraph: Text = each(
    "[@r1:1@], (@r2:2@)",
    "[@r1:1@] to (@r2:2@)",
    "[@r1:1@] – (@e1:1@)",
    "[@r1:1@] through (@e1:1@)",
    "[3] through (5)",
  )

  expect corrected(paragraph) == samples.with_links(paragraph)
}

test "a dash between unlike brackets is a comma, even if its typed number ends another range" {
  expect corrected("[@r1:1@–3] – (@r5:5@)")
    == samples.with_links("[@r1:1@, @r2:2@, @r3:3@] – (@r5:4@)")
}
