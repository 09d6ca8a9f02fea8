// Displaying an equation mentions it. These tests put displays and links in all sorts of orders.
import ./renumber
import ./report
import ./samples

fn display(id: Str, label: Str) -> Text {
  "<disp-formula id=\"{id}\"><label>({label})</label><tex-math>x</tex-math></disp-formula>"
}

// The first of these lines is the article's second.
fn article_of(lines: [Text]) -> Text {
  samples.with_links("<article><body>\n{lines.join("\n")}\n</body></article>\n")
}

// Checks the article that's written, and returns the report.
fn corrects(before: [Text], after: [Text]) -> Text {
  corrected = renumber.correct(article_of(before))
  expect corrected.file.utf8() == article_of(after)[..]
  report.format(corrected.notes)
}

test "twenty equations in order keep their numbers, though only every third is linked" {
  var lines = List<Text>()
  for number in 1..=20 {
    lines.push(display("e{number}", "{number}"))
    if number % 3 == 0 { lines.push("<p>By @e{number}:Eq. ({number})@.</p>") }
  }

  _ = corrects(lines, lines)
}

test "an equation that's only displayed keeps its place, and is listed as uncited" {
  lines = [
    display("e1", "1"),
    display("e2", "2"),
    display("e3", "3"),
    "<p>The capacity follows from @e3:Eq. (3)@.</p>",
  ]

  expect corrects(lines, lines) == "Uncited:\n  line 2: equation 1\n  line 3: equation 2\n"
}

test "displays are numbered down the page, and a later range keeps its equations" {
  before = [
    display("e3", "3"),
    display("e1", "1"),
    display("e2", "2"),
    "<p>Solve Eqs. (@e1:1@)–(@e3:3@) together.</p>",
  ]
  after = [
    display("e3", "1"),
    display("e1", "2"),
    display("e2", "3"),
    "<p>Solve Eqs. (@e1:2@), (@e2:3@), (@e3:1@) together.</p>",
  ]

  expect corrects(before, after) == """
    Renumbered:
      line 2: equation 3 is now equation 1
      line 3: equation 1 is now equation 2
      line 4: equation 2 is now equation 3

    """
  expect corrects(after, after) == ""
}

test "a link that points ahead mentions its equation first" {
  before = [
    display("e1", "1"),
    "<p>The capacity is @e3:Eq. (3)@, with the stress below.</p>",
    display("e2", "2"),
    display("e3", "3"),
  ]
  after = [
    display("e1", "1"),
    "<p>The capacity is @e3:Eq. (2)@, with the stress below.</p>",
    display("e2", "3"),
    display("e3", "2"),
  ]

  expect corrects(before, after) == """
    Renumbered:
      line 4: equation 2 is now equation 3
      line 5: equation 3 is now equation 2
    Uncited:
      line 2: equation 1
      line 4: equation 3

    """
}

test "lettered equations are mentioned together, and a display earns no label" {
  unlabeled: Text = "<disp-formula><tex-math>y</tex-math></disp-formula>"
  before = [
    display("e4a", "4a"),
    display("e4b", "4b"),
    unlabeled,
    display("e1", "1"),
    "<p>Put @e1:Eq. (1)@ into @e4b:Eq. (4b)@, and compare Eq. (1).</p>",
  ]
  after = [
    display("e4a", "1a"),
    display("e4b", "1b"),
    unlabeled,
    display("e1", "2"),
    "<p>Put @e1:Eq. (2)@ into @e4b:Eq. (1b)@, and compare Eq. (1).</p>",
  ]

  expect corrects(before, after) == """
    Renumbered:
      line 2: equation 4a is now equation 1a
      line 3: equation 4b is now equation 1b
      line 5: equation 1 is now equation 2
    Numbers that link to nothing:
      line 6: "Eq. (1)": equation 1 is now equation 2

    """
}

test "showing a figure doesn't mention it" {
  before = [
    `<fig id="f1"><label>Fig. 1</label></fig>`,
    display("e1", "1"),
    `<fig id="f2"><label>Fig. 2</label></fig>`,
    display("e2", "2"),
    "<p>@f2:Fig. 2@ plots @e2:Eq. (2)@.</p>",
  ]
  after = [
    `<fig id="f1"><label>Fig. 2</label></fig>`,
    display("e1", "1"),
    `<fig id="f2"><label>Fig. 1</label></fig>`,
    display("e2", "2"),
    "<p>@f2:Fig. 1@ plots @e2:Eq. (2)@.</p>",
  ]

  expect corrects(before, after) == """
    Renumbered:
      line 2: figure 1 is now figure 2
      line 4: figure 2 is now figure 1
    Uncited:
      line 2: figure 2
      line 3: equation 1

    """
}
