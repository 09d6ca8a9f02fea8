import ./samples

fn linked_source(source: Str) -> Text { link(source, []).file.into_text() else panic("it's UTF-8") }

// Checks that linking changes the paragraph so, and nothing else.
fn becomes(before: Str, after: Str, rest: Str = "") {
  all = if rest.is_empty() { samples.five_of_each() } else { copy rest }
  expect linked_source(samples.source(before, all)) == samples.source(after, all)
}

fn stays(paragraph: Str, rest: Str = "") { becomes(paragraph, paragraph, rest) }

test "a link goes around just the digits and any attached letter" {
  becomes("[4], [1–3] and [@r3:3@, 5]", "[@r4:4@], [@r1:1@–@r3:3@] and [@r3:3@, @r5:5@]")
  becomes("Fig.&#160;&#50;b and Eq. (2)", "Fig.&#160;@f2:&#50;b@ and Eq. (@e2:2@)")
  becomes("Figs. 1(a), 2a–c and 3", "Figs. @f1:1@(a), @f2:2a@–c and @f3:3@")
  becomes("Fig. <bold>3</bold>b", "Fig. <bold>@f3:3@</bold>b")
}

test "a number means the item that had it, wherever that stands" {
  becomes("[1, 2b]", "[@r3:1@, @r1:2b@]", samples.references("2b 2a 1"))
  becomes("Eqs. (1b), (1)", "Eqs. (@e3:1b@), (@e2:1@)", samples.equations("2 1a 1b"))
}

test "a whole phrase stays if one of its numbers belonged to no item, or to two" {
  stays(each("[1, 9]", "[1], [?]", "Figs. 1 and 9"))
  becomes("[1, 2] vs. [1]", "[1, 2] vs. [@r1:1@]", samples.references("1 2 2"))
  stays("Fig. 2", samples.figures("1 2") + "<fig><label>Fig. 2 Test rig</label></fig>")
}

test "an item is given an id only if it has none, and is linked" {
  figures = "<fig><label>1</label></fig><fig><label>2</label></fig>"
  expect linked_source(samples.source("Fig. 2, Fig. 2. Fig. 1 of Lee", figures)) == samples.source(
    "Fig. @figure-2:2@, Fig. @figure-2:2@. Fig. 1 of Lee",
    `<fig><label>1</label></fig><fig id="figure-2"><label>2</label></fig>`,
  )
}

test "the article keeps its encoding" {
  start = `<?xml version="1.0" encoding="ISO-8859-1"?><article><p>`
  end = "</p>{samples.references("1")}</article>"
  expect link(concat([start, [0xe9], " [1]", end]), []).file
    == concat([start, [0xe9], samples.with_links(" [@r1:1@]"), end])
}

test "a linked phrase is noted with the final numbers" {
  expect report.format(
    link(samples.source("[3] and\n@r1:Lee@ [see 2]", samples.five_of_each()), []).notes
  ) == """
    Linked:
      line 1: "[3]": reference 3 is now reference 1
      line 2: "[see 2]": reference 2 is now reference 3

    """
}

test "a phrase stays if its links would be refused" {
  stays(each("[4–2]", "[1], [4]–[2]", "Figs. 2b–4", "Eurocode 2-[4]", "Eqs. (2)–5", "[2, …, 5]"))
  stays(each("Ref. 3–@r1:Lee@", "[@r1:Lee@]–[3]", "[1@r5:@–3]", "Ref. @r1:1@,<sup>[4–2]</sup>"))
  stays("[1–3]", samples.references(each("1 2 2 3", "1 ? 3")))
  stays("[2]", samples.references("1 2").replace("r2", "r1"))
}

test "a phrase stays if its links would have to be checked by hand" {
  text: Text = each(
    "Eq. (1) − Eq. (3)",
    "compare Fig. 2 to Fig. 4",
    "applying Eqs. (1) and (2) to Eq. (5)",
    "[1] to [3]",
    "Figs. 2 up to 5",
    "Fig. 2 up to Fig. 5",
    "(@f2:Fig. 2@) – Fig. 4 shows",
    "@r2:[3]@, [4]",
  )

  stays(text)
}

test "a refused or doubtful phrase doesn't hold back those beside it" {
  doubts = "[4–2] # Eurocode 2-[4] # Eq. (1) − Eq. (3) # @r2:[3]@ # @f1:Fig. S3@ #"
  becomes(doubts.replace("#", "[5]"), doubts.replace("#", "[@r5:5@]"))
}

test "a range with a gap is linked, since a gap brings no refusal or doubt" {
  becomes("[1–4]", "[@r1:1@–@r3:4@]", samples.references("1 2 4"))
}

test "a phrase stays if its link would make a range with a number outside it" {
  stays(each("[1]–[3 mm]", "[0, 1]–[3]", "(Figs. 1) – (3) rigs"))
}

test "a phrase stays if its links would change what an existing citation refers to" {
  stays("Refs. (1), [@r2:2@ – 4]")
  becomes("Eq. (1) and Eqs. (@e2:2@) to (4)", "Eq. (@e1:1@) and Eqs. (@e2:2@) to (4)")
  becomes("Fig. 1 and Figs. 2 to @f4:4@", "Fig. @f1:1@ and Figs. 2 to @f4:4@")
  stays("Figs. 1 and @f2:Fig. 2@ to @f4:Fig. 4@")
  becomes("[1, @r3:3@–5]", "[@r1:1@, @r3:3@–5]")
  becomes("Figs. 1, 2 – @f4:4@", "Figs. @f1:1@, @f2:2@ – @f4:4@")
}

test "linking makes no range across unlike brackets" {
  stays(each("(@r1:1@) – [3]", "Refs. (1)–[@r3:3@]", "Refs. (1)–[3]", "[1] – (2)–(@r3:3@)"))
  stays("struts [3] through (5) rigs")
  becomes("struts [3] – (5) rigs", "struts [@r3:3@] – (5) rigs")
  becomes("Eq. (1)–[3]", "Eq. (@e1:1@)–[@r3:3@]")
}

test "a range across unlike brackets holds back no phrase of another citation" {
  becomes("Eqs. (1) – (@r2:2@)—[4], [@r5:5@]", "Eqs. (@e1:1@) – (@r2:2@)—[4], [@r5:5@]")
}

test "a phrase stays if its links would bring on a refusal that doesn't name it" {
  text: Text = each(
    "Ref. (1), [2 to @r4:4@]",
    "(Figs. @f3:3@@f5:5@, 7b–Figs. 4]",
    "<sup>@r3:3@</sup> tests<sup>Refs. 2 (a) through 2; 3-5</sup>",
    "<sup>@r3:3@</sup> tests<sup>(1)–Ref. 1; Refs. 3</sup>",
  )

  around = "Eq. (#): {text}. Eq. (#), then Eq. (#): {text}. Eq. (#)"
  becomes(around.replace("#", "1"), around.replace("#", "@e1:1@"))
}

test "an id that's used twice holds back no other phrase" {
  rest = samples.figures("1") + `<fig id="f1"/>` + samples.equations("1")
  becomes("Fig. 1 has Eq. (1)", "Fig. 1 has Eq. (@e1:1@)", rest)
}

test "linking may mend a range that would have been refused" {
  becomes("tests (@r2:2@ – 5) show", "tests (@r2:2@ – @r5:5@) show")
}
