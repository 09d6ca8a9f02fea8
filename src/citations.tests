import ./samples

// Lists the ids that each citation refers to, and then the notes.
fn cited(paragraph: Str, rest: Str = "") -> List<Text> {
  article = samples.article(paragraph, if rest.is_empty() { samples.five_of_each() } else { rest })
  var notes = List<Note>()
  catalog = items.find(article, edit notes)
  ids = catalog.items.map(item => article.elements[item.element].attributes["id"])
  found = read(article, catalog, links.read(article, catalog, edit notes), edit notes)
  found.map(citation => citation.items.map(item => ids[item]).join(" "))
    + notes.map(note => "{note.topic.name}: {note.text}")
}

fn problem(paragraph: Str, rest: Str = "") -> Text {
  cited(paragraph, rest).first_where(line => line.starts_with("problem")) else "none"
}

test "a range of references is expanded, however it's marked up" {
  range: Text = each(
    "[@r2:2@–@r5:5@]",
    "@r2:[2]@-@r5:[5]@",
    "[@r2:2@] – [@r5:5@]",
    "[@r2:2@ to @r5:5@]",
    "@r2:<sup>2</sup>@<sup>&#8211;</sup>@r5:<sup>5</sup>@",
    "@r2:2–5@",
    "@r2 r5:2–5@",
    "@r2 r3 r4 r5:[2–5]@",
    "[@r2:2@–5]",
    "[2–@r5:5@]",
    "[2–3–@r5:5@]",
    "@r2:2@@r3:@@r4:@–@r5:5@",
    "@r2:2@@r3 r4:–@@r5:5@",
    "@r2 r3 r4:2@–@r5:5@",
    "[@r2:2@, 3–@r5:5@]",
  )

  expect cited(range).join(" ") == "r2 r3 r4 r5"
}

test "a range of figures or equations is expanded" {
  expect cited(
    each("Figs. @f1:1@–@f3:3@", "@f1:Figures 1@ to 3", "@f1:Fig. 1@ through @f3:Fig. 3@")
  ) == ["f1 f2 f3"]
  expect cited("Eqs. (@e1:1@)–(@e3:3@) and (@e5:5@)") == ["e1 e2 e3 e5"]
}

test "prose isn't taken for a range" {
  expect cited(each("@f2:Fig. 2@ – 4 beams failed", "@f2:Fig. 2@ to 4 places")) == ["f2"]
  expect cited("<sup>@r2:2@</sup>–4 mm") == ["r2"]
  expect cited("(@f2:Fig. 2@) – @f4:Fig. 4@ shows") == ["f2", "f4"]
  expect cited("compare @f2:Fig. 2@ to @f4:Fig. 4@")
    == ["f2 f4", `doubtful: "2 to Fig. 4" was read as two items, and not as a range`]
}

test "a long dash makes a range only after a plural, or inside one link or bracket" {
  expect cited(each("Figs. @f2:2@—@f4:4@", "@f2:Fig. 2—4@")) == ["f2 f3 f4"]
  expect cited(each("[@r2:2@—@r4:4@]", "[@r2:2@—4]")) == ["r2 r3 r4"]
  expect cited("@f2:Fig. 2@—4 beams failed") == ["f2"]
  expect cited("@f2:Figure 2@—@f4:Figure 4@ shows")
    == ["f2 f4", `doubtful: "2—Figure 4" was read as two items, and not as a range`]
}

test "a range's middle goes by the labels, and not by the list's order" {
  expect cited("@r3:1@–@r1:3@", samples.references("3 9 1 2a 2")) == ["r3 r5 r4 r1"]
  expect cited("@r1:1@–@r3:900000000000@", samples.references("1 3 900000000000")) == [
    "r1 r2 r3",
    `unlinked: "1–900000000000" hid 899,999,999,997 numbers that no label has, now left out`,
  ]
}

test "lettered parts are in a range just as a reader would count them" {
  parts = samples.equations("1a 1b 1c 2a 2b 3")
  expect cited("@e1:(1a)@–@e3:(1c)@", parts) == ["e1 e3"]
  expect cited("@e2:(1b)@–@e6:(3)@", parts) == ["e2 e3 e4 e5 e6"]
  expect cited("@e1:(1)@–@e6:(3)@", parts) == ["e1 e4 e5 e6"]
}

test "a range whose works can't be known is a problem" {
  expect problem("@r4:4@–@r2:2@")
    == `problem: the citation at "4" has the range "4–2", which runs backward`
  expect problem("@r2:2@–@r5:4@").ends_with("links to reference 5, but prints another number")
  expect problem("@r2:2@–@r2:4@").ends_with("links to reference 2, but prints another number")
  expect problem(each("@r2:2@–@r9:4@", "@r9:2@ – @r4:4@")).ends_with("a broken link at one end")
  expect problem("[@r2:2@–9]").ends_with("needs reference 9, and there's none")
  expect problem("@f2:2b@–@f4:4@").ends_with("ends at a part of figure 2")
  expect problem("@r1:1@@r5:@–@r3:3@").ends_with("reference 5, which its numbers don't include")
  expect problem("@r1:1@–@r4:3@", samples.references("1 2 2 3")).ends_with("has that label")
  expect problem("@r1:1@–@r2:?@", samples.references("1 ?")).ends_with("reference at one end")
  expect problem("@r1:1@–@r3:3@", samples.references("1 ? 3")).ends_with("an unnumbered reference")
}

test "a range whose ends can't be read is a problem" {
  other_series = samples.figures("1 2 A1")
  range: Text =
    each("@f1:@–@f2:@", "[@f1:1@] - [@f2:@]", "@f1:1@–@f3:A1@", "@f1:@–@f1:1–2@", "@f1:@–1–@f2:2@")
  expect problem(range, other_series).ends_with("they don't both print a plain number")
  expect problem(each("@f1:1a@–@f1:c@", "@f1:@, @f2:@", "@f3:A1@–@f3:A1@"), other_series) == "none"
  expect problem("@r1:1@–2–@f3:3@") == "problem: one typed number is in two ranges"
  expect problem("@r1:1@–2a–@r1:@", samples.references("1 2a")).ends_with("a plain number")
  expect problem(`<xref rid="r1">@r2:2@</xref>`).ends_with("is inside another link")
}

test "a typed end makes a range, even with spaces, if a caption says that it's no prose" {
  range: Text = each(
    "Figs. @f2:2@ – 5 show",
    "Figs. 2 – @f5:5@",
    "Figs. @f2:2@—5",
    "@f2:Fig. 2@ – Fig. 5",
    "@f2:Fig. 2@ through Fig. 5",
    "Figs. 1, @f2:2@ to @f5:5@",
  )

  expect cited(range) == ["f2 f3 f4 f5"]
  expect cited(each("[1, @r3:3@ – 5]", "Lee (2019), [@r3:3@ – 5]")) == ["r3 r4 r5"]
}

test "a gap where a figure stands is a problem, even if its label is missing or can't be read" {
  label: Text = each("", "<label>Fig. 2 Test rig</label>", "<label>Scheme 1</label>")
  figures = samples.figures("1 2 3").replace("<label>Figure 2</label>", label)
  expect problem("Figs. @f1:1@–@f3:3@", figures).contains("has a gap")
}

test "a \"to\" after a plural's two numbers is prose, whichever numbers are linked" {
  doubt: Text = `doubtful: "2 to Fig. 5" was read as two items, and not as a range`
  expect cited("Figs. 1 and 2 to Fig. @f5:5@") == ["f5", doubt]
  expect cited("Figs. 1 and @f2:2@ to Fig. 5") == ["f2", doubt]
  expect cited("@f1 f2 f5:Figs. 1 and 2 to Fig. 5@") == ["f1 f2 f5", doubt]
  expect cited("@f1 f2 f3:Figs. 1 and 2 to Fig. 3@") == ["f1 f2 f3", doubt.replace("5", "3")]
}

test "a \"to\" after a plural's two numbers is a range if one link has each target of the middle" {
  expect cited("@f1 f2 f3 f4:Figs. 1 and 2 to Fig. 4@") == ["f1 f2 f3 f4"]
}

test "a long dash after a plural's two numbers makes a range just if an item had its typed end" {
  expect cited("Figs. @f1:1@ and @f2:2@—4") == ["f1 f2 f3 f4"]
  expect cited("Figs. @f1:1@ and @f2:2@—40 beams") == ["f1 f2"]
}

test "a plural later in a list makes a range whose start is typed" {
  expect cited("Fig. @f5:5@ and Figs. 1 to @f3:3@") == ["f5 f1 f2 f3"]
}
