import ./naming

// Lists each item with its unit, and then the notes.
fn found(body: Str) -> List<Text> {
  var notes = List<Note>()
  catalog = find(document.read("<article>{body}</article>"), edit notes)
  catalog.items.map(item => "{naming.old_name(item)} in {item.unit}") + notes.map(note => note.text)
}

const unnumbered: List<Text> = ["the references have no numbers"]

fn figures(labels: [Text]) -> Text {
  labels.map(label => "<fig><label>{label}</label></fig>").join("")
}

test "a label may be written in many ways" {
  label: Text = each("4", "Figure 4.", "<bold>FIG.&#160;4</bold> |", "(4)", "Figure 4: Rig 2")
  expect found(figures([label])) == ["figure 4 in 0"]
  expect found("<fig><caption><p>Figure 4. Setup</p></caption></fig>") == ["figure 4 in 0"]
  expect found("<ref><mixed-citation>[4] Lee</mixed-citation></ref>") == ["reference 4 in 0"]
  expect found("<ref><mixed-citation><label>4</label>Lee</mixed-citation></ref>")
    == ["reference 4 in 0"]
  expect found("<ref><mixed-citation>3M Company, 2019.</mixed-citation></ref>") == unnumbered
}

test "another series is left alone, and reported" {
  label: Text = each("Figure A1", "Scheme 1", "Figure 2.3", "Figure 2-1", "Supplementary Figure 1")
  expect found(figures([label])) == ["the label \"{label}\" isn't a plain figure number"]
  expect found("<sub-article>{figures(["1"])}</sub-article>").is_empty()
}

test "lettered parts share a number, but a number that's used twice is two items" {
  expect found(figures(["3a", "4", "3(b)", "4", "3a"]))
    == ["figure 3a in 0", "figure 4 in 1", "figure 3b in 0", "figure 4 in 3", "figure 3a in 4"]
  expect found("<ref><label>3</label></ref><ref><label>3a</label></ref>")
    == ["reference 3 in 0", "reference 3a in 1"]
}

test "an item with no label needs a number if it's cited by one, or is in a numbered list" {
  equations = `<disp-formula id="a"/><disp-formula><label>(1)</label></disp-formula><disp-formula/>`
  expect found(equations) == ["equation 1 in 0"]
  expect found(`<xref rid="a">Eq. (?)</xref>` + equations)
    == ["unnumbered equation in 0", "equation 1 in 1"]
  expect found("<ref-list><ref><label>1</label></ref><ref/></ref-list><ref-list><ref/></ref-list>")
    == ["reference 1 in 0", "unnumbered reference in 1"]
}

test "a list with no labels is numbered by position, unless it's cited by name" {
  list = `<ref/><ref id="b"/>`
  expect found(`<xref rid="b">2</xref>` + list) == ["reference 1 in 0", "reference 2 in 1"]
  expect found(`<xref rid="b">Lee (2019)</xref>` + list) == unnumbered
}

test "a panel stands for its figure, but a note in the figure doesn't" {
  article = document.read("<article><fig-group><label>1</label><fig/><fn/></fig-group></article>")
  var notes = List<Note>()
  catalog = find(article, edit notes)
  expect catalog.item_for(article, 3, "fig") == 0
  expect catalog.item_for(article, 4, "fn") is none
}

test "an entry's text may begin with its number, but not with one that's a name" {
  expect found("<ref>{each("X. Li", "3M. Epoxy", "3M) Epoxy")}</ref>") == unnumbered
  expect found("<ref>{each("[X]", "X)", "XX.", "?.")} Li</ref>") == ["unnumbered reference in 0"]
  expect found("<ref>[3A] Li</ref><ref>3b. Li</ref>") == ["reference 3A in 0", "reference 3b in 1"]
}
