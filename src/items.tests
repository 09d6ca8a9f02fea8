import ./outcomes { items_in, unnumbered }

fn figures(labels: [Text]) -> Text {
  labels.map(label => "<fig><label>{label}</label></fig>").join("")
}

test "another series is left alone, and reported" {
  label: Text = each("Figure A1", "Scheme 1", "Figure 2.3", "Figure 2-1", "Supplementary Figure 1")
  expect items_in(figures([label])) == ["the label \"{label}\" isn't a plain figure number"]
  expect items_in("<sub-article>{figures(["1"])}</sub-article>").is_empty()
}

test "lettered parts share a number, but a number that's used twice is two items" {
  expect items_in(figures(["3a", "4", "3(b)", "4", "3a"]))
    == ["figure 3a in 0", "figure 4 in 1", "figure 3b in 0", "figure 4 in 3", "figure 3a in 4"]
  expect items_in("<ref><label>3</label></ref><ref><label>3a</label></ref>")
    == ["reference 3 in 0", "reference 3a in 1"]
}

test "an item with no label needs a number if it's cited by one, or is in a numbered list" {
  equations = `<disp-formula id="a"/><disp-formula><label>(1)</label></disp-formula><disp-formula/>`
  expect items_in(equations) == ["equation 1 in 0"]
  expect items_in(`<xref rid="a">Eq. (?)</xref>` + equations)
    == ["unnumbered equation in 0", "equation 1 in 1"]
  expect items_in(
    "<ref-list><ref><label>1</label></ref><ref/></ref-list><ref-list><ref/></ref-list>"
  ) == ["reference 1 in 0", "unnumbered reference in 1"]
}

test "a list with no labels is numbered by position, unless it's cited by name" {
  list = `<ref/><ref id="b"/>`
  expect items_in(`<xref rid="b">2</xref>` + list) == ["reference 1 in 0", "reference 2 in 1"]
  expect items_in(`<xref rid="b">Lee (2019)</xref>` + list) == unnumbered
}

test "a panel stands for its figure, but a note in the figure doesn't" {
  article = document.read("<article><fig-group><label>1</label><fig/><fn/></fig-group></article>")
  var notes = List<Note>()
  catalog = find(article, edit notes)
  expect catalog.item_for(article, 3, "fig") == 0
  expect catalog.item_for(article, 4, "fn") is none
}
