fn printed_by(link: Str, kind: Kind) -> Text {
  article = document.read("<article><xref>{link}</xref></article>")
  numeral = first_in_link(article, 1, kind, [1999]) else return "none"
  article.words[numeral.at].text
}

test "a number stays one with words after it, if a caption, a bracket or a comma sets it apart" {
  link: Text = each("Ref. 3 above", "[3 pp. 4–9]", "3, Table 2", "3 (left)", "3 and others")
  expect printed_by(link, :reference) == "3"
  expect printed_by("{each("Li", "Lee et al", "王")}<sup>3</sup>", :reference) == "3"
}

test "names and years in a link aren't its number" {
  expect printed_by(each("3", "[3]", "Ref. 3", "ACI 318 [3]", "Lee<sup>3</sup>"), :reference) == "3"
  expect printed_by(each("", "Eurocode 2", "Lee (2019)", "2019", "Li X"), :reference) == "none"
  expect printed_by("1999", :reference) == "1999"
  expect printed_by(each("Fig3", "FIGURE 3b", "(3)"), :figure) == "3"
  expect printed_by(each("Fig. S1", "Fig. A.1", "b"), :figure) == "none"
  expect printed_by("the relation (3)", :equation) == "3"
}
