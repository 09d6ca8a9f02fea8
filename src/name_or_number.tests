import ./outcomes { corrected, items_in, unnumbered }
import ./renumber
import ./report
import ./samples { Family }

fn printed_by(link: Str, kind: Kind) -> Text {
  article = document.read("<article><xref>{link}</xref></article>")
  numeral = first_in_link(article, 1, kind, [1999]) else return "none"
  article.words[numeral.at].text
}

test "a number stays one with words after it, if a caption, a bracket or a comma sets it apart" {
  link: Text = each("Ref. 3 above", "[3 pp. 4–9]", "3, Table 2", "3 (left)", "3 and others")
  expect printed_by(link, :reference) == "3"
  expect printed_by("{each("Li", "Lee et al", "王")}<sup>3</sup>", :reference) == "3"
}

test "names and years in a link aren't its number" {
  expect printed_by(each("3", "[3]", "Ref. 3", "ACI 318 [3]", "Lee<sup>3</sup>"), :reference) == "3"
  expect printed_by(each("", "Eurocode 2", "Lee (2019)", "2019", "Li X"), :reference) == "none"
  expect printed_by("1999", :reference) == "1999"
  expect printed_by(each("Fig3", "FIGURE 3b", "(3)"), :figure) == "3"
  expect printed_by(each("Fig. S1", "Fig. A.1", "b"), :figure) == "none"
  expect printed_by("the relation (3)", :equation) == "3"
}

test "an entry's text may begin with its number, but not with one that's a name" {
  expect items_in("<ref>{each("X. Li", "3M. Epoxy", "3M) Epoxy")}</ref>") == unnumbered
  expect items_in("<ref>{each("[X]", "X)", "XX.", "?.")} Li</ref>") == ["unnumbered reference in 0"]
  expect items_in("<ref>[3A] Li</ref><ref>3b. Li</ref>")
    == ["reference 3A in 0", "reference 3b in 1"]
}

test "a name in a link isn't its number" {
  link: Text = each(
    "@r3:X. Li et al. (2019)@",
    "@r3:3M Company (2019)@",
    "@f4:4-point bending rig@",
    "@r2:tests on 50 mm<sup>2</sup> bars@",
  )

  expect corrected(link) == samples.with_links(link)
}

test "a list that's cited by name is left alone, though an initial is X" {
  list = `<ref id="r1">Berg 1998</ref><ref id="r2">Li X 2019</ref>`
  article = samples.source("@r2:X. Li (2019)@ and @r1:Berg (1998)@", list)
  expect renumber.correct(article).file.utf8() == article[..]
}

type Target = Int where 1 <= it <= 5

// How a name may begin. `#` stands for a digit or an X.
table Opening | text: Str {
  initial     | "#. "
  initials    | "#.-Y. "
  capital     | "#D "
  ordinal     | "#nd-"
  hyphen      | "#-"
  ratio       | "#:10 "
  angle       | "#° "
  area        | "the 50 mm<sup>#</sup> "
}

table Around | before: Str | after: Str {
  bare       | "see "      | " too"
  round      | "("         | ")"
  square     | "["         | "]"
}

test "a link that's a name keeps its words, and one that's a number gets the new one" (
  family: Family,
  target: Target,
  opening: Opening,
  digit: Target?,
  around: Around,
) {
  (id, number) = ("{family.id}{target}", if digit is some(n) { "{n}" } else { "X" })
  name = "{around.before}@{id}:{opening.text.replace("#", number)}beam@{around.after}"
  expect corrected("{name}. So @{id}:{family.caption} {number} left@.")
    == samples.with_links("{name}. So @{id}:{family.caption} 1 left@.")
}

test "an entry with no label keeps an author such as \"X. Li\" or \"3M.\"" {
  texts: List<Text> = [
    "C. Okafor, Struts, 2004.",
    "X. Li, Stirrups, 2019.",
    "P. Novak, Size effect, 2011.",
    "3M. (2019). Epoxy data sheet.",
    "X. Wu, Slabs, 2020.",
  ]

  tests: Text = "<p>Tests [@r1:1@–@r3:3@] used the epoxy of @r4:3M (2019)@.</p>"
  outcome = renumber.correct(samples.article_of([tests] + unlabeled(texts)))
  expect outcome.file.utf8_lossy()
    == samples.article_of([tests.replace("–", ", @r2:2@, ")] + samples.entry_lines(texts))
  expect report.format(outcome.notes) == "Uncited:\n  line 8: reference 5: X. Wu, Slabs, 2020.\n"

  names: Text = "<p>@r2:Li (2019)@ followed @r1:Okafor (2004)@.</p>"
  article = samples.article_of([names] + unlabeled(texts[..2]))
  by_name = renumber.correct(article)
  expect by_name.file.utf8() == article[..]
  expect report.format(by_name.notes)
    == "Left as it was, so check by hand:\n  line 4: the references have no numbers\n"
}

fn unlabeled(texts: [Text]) -> List<Text> {
  var lines = samples.entry_lines(texts)
  for n in 1..=texts.size { lines[n] = lines[n].replace("<label>{n}</label>", "") }
  lines
}
