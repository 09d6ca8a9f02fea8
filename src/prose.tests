// The audit tells prose from numbers just as the correction does, so it can't see prose that's
// taken for a number. These tests know which is which.
import ./plain
import ./renumber
import ./samples

const five = "1 2 3 4 5"

// Returns the corrected paragraph of an article that has five of everything.
fn corrected(paragraph: Str) -> Text {
  rest = samples.references(five) + samples.figures(five) + samples.equations(five)
  output = renumber.correct(samples.source(paragraph, rest)).file
  plain.inside(output.utf8() else panic("it's UTF-8"), "<p>", "</p>")
}

test "a name in a link isn't its number" {
  link: Text = each(
    "@r3:X. Li et al. (2019)@",
    "@r3:3M Company (2019)@",
    "@f4:4-point bending rig@",
    "@r2:tests on 50 mm<sup>2</sup> bars@",
  )

  expect corrected(link) == samples.with_links(link)
}

test "a list that's cited by name is left alone, though an initial is X" {
  list = `<ref id="r1">Berg 1998</ref><ref id="r2">Li X 2019</ref>`
  article = samples.source("@r2:X. Li (2019)@ and @r1:Berg (1998)@", list)
  expect renumber.correct(article).file.utf8() == article[..]
}

test "a table's number doesn't begin a range of figures" {
  expect corrected("Table 2–@f4:Fig. 4@") fails renumber.Refused { .. }
}

test "a caption that begins by speaking of another figure has no label" {
  opening: Text = each("Figure 1 after the test", "@f1:Figure 2@. After the test")
  caption = "<fig><caption><p>{opening}</p></caption></fig>"
  article = samples.source("@f2:Fig. 1@", samples.figures("2 1") + caption)
  expect renumber.correct(article).file.utf8() == article[..]
}

type Target = Int where 1 <= it <= 5

table Kind  | id: Str | caption: Str {
  reference | "r"     | "Ref."
  figure    | "f"     | "Fig."
  equation  | "e"     | "Eq."
}

// How a name may begin. `#` stands for a digit or an X.
table Opening | text: Str {
  initial     | "#. "
  initials    | "#.-Y. "
  capital     | "#D "
  ordinal     | "#nd-"
  hyphen      | "#-"
  ratio       | "#:10 "
  angle       | "#° "
  area        | "the 50 mm<sup>#</sup> "
}

table Around | before: Str | after: Str {
  bare       | "see "      | " too"
  round      | "("         | ")"
  square     | "["         | "]"
}

test "a link that's a name keeps its words, and one that's a number gets the new one" (
  kind: Kind,
  target: Target,
  opening: Opening,
  digit: Target?,
  around: Around,
) {
  (id, number) = ("{kind.id}{target}", if digit is some(n) { "{n}" } else { "X" })
  name = "{around.before}@{id}:{opening.text.replace("#", number)}beam@{around.after}"
  expect corrected("{name}. So @{id}:{kind.caption} {number} left@.")
    == samples.with_links("{name}. So @{id}:{kind.caption} 1 left@.")
}

table Noun | text: Str {
  table_of | "Table "
  section  | "Section "
  specimen | "specimen B"
  standard | "Eurocode "
}

table Sign | text: Str {
  dash     | "–"
  spaced   | " - "
  to       | " to "
  through  | " through "
  comma    | ", "
}

test "the number of something else stays as it is beside a link, or the run is refused" (
  noun: Noun,
  number: Target,
  sign: Sign,
  kind: Kind,
  target: Target,
) {
  prose = "{noun.text}{number}{sign.text}@{kind.id}{target}:{kind.caption}"
  after = corrected("{prose} {target}@") catch renumber.Refused(_) {
    expect sign == :dash
    return
  }

  expect after == samples.with_links("{prose} 1@")
}
