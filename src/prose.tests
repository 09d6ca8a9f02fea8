// The audit tells prose from numbers just as the correction does, so it can't see prose that's
// taken for a number. These tests know which is which.
import ./plain
import ./renumber
import ./samples

const five = "1 2 3 4 5"

// Returns the corrected paragraph of an article that has five of everything.
fn corrected(paragraph: Str) -> Text {
  rest = samples.references(five) + samples.figures(five) + samples.equations(five)
  output = renumber.correct(samples.source(paragraph, rest)).file
  plain.inside(output.utf8() else panic("it's UTF-8"), "<p>", "</p>")
}

test "a name in a link isn't its number" {
  link: Text = each(
    "@r3:X. Li et al. (2019)@",
    "@r3:3M Company (2019)@",
    "@f4:4-point bending rig@",
    "@r2:tests on 50 mm<sup>2</sup> bars@",
  )

  expect corrected(link) == samples.with_links(link)
}

test "a list that's cited by name is left alone, though an initial is X" {
  list = `<ref id="r1">Berg 1998</ref><ref id="r2">Li X 2019</ref>`
  article = samples.source("@r2:X. Li (2019)@ and @r1:Berg (1998)@", list)
  expect renumber.correct(article).file.utf8() == article[..]
}

test "a table's number doesn't begin a range of figures" {
  expect corrected("Table 2–@f4:Fig. 4@") fails renumber.Refused { .. }
}

test "a caption that begins by speaking of another figure has no label" {
  opening: Text = each("Figure 1 after the test", "@f1:Figure 2@. After the test")
  caption = "<fig><caption><p>{opening}</p></caption></fig>"
  article = samples.source("@f2:Fig. 1@", samples.figures("2 1") + caption)
  expect renumber.correct(article).file.utf8() == article[..]
}
