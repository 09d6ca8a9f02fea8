import ./outcomes { items_in, unnumbered }
import ./renumber
import ./samples

test "a label may be written in many ways" {
  label: Text = each("4", "Figure 4.", "<bold>FIG.&#160;4</bold> |", "(4)", "Figure 4: Rig 2")
  expect items_in("<fig><label>{label}</label></fig>") == ["figure 4 in 0"]
  expect items_in("<fig><caption><p>Figure 4. Setup</p></caption></fig>") == ["figure 4 in 0"]
  expect items_in("<ref><mixed-citation>[4] Lee</mixed-citation></ref>") == ["reference 4 in 0"]
  expect items_in("<ref><mixed-citation><label>4</label>Lee</mixed-citation></ref>")
    == ["reference 4 in 0"]
  expect items_in("<ref><mixed-citation>3M Company, 2019.</mixed-citation></ref>") == unnumbered
}

test "a caption that begins by speaking of another figure has no label" {
  opening: Text = each("Figure 1 after the test", "@f1:Figure 2@. After the test")
  caption = "<fig><caption><p>{opening}</p></caption></fig>"
  article = samples.source("@f2:Fig. 1@", samples.figures("2 1") + caption)
  expect renumber.correct(article).file.utf8() == article[..]
}
