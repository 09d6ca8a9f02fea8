import ./renumber
import ./report
import ./samples { article_of }

test "a figure isn't given the number that a label which isn't plain still shows" {
  lines: List<Text> = [
    "<p>See @f1:Fig. 1@, then @f2:Fig. 2@, then @f3:Fig. 3@.</p>",
    `<fig id="f1"><label>Fig. 1</label></fig>`,
    `<fig id="f2"><label>Fig. 2 Test rig</label></fig>`,
    `<fig id="f3"><label>Fig. 3</label></fig>`,
  ]

  expect renumber.correct(article_of(lines)) fails renumber.Refused {
    problems: [
      report.Note {
        topic: :problem,
        line: 4,
        text: `the label "Fig. 2 Test rig" isn't a plain figure number, and figure 3 would get its 2`,
      },
    ],
  }
}

test "such a label is only reported if its number stays where it was" {
  lines: List<Text> = [
    samples.equations("1"),
    samples.equations("2").replace("e1", "e2"),
    samples.equations("2*").replace("e1", "e9"),
    samples.equations("4").replace("e1", "e4"),
    "<p>Use @e1:Eq. (1)@, then @e2:Eq. (2)@, then @e4:Eq. (4)@.</p>",
  ]

  expect report.format(renumber.correct(article_of(lines)).notes) == """
    Renumbered:
      line 5: equation 4 is now equation 3
    Left as it was, so check by hand:
      line 4: the label "(2*)" isn't a plain equation number

    """
}
