import ./renumber
import ./report
import ./samples { article_of }

test "a link whose number isn't its target's is listed, unless it's a placeholder" {
  lines: List<Text> = [
    "<p>The beams follow ACI @r2:318@.</p>",
    "<p>Struts came first @r1:[?]@.</p>",
    "<p>Size matters @r2:[1]@.</p>",
  ]

  list = samples.entry_lines([
    "Okafor C. Struts and ties. 2004.",
    "Novak P. Size effect in shear. 2011.",
  ])
  expect report.format(renumber.correct(article_of(lines + list)).notes) == """
    Renumbered:
      line 6: reference 1 is now reference 2
      line 7: reference 2 is now reference 1
    Changed, so check by hand:
      line 2: a link showed 318, but points to reference 2, and now shows 1
      line 4: a link showed 1, but points to reference 2, and now shows 1

    """
}
