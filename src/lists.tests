// A list's typed numbers are all linked, or all reported.
import ./linking
import ./plain
import ./renumber
import ./report
import ./samples

// What a run with --link gives.
fn with_linking(article: Str) -> renumber.Corrected {
  linked = linking.link(article, [])
  corrected = renumber.correct(linked.file)
  renumber.Corrected { ..corrected, notes: corrected.notes + linked.notes }
}

fn cracks_article(cracks: Str) -> Text {
  lines: List<Text> = [
    "<p>Haddad [@r3:3@] built the rig in Fig. @f3:3@.</p>",
    "<p>See {cracks} for the cracks.</p>",
    "<p>See Figs. 1(a), (b) and 2 for the loads.</p>",
    "<p>See Figs. 1 (left) and 2 (right) for the bars.</p>",
    "<p>Two books agree [1, p. 14; 2, p. 3].</p>",
    "<p>The beams are in Fig. 1, 2 and 3.</p>",
    "<p>In Fig. 1, 2 beams failed.</p>",
  ]

  figures = List.filled_by(3, at => "<fig id=\"f{at + 1}\"><label>Fig. {at + 1}</label></fig>")
  list = samples.entry_lines([
    "Okafor C. Struts and ties. 2004.",
    "Novak P. Size effect in shear. 2011.",
    "Haddad R. Deep beam tests. 2015.",
  ])
  samples.article_of(lines + figures + list)
}

const renumbered: Text = """
  Renumbered:
    line 9: figure 1 is now figure 2
    line 10: figure 2 is now figure 3
    line 11: figure 3 is now figure 1
    line 13: reference 1 is now reference 2
    line 14: reference 2 is now reference 3
    line 15: reference 3 is now reference 1

  """

test "a list is linked past its panels, a word in parentheses and a page" {
  corrected = with_linking(cracks_article("Figs. 1a, b and 2c"))
  written = plain.without_links(corrected.file.utf8_lossy())
  expect written.contains("Figs. 2a, b and 3c") and written.contains("[2, p. 14; 3, p. 3]")
  expect report.format(corrected.notes) == renumbered + """
    Linked:
      line 3: "Figs. 1a, b and 2c": figure 1 is now figure 2; figure 2 is now figure 3
      line 4: "Figs. 1(a), (b) and 2": figure 1 is now figure 2; figure 2 is now figure 3
      line 5: "Figs. 1 (left) and 2": figure 1 is now figure 2; figure 2 is now figure 3
      line 6: "[1, p. 14; 2": reference 1 is now reference 2; reference 2 is now reference 3
      line 8: "Fig. 1": figure 1 is now figure 2
    Numbers that link to nothing:
      line 7: "Fig. 1, 2 and 3": figure 1 is now figure 2; figure 2 is now figure 3; figure 3 is now figure 1

    """
}

test "it's reported past them too, even if it begins with a link" {
  corrected = renumber.correct(cracks_article("Figs. @f1:1a@, b and 2c"))
  expect report.format(corrected.notes) == renumbered + """
    Uncited:
      line 10: figure 3
      line 13: reference 2: Okafor C. Struts and ties. 2004.
      line 14: reference 3: Novak P. Size effect in shear. 2011.
    Numbers that link to nothing:
      line 3: "Figs. 1a, b and 2c": figure 2 is now figure 3
      line 4: "Figs. 1(a), (b) and 2": figure 1 is now figure 2; figure 2 is now figure 3
      line 5: "Figs. 1 (left) and 2": figure 1 is now figure 2; figure 2 is now figure 3
      line 6: "[1, p. 14; 2": reference 1 is now reference 2; reference 2 is now reference 3
      line 7: "Fig. 1, 2 and 3": figure 1 is now figure 2; figure 2 is now figure 3; figure 3 is now figure 1
      line 8: "Fig. 1": figure 1 is now figure 2

    """
}
