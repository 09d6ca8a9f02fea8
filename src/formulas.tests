// Mathematics is full of numbers that look like citations.
import ./linking
import ./renumber
import ./report
import ./samples

test "--link leaves formulas and exponents alone" {
  mathematics: List<Text> = [
    "<disp-formula>δ = Pl<sup>3</sup>/48EI</disp-formula>",
    "<p>The stiffness is <inline-formula>K = [2, 1; 1, 2]</inline-formula> here.</p>",
    "<p>It grows with σ<sub>max</sub><sup>2</sup> and with Pl<sup>3</sup>/48EI.</p>",
    "<p>The rigidity is 5 Nmm<sup>2</sup> throughout.</p>",
  ]

  opening: Text = "<p>Tests<sup>@r3:3@</sup> and models<sup>1</sup> agree with the theory<sup>@r2:2@</sup> below.</p>"
  list = samples.entry_lines([
    "Okafor C. Struts and ties. 2004.",
    "Novak P. Size effect in shear. 2011.",
    "Haddad R. Deep beam tests. 2015.",
  ])
  linked = linking.link(samples.article_of([opening] + mathematics + list), [])
  corrected = renumber.correct(linked.file)
  expect corrected.file.utf8_lossy().contains(mathematics.join("\n"))
  expect report.format(corrected.notes + linked.notes) == """
    Renumbered:
      line 8: reference 1 is now reference 2
      line 9: reference 2 is now reference 3
      line 10: reference 3 is now reference 1
    Linked:
      line 2: "1": reference 1 is now reference 2
    Numbers that link to nothing:
      line 4: "[2, 1; 1, 2]": reference 2 is now reference 3; reference 1 is now reference 2; reference 1 is now reference 2; reference 2 is now reference 3
      line 5: "2": reference 2 is now reference 3
      line 5: "3": reference 3 is now reference 1

    """
}
