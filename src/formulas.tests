// Mathematics is full of numbers that look like citations.
import ./linking
import ./renumber
import ./report
import ./samples

test "--link leaves formulas and exponents alone" {
  mathematics: List<Text> = [
    "<disp-formula>δ = Pl<sup>3</sup>/48EI</disp-formula>",
    "<p>The stiffness is <inline-formula>K = [2, 1; 1, 2]</inline-formula> here.</p>",
    "<p>It grows with σ<sub>max</sub><sup>2</sup> and with Pl<sup>3</sup>/48EI.</p>",
    "<p>The rigidity is 5 Nmm<sup>2</sup> throughout.</p>",
  ]

  opening: Text = "<p>Tests<sup>@r3:3@</sup> and models<sup>1</sup> agree with the theory<sup>@r2:2@</sup> below.</p>"
  list = samples.paper_lines(3)
  linked = linking.link(samples.article_of([opening] + mathematics + list), [])
  corrected = renumber.correct(linked.file)
  expect corrected.file.utf8_lossy().contains(mathematics.join("\n"))
  expect report.format(corrected.notes + linked.notes) == """
    Renumbered:
      line 8: reference 1 is now reference 2
      line 9: reference 2 is now reference 3
      line 10: reference 3 is now reference 1
    Linked:
      line 2: "1": reference 1 is now reference 2
    Numbers that link to nothing:
      line 4: "[2, 1; 1, 2]": reference 2 is now reference 3; reference 1 is now reference 2; reference 1 is now reference 2; reference 2 is now reference 3
      line 5: "2": reference 2 is now reference 3
      line 5: "3": reference 3 is now reference 1

    """
}

// Each has one phrase, and the 1 in it would become a 2.
table Snippet | text: Str                              | is_raised: Bool             | is_linkable: Bool {
  square      | "K = [1]"                              | false                       | true
  matrix      | "K = [1; 1]"                           | false                       | true
  worded      | "by Ref. 1"                            | false                       | true
  figure      | "see Fig. 1"                           | false                       | true
  equation    | "from Eq. (1)"                         | false                       | true
  raised      | "tests<sup>1</sup>"                    | true                        | true
  bracketed   | "tests<sup>[1]</sup>"                  | true                        | true
  apart       | "CO<sub>2</sub> tests<sup>1</sup> a/b" | true                        | true
  characters  | "tests¹"                               | true                        | false
  stacked     | "σ<sub>max</sub><sup>1</sup>"          | true                        | false
  styled      | "σ<sub><italic>max</italic></sub><sup><bold>(1)</bold></sup>" | true | false
  divided     | "Pl<sup>1</sup>/48EI"                  | true                        | false
  spaced      | "Pl<sup>(1)</sup> \u{2215} 48EI"       | true                        | false
  fraction    | "Pl<sup>1/2</sup>"                     | true                        | false
}

table Place | text: Str {
  prose     | "#"
  beside    | "<inline-formula>x</inline-formula> so # so <disp-formula>y</disp-formula>"
  inline    | "<inline-formula>#</inline-formula>"
  displayed | "<disp-formula>#</disp-formula>"
  nested    | "<disp-formula><alternatives><textual-form><bold>#</bold></textual-form></alternatives></disp-formula>"
}

test "nothing in a formula is linked, nor is an exponent, and just a formula's superscripts go unreported" (
  snippet: Snippet,
  place: Place,
) {
  rest = samples.all_kinds("1 2")
  text = place.text.replace("#", snippet.text)
  article = samples.source("Tests<sup>@r2:2@</sup> on @f2:Fig. 2@ by @e2:(2)@ give {text}", rest)
  linked = linking.link(article, [])
  corrected = renumber.correct(linked.file)

  is_in_formula = place is not :prose | :beside
  is_linked = snippet.is_linkable and not is_in_formula
  is_reported = not is_linked and not (is_in_formula and snippet.is_raised)
  expect corrected.file.utf8_lossy().contains(text) != is_linked
  expect linked.notes.size == if is_linked { 1 } else { 0 }
  expect corrected.notes.count(note => note.topic == :unlinked) == if is_reported { 1 } else { 0 }
}

test "a typed number beside a link in a formula's superscript is still reported" {
  formula = "<disp-formula>a = b<sup>@r2:2@,1</sup></disp-formula>"
  article = samples.source(formula, samples.references("1 2"))
  expect linking.link(article, []).notes.is_empty()
  expect renumber.correct(article).notes.count(note => note.topic == :unlinked) == 1
}
