import ./items
import ./report { Note }
import ./samples

// Quotes each phrase of an article that has five of everything, after a + if it may be linked, or
// else a -.
fn verdicts(paragraph: Str) -> List<Text> {
  // A bare "(2)" is only a phrase if that equation's number changes.
  rest = samples.five_of_each().replace(samples.equations("1 2"), samples.equations("2 1"))
  article = samples.article(paragraph, rest)
  var notes = List<Note>()
  catalog = items.find(article, edit notes)
  original = reading.of(article, catalog, edit notes)
  phrases = typed.phrases(article, catalog, original.citations, original.numbers)
  chosen = among(original, phrases)
  phrases.map(phrase => "{if chosen.has(phrase) { "+" } else { "-" }}{phrase.quotation}")
}

fn signs(paragraph: Str) -> Text {
  verdicts(paragraph).map(verdict => copy verdict[..1]).join("")
}

test "a plain phrase may be linked" {
  text: Text = each(
    "Lee [4]",
    "[see 1, 3–5]",
    "[@r3:3@, 5]",
    "Ref. 2 of Lee",
    "Ref. 2 and 3",
    "FIGURE 2b",
    "@f1:Figs. 1@, 2 and 4",
    "Eq. (1) and Eq. (3)",
    "Fig. 1 and Figs. 2 and 3",
    "(@e2:1@) and (3)",
  )

  expect signs(text) == "+"
}

test "a figure or an equation stays if the next word may bring in another work" {
  phrase: Text = each("Fig. 2", "Fig. 2(a)", "Fig. 2 (a)", "Eqs. (1) and (3)", "Eq. ( 3 )")
  expect signs(phrase + each(" of Lee", " in Lee", "\n<italic>from</italic> Lee", " OF LEE")) == "-"
  expect signs(phrase + each(". In all", ", in all", ") in all", " informs", "</p><p>In all"))
    == "+"
}

test "a figure or an equation in a citation's brackets stays typed" {
  expect verdicts("[5, Fig. 3]") == ["+[5", "-Fig. 3"]
  expect signs(each("[see 5, p. 9, Eq. (3)]", "(Ref. 5, Fig. 3)", "[1], [5, Fig. 3]")) == "+-"
  expect signs("[5, Eq. (3) and Fig. 2(a)] and Fig. 3") == "+--+"
  expect signs("[5, Fig. 3</p><p>Fig. 3]") == "+-+"
  text: Text = each(
    "[@r5:5@, Fig. 3]",
    "[@r9:9@, Fig. 3]",
    "[Fig. 3; @r5:5@]",
    "[@r5:5@ (see Fig. 3)]",
    "[@r5:5@, <inline-formula>f(x</inline-formula>, Fig. 3]",
    "(@r5:Lee 2019@, Fig. 3)",
  )

  expect signs(text) == "-"
}

test "a figure or an equation may be linked in brackets that are no citation's" {
  text: Text = each(
    "[Fig. 3]",
    "[see Eq. (3)]",
    "[@r5:5@], Fig. 3",
    "(@r5:[5]@ and Fig. 3)",
    "(Fig. 3; @r5:Lee 2019@)",
    "(tests<sup>@r5:5@</sup> and Fig. 3)",
    "[0, 1) by @r5:Lee@ and Fig. 3 on (0, 1]",
  )

  expect signs(text) == "+"
}

test "a singular with a second number stays" {
  text: Text = each(
    "Fig. 3 and 4 beams",
    "Fig. 2-3",
    "figure 2 to 4",
    "Abb. 1 or 2",
    "Equation (4), (2) models",
    "@f3:Fig. 3@ and 4 beams",
    "Figs. 1, 2 and Fig. 3 and 4 beams",
  )

  expect signs(text) == "-"
  expect verdicts("Fig. 3, 4 beams") == ["+Fig. 3"]
}

test "square brackets straight after a letter or a digit stay, unless they're raised" {
  base: Text = each("x", "3", "σ", "<italic>x</italic>", "<inline-formula>x</inline-formula>")
  expect signs(base + each("[2]", "[@r1:1@, 2]", "[1], [2]")) == "-"
  expect signs("<sup>@r1:1@</sup> so {base}" + each(" [2]", ".[2]", "<sup>[2]</sup>")) == "+"
}

test "a bare number, raised characters and a figure's or an equation's square brackets stay" {
  text: Text =
    each("by (2)", "tests²", "tests<sup>1,</sup>²", "the design equation [2]", "Figs. [1, 2]")
  expect signs("<sup>@r1:1@</sup> so {text}") == "-"
}

test "a superscript may be linked only if a link to a reference is one" {
  text: Text = each("tests<sup>2</sup>", "tests<sup>[2]</sup>", "tests<sup>(2)</sup>")
  raised: Text = each("<sup>@r1:1@</sup>", "@r1:<sup>1</sup>@", "@r1:Lee<sup>1</sup>@")
  other: Text = each("", "@r1:[1]@", "<sup>@f1:1@</sup>", "@r1:50 mm<sup>2</sup> bars@")
  expect signs("{text} agree with {raised}") == "+"
  expect signs("{text} agree with {other}") == "-"
}

test "a phrase stays in another work, in a link, and where there can be no markup" {
  name: Text = each("ref-list", "ref", "sub-article", "response", "alt-text", "ext-link", "uri")
  expect signs("<{name}>As in [2].</{name}>") == "-"
  expect signs(each("@f1:Fig. 1 vs. Fig. 2@", "<![CDATA[see [2] ]]>", "[1<![CDATA[–]]>3]")) == "-"
  expect signs("<![CDATA[a < b]]> [2]") == "+"
}
