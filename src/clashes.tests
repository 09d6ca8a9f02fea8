import ./renumber
import ./samples { Family, article_of }

test "a figure isn't given the number that a label which isn't plain still shows" {
  lines: List<Text> = [
    "<p>See @f1:Fig. 1@, then @f2:Fig. 2@, then @f3:Fig. 3@.</p>",
    `<fig id="f1"><label>Fig. 1</label></fig>`,
    `<fig id="f2"><label>Fig. 2 Test rig</label></fig>`,
    `<fig id="f3"><label>Fig. 3</label></fig>`,
  ]

  expect renumber.correct(article_of(lines)) fails renumber.Refused {
    problems: [
      report.Note {
        topic: :problem,
        line: 4,
        text: `the label "Fig. 2 Test rig" isn't a plain figure number, and figure 3 would get its 2`,
        ..,
      },
    ],
  }
}

test "a label that isn't plain is reported, and not refused, if its number stays where it was" {
  lines: List<Text> = [
    samples.display("e1", "1"),
    samples.display("e2", "2"),
    samples.display("e9", "2*"),
    samples.display("e4", "4"),
    "<p>Use @e1:Eq. (1)@, then @e2:Eq. (2)@, then @e4:Eq. (4)@.</p>",
  ]

  expect report.format(renumber.correct(article_of(lines)).notes) == """
    Renumbered:
      line 5: equation 4 is now equation 3
    Left as it was, so check by hand:
      line 4: the label "(2*)" isn't a plain equation number

    """
}

// `#` is the number, and `&` the caption.
table Spelling | label: Str          | is_in_series: Bool {
  titled       | "& # Test rig"      | true
  dotted       | "(#.a)"             | true
  starred      | "#*"                | true
  bulleted     | "••#"               | true
  spaced       | "& # (a)"           | true
  hyphened     | "&-#"               | true
  footnoted    | "#<sup>1</sup>"     | true
  cut          | "0<!-- -->#"        | true
  listed       | "(9, #)"            | true
  appendix     | "A#"                | false
  sectioned    | "(#.3)"             | false
  chaptered    | "& #-3"             | false
  scheme       | "Scheme #"          | false
  supplement   | "Supplementary & #" | false
}

type Place = alone | in_group | in_sub_article
type Number = Int where 1 <= it <= 4

// The items are cited in the file's order, so their positions are their new numbers.
test "the run is refused just if an item would newly share a number with a label of its series" (
  family: Family,
  old_numbers: List<Number>,
  spelling: Spelling,
  shown: Number,
  place: Place,
) {
  (element, count) = (family.element, old_numbers.size)
  label = spelling.label.replace("#", "{shown}").replace("&", family.caption)
  odd = "<{element}><label>{label}</label></{element}>"
  var paragraph = "", rest = "", olds = old_numbers.map(number => Int(number))
  for at, number in old_numbers {
    paragraph.add("See @{family.id}{at}:{number}@. ")
    rest.add("<{element} id=\"{family.id}{at}\"><label>{number}</label></{element}>")
  }

  if place == :in_group and family != :reference {
    olds.push(shown % 4 + 1)
    rest.add("<{element}-group><label>{olds[count]}</label>{odd}</{element}-group>")
  } else {
    rest.add(if place == :in_sub_article { "<sub-article>{odd}</sub-article>" } else { odd })
  }

  numbers: List<Int> = if spelling == :listed { [9, shown] } else { [shown] }
  counts = spelling.is_in_series and place != :in_sub_article
  is_taken = counts and numbers.any(number => number <= olds.size and olds[number - 1] != number)
  corrected = renumber.correct(samples.source(paragraph, rest)) catch renumber.Refused(refused) {
    expect is_taken and refused.problems[0].text.starts_with("the label \"")
    return
  }

  expect not is_taken
  expect not counts or corrected.notes.any(note => note.text.contains("isn't a plain"))
}
