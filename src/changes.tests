import ./renumber
import ./samples { Family, article_of }

test "a link whose number isn't its target's is listed, unless it's a placeholder" {
  lines: List<Text> = [
    "<p>The beams follow ACI @r2:318@.</p>",
    "<p>Struts came first @r1:[?]@.</p>",
    "<p>Size matters @r2:[1]@.</p>",
  ]

  list = samples.paper_lines(2)
  expect report.format(renumber.correct(article_of(lines + list)).notes) == """
    Renumbered:
      line 6: reference 1 is now reference 2
      line 7: reference 2 is now reference 1
    Changed, so check by hand:
      line 2: a link showed 318, but points to reference 2, and now shows 1
      line 4: a link showed 1, but points to reference 2, and now shows 1

    """
}

// The report's lines under a heading, without their line numbers.
fn listed(heading: Str, paragraph: Str, rest: Str) -> List<Text> {
  printed = report.format(renumber.correct(samples.source(paragraph, rest)).notes)
  section = printed.cut_text("{heading}, so check by hand:\n").1 else return []
  lines = section.lines()
  end = lines.find_where(line => not line.starts_with(" ")) else lines.size
  lines[..end].map(line => copy line.trim_prefix("  line 1: "))
}

// `#` is the number that's shown, `%` the target and `&` the caption.
table Dress | text: Str {
  bare      | "ACI @%:#@"
  captioned | "@%:& #@"
  square    | "[@%:#@]"
  round     | "@%:(#)@"
  raised    | "@%:<sup>#</sup>@"
  panel     | "@%:& #b@"
}

type Number = Int where 1 <= it <= 5
data Cite { target: Number, shown: Number?, dress: Dress }

test "just the links whose numbers aren't their targets' are listed, with the new numbers" (
  family: Family,
  cites: List<Cite>,
) {
  var paragraph = "", order = List<Int>(), expected = List<Text>()
  for Cite { target, shown, dress } in cites {
    number = if shown is some(n) { "{n}" } else { "?" }
    link = dress.text.replace("%", "{family.id}{target}").replace("&", family.caption)
    paragraph.add("See {link.replace("#", number)} too. ")
    order.push_unique(target)
    if shown is not none and shown != target {
      now = 1 + (order.find(target) else panic("it was just added"))
      expected.push(
        "a link showed {number}, but points to {family.name} {target}, and now shows {now}"
      )
    }
  }

  expect listed("Changed", paragraph, samples.five_of_each()) == expected
}

// A number may be cut by markup, be of another series, or be hidden in a range.
test "the author is told of a wrong number, even one that can't be read" (family: Family) {
  link: Text = each(
    "@%2:0<!-- -->3@",
    "@%2:[<bold>1</bold>3]@",
    "@%2:& 3.1@",
    "@%2:& S3@",
    "@%2:99999999999999999993@",
    "@%1 %2:1, 3@",
    "@%4 %2 %5:3–5@",
    "@%1 %2 %3 %4:2–5@",
    "@%1 %4 %3:1–3@",
  )

  paragraph = link.replace("%", family.id).replace("&", family.caption)
  told = listed("Changed", paragraph, samples.five_of_each())
    + listed("Left as it was", paragraph, samples.five_of_each())
  expect told.any(line => line.contains("link"))
}

test "a number is right if any copy of its work had it, and a reference's letter is part of it" {
  list =
    samples.references("1 2 2a 3 ?").replace("Work 1", "Lee 2019").replace("Work 4", "Lee 2019")
  expect listed("Changed", "@r1 r4:3@; see @r1:1b@ or @r5:7@ by @r3:2a@", list).is_empty()
  expect listed("Changed", "@r2:2a@ by @r3:2@", list) == [
    "a link showed 2a, but points to reference 2, and now shows 1",
    "a link showed 2, but points to reference 2a, and now shows 2",
  ]
}

test "a link to a range is listed for a target that its numbers don't include" {
  expect listed("Changed", "@r1 r5 r3:[1–3]@", samples.five_of_each())
    == ["a link showed 1–3, but points to reference 5, and now shows 2"]
  expect listed("Changed", "@r3 r1 r2:[1–3]@", samples.five_of_each()).is_empty()
}

test "a subtraction or prose that's written out as a range is listed" {
  var lines = samples.equation_lines(4)
  lines.push("<p>Then @e2:Eq. (2)@ − @e4:Eq. (4)@ gives the shear.</p>")
  lines.push("<p>Solve Eqs. @e1:(1)@−@e3:(3)@ together.</p>")
  lines.push("<p>In @f1:Fig. 1@-3 specimens are shown.</p>")
  corrected = renumber.correct(article_of(lines + [samples.figures("1 2 3")]))
  expect corrected.file.utf8_lossy()
    .contains(samples.with_links("@f1:Fig. 1@, @f2:2@, @f3:3@ specimens"))
  expect report.format(corrected.notes) == """
    Changed, so check by hand:
      line 6: equations 2 to 4 were read as a range
      line 8: figures 1 to 3 were read as a range

    """
}

// What comes before a range. `&` is the caption, and `%` the first item's link.
table Opening    | text: Str       | is_plural: Bool {
  singular       | "&. "           | false
  plural         | "&s. "          | true
  in_list        | "&s. %, "       | true
  after_singular | "&. % and &s. " | true
  after_plural   | "&s. % and &. " | false
  no_caption     | ""              | false
}

table Dash | text: Str  | is_minus: Bool {
  hyphen   | "-"        | false
  en_dash  | "–"        | false
  minus    | "−"        | true
  entity   | "&#x2212;" | true
  doubled  | "-−"       | true
}

type Linked = both | start | end | whole

test "a range is listed just if it has no plural, and has a minus sign or a typed end" (
  family: Family,
  opening: Opening,
  dash: Dash,
  linked: Linked,
  length: Number,
) {
  (id, high) = (family.id, min(2 + length, 5))
  range = match linked {
    :both => "@{id}2:2@{dash.text}@{id}{high}:{high}@"
    :start => "@{id}2:2@{dash.text}{high}"
    :end => "2{dash.text}@{id}{high}:{high}@"
    :whole => "@{id}2:2{dash.text}{high}@"
  }

  lead = opening.text.replace("&", family.caption.trim_suffix(".")).replace("%", "@{id}1:1@")
  is_guess =
    family != :reference and not opening.is_plural and (dash.is_minus or linked is :start | :end)
  expected: List<Text> = if is_guess {
    ["{family.name}s 2 to {high} were read as a range"]
  } else {
    []
  }

  // The first link gives the range's items other numbers than their old ones.
  expect listed("Changed", "@{id}5:5@ first. See {lead}{range} too.", samples.five_of_each())
    == expected
}

test "a link is reported if its number isn't that of a label which is left alone" {
  figure = samples.figures("2*")
  odd: Text = `the label "Figure 2*" isn't a plain figure number`
  expect listed("Left as it was", "@f1:Fig. 2@ or @f1:the rig@", figure) == [odd]
  expect listed("Left as it was", "@f1:Fig. 3@", figure)
    == [odd, `the link "Fig. 3" may hold a number that isn't its target's`]
}
