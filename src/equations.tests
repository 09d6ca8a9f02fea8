// Displaying an equation mentions it. These tests put displays and links in all sorts of orders.
import ./renumber
import ./report
import ./samples { article_of, display }

// Checks the article that's written, and returns the report.
fn corrects(before: [Text], after: [Text]) -> Text {
  corrected = renumber.correct(article_of(before))
  expect corrected.file.utf8() == article_of(after)[..]
  report.format(corrected.notes)
}

test "twenty equations in order keep their numbers, though only every third is linked" {
  var lines = List<Text>()
  for number in 1..=20 {
    lines.push(display("e{number}", "{number}"))
    if number % 3 == 0 { lines.push("<p>By @e{number}:Eq. ({number})@.</p>") }
  }

  _ = corrects(lines, lines)
}

test "an equation that's only displayed keeps its place, and is listed as uncited" {
  lines = [
    display("e1", "1"),
    display("e2", "2"),
    display("e3", "3"),
    "<p>The capacity follows from @e3:Eq. (3)@.</p>",
  ]

  expect corrects(lines, lines) == "Uncited:\n  line 2: equation 1\n  line 3: equation 2\n"
}

test "displays are numbered down the page, and a later range keeps its equations" {
  before = [
    display("e3", "3"),
    display("e1", "1"),
    display("e2", "2"),
    "<p>Solve Eqs. (@e1:1@)–(@e3:3@) together.</p>",
  ]
  after = [
    display("e3", "1"),
    display("e1", "2"),
    display("e2", "3"),
    "<p>Solve Eqs. (@e1:2@), (@e2:3@), (@e3:1@) together.</p>",
  ]

  expect corrects(before, after) == """
    Renumbered:
      line 2: equation 3 is now equation 1
      line 3: equation 1 is now equation 2
      line 4: equation 2 is now equation 3

    """
  expect corrects(after, after) == ""
}

test "a link that points ahead mentions its equation first" {
  before = [
    display("e1", "1"),
    "<p>The capacity is @e3:Eq. (3)@, with the stress below.</p>",
    display("e2", "2"),
    display("e3", "3"),
  ]
  after = [
    display("e1", "1"),
    "<p>The capacity is @e3:Eq. (2)@, with the stress below.</p>",
    display("e2", "3"),
    display("e3", "2"),
  ]

  expect corrects(before, after) == """
    Renumbered:
      line 4: equation 2 is now equation 3
      line 5: equation 3 is now equation 2
    Uncited:
      line 2: equation 1
      line 4: equation 3

    """
}

test "lettered equations are mentioned together, and a display earns no label" {
  unlabeled: Text = "<disp-formula><tex-math>y</tex-math></disp-formula>"
  before = [
    display("e4a", "4a"),
    display("e4b", "4b"),
    unlabeled,
    display("e1", "1"),
    "<p>Put @e1:Eq. (1)@ into @e4b:Eq. (4b)@, and compare Eq. (1).</p>",
  ]
  after = [
    display("e4a", "1a"),
    display("e4b", "1b"),
    unlabeled,
    display("e1", "2"),
    "<p>Put @e1:Eq. (2)@ into @e4b:Eq. (1b)@, and compare Eq. (1).</p>",
  ]

  expect corrects(before, after) == """
    Renumbered:
      line 2: equation 4a is now equation 1a
      line 3: equation 4b is now equation 1b
      line 5: equation 1 is now equation 2
    Numbers that link to nothing:
      line 6: "Eq. (1)": equation 1 is now equation 2

    """
}

test "showing a figure doesn't mention it" {
  before = [
    `<fig id="f1"><label>Fig. 1</label></fig>`,
    display("e1", "1"),
    `<fig id="f2"><label>Fig. 2</label></fig>`,
    display("e2", "2"),
    "<p>@f2:Fig. 2@ plots @e2:Eq. (2)@.</p>",
  ]
  after = [
    `<fig id="f1"><label>Fig. 2</label></fig>`,
    display("e1", "1"),
    `<fig id="f2"><label>Fig. 1</label></fig>`,
    display("e2", "2"),
    "<p>@f2:Fig. 1@ plots @e2:Eq. (2)@.</p>",
  ]

  expect corrects(before, after) == """
    Renumbered:
      line 2: figure 1 is now figure 2
      line 4: figure 2 is now figure 1
    Uncited:
      line 2: figure 2
      line 3: equation 1

    """
}

type Small = Int where 0 <= it <= 7

// The ways to display the next number.
type Layout = plain | lettered | labeled_group | bare_group | in_footnote

fn Layout.xml(self, number: Int) -> Text {
  (id, label) = ("e{number}", "{number}")
  parts = display("{id}a", "{label}a") + display("{id}b", "{label}b")
  group = "disp-formula-group"
  match self {
    :plain => display(id, label)
    :lettered => display(id, "{label}a") + display("{id}b", "{label}b")
    :labeled_group => "<{group} id=\"{id}\"><label>({label})</label>{parts}</{group}>"
    :bare_group => "<{group} id=\"{id}\">{parts}</{group}>"
    :in_footnote => "<fn><p>Since {display(id, label)}</p></fn>"
  }
}

// A link that comes just before a display. It begins `back` numbers before that one, so it points
// past none, and it's a range if `length` isn't 0.
data Link { back: Small, length: Small }

test "equations in order keep their numbers, if no link points ahead past another" (
  steps: List<(Link?, Layout)>,
) {
  var lines = List<Text>()
  for index, (link, layout) in steps {
    number = index + 1
    if link is some(Link { back, length }) {
      low = max(number - back, 1)
      high = min(low + length, steps.size)
      end = if high > low { "–(@e{high}:{high}@)" } else { "" }
      lines.push("<p>See (@e{low}:{low}@){end}.</p>")
    }

    lines.push(layout.xml(number))
  }

  before = article_of(lines)
  after = renumber.correct(before).file.into_text() else panic("it's UTF-8")
  expect labels_in(after) == labels_in(before)
}

fn labels_in(article: Str) -> List<Text> {
  article.split_text("<label>").list()[1..].map(rest => copy rest.cut('<').0)
}

// A line of an article. Displays that have the same old number are lettered a, b and so on. A
// citation picks its ends from the displays, in the order of their old labels.
type Line = shown(Small) | cited(Small, Small) | unlabeled | other_series
type Lines = List<Line> where it.size <= 26  // There are no more letters.

data Shown { old_number: Int, letter: Text, line: Int }

fn displays_in(lines: [Line]) -> List<Shown> {
  var all = List<Shown>()
  for at, line in lines {
    :shown(number) = line else continue
    earlier = lines[..at].count(each => each == line)
    is_alone = lines.count(each => each == line) == 1
    letter: Text = if is_alone { "" } else { "{Char(u8(97 + earlier))}" }
    all.push(Shown { old_number: number + 1, letter, line: at })
  }

  all.sorted_by(each => each.old_number)
}

// The equations that a line displays or cites.
fn mentioned_by(lines: [Line], at: Int) -> List<Shown> {
  all = displays_in(lines)
  if lines[at] is :cited(start, length) and not all.is_empty() {
    return copy all[start % all.size..].first_items(length + 1)
  }

  all.filter(each => each.line == at)
}

// Writes the lines with their old numbers, or with the new ones and their ranges written out.
fn written(lines: [Line], new_numbers: Map<Int, Int>?) -> List<Text> {
  var output = List<Text>()
  for at, line in lines {
    mentioned = mentioned_by(lines, at)
    labels = mentioned.map(each => {
      number = if new_numbers is some(numbers) { numbers[each.old_number] } else { each.old_number }
      ("e{each.line}", "{number}{each.letter}")
    })

    links = labels.map(((id, label)) => "(@{id}:{label}@)")
    has_one_number = mentioned.all(each => each.old_number == mentioned[0].old_number)
    is_range = links.size > 1 and (new_numbers is none or has_one_number)
    output.push(match line {
      :shown(_) => display(labels[0].0, labels[0].1)
      :cited(_, _) if is_range => "<p>See {links[0]}–{links[links.size - 1]}.</p>"
      :cited(_, _) => "<p>See {links.join(", ")}.</p>"
      :unlabeled => "<disp-formula><tex-math>y</tex-math></disp-formula>"
      :other_series => display("a{at}", "A1")
    })
  }

  output
}

test "equations match a plain model, which reads down the page" (lines: Lines) {
  var numbers = Map<Int, Int>(), linked = Set<Int>()
  for at, line in lines {
    for Shown { old_number, .. } in mentioned_by(lines, at) {
      if not numbers.has(old_number) { numbers[old_number] = numbers.size + 1 }
      if line is :cited(_, _) { linked.add(old_number) }
    }
  }

  corrected = renumber.correct(article_of(written(lines, none)))
  expect corrected.file.utf8() == article_of(written(lines, numbers))[..]

  uncited = numbers.keys().filter(old_number => not linked.has(old_number))
  expect Set.of(corrected.notes.filter(note => note.topic == :uncited).map(note => note.text))
    == Set.of(uncited.map(old_number => "equation {numbers[old_number]}"))
}
