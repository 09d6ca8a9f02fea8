// Whether "to" or a long dash makes a range depends on the words of its list. These tests know what
// a reader would make of each list, which the audit doesn't.
import ./plain
import ./renumber
import ./report
import ./samples { Family }

table Sign  | text: Str | may_span: Bool {
  comma     | ", "      | false
  both      | " and "   | false
  to        | " to "    | true
  long_dash | "—"       | true
}

type Wording = bare | singular | plural
data Step { sign: Sign, wording: Wording }

fn Family.mention(self, wording: Wording, number: Int, is_typed: Bool = false) -> Text {
  word: Text = match wording {
    :bare => ""
    :singular => "{@caption} "
    :plural => "{@plural} "
  }

  printed = if is_typed { "{number}" } else { "@{@id}{number}:{number}@" }
  if self == :equation { "{word}({printed})" } else { "{word}{printed}" }
}

// Its title cites every item in order, so that none changes its number.
fn Family.article(self, paragraph: Str) -> Text {
  seven = "1 2 3 4 5 6 7"
  title = "<title>@{@id}{seven.replace(" ", " {@id}")}:All@</title>"
  rest = samples.all_kinds(seven)
  samples.with_links("<article>{title}<p>{paragraph}</p>{rest}</article>")
}

test "just what a reader takes for a range is written out, and each doubt is reported" (
  family: Family,
  is_first_plural: Bool,
  steps: [Step; 3],
  ends_typed: Bool,
) {
  var before = family.mention(if is_first_plural { :plural } else { :singular }, 1)
  var after = copy before, doubts = 0, guesses = 0

  // How many numbers the latest plural has so far.
  var count = if is_first_plural { 1 } else { 0 }
  for at, Step { sign, wording } in steps {
    (number, is_typed) = (2 * at + 3, ends_typed and at == 2)
    written = sign.text + family.mention(wording, number, is_typed)
    before.add(written)

    is_prose = count >= 2 and wording != :bare
    is_guess = count >= 2 and is_typed
    is_range = sign.may_span
      and count > 0
      and not is_prose
      and not (is_guess and family == :reference and sign == :long_dash)
    if is_range {
      after.add(", {family.mention(wording, number - 1)}, {family.mention(wording, number)}")
      if is_guess and family != :reference { guesses += 1 }
    } else {
      after.add(written)

      // A typed number that may be prose is reported as typed.
      is_two_items = not is_typed or is_prose or (wording == :bare and family != :equation)
      if sign.may_span and is_two_items { doubts += 1 }
    }

    if wording == :plural { count = 1 } else if count > 0 { count += 1 }
  }

  corrected = renumber.correct(family.article("{before} agree"))
  expect plain.inside(corrected.file.utf8_lossy(), "<p>", "</p>")
    == samples.with_links("{after} agree")
  expect corrected.notes.count(note => note.topic == :doubtful) == doubts
  expect corrected.notes.count(note => note.topic == :changed) == guesses
}

test "a \"to\" after a plural's two numbers is prose, and one after a later plural is a range" {
  var lines = samples.equation_lines(5)
  applying = "<p>Applying Eqs. (@e1:1@) and (@e2:2@) to Eq. (@e5:5@) gives the shear.</p>"
  lines.push(applying)
  lines.push("<p>The rig is in Fig. @f5:5@ and Figs. @f1:1@ to @f3:3@.</p>")
  lines.push("<p>The cracks are in Figs. @f1:1@ and @f2:2@ to 4.</p>")
  lines.append(samples.figure_lines(5))
  outcome = renumber.correct(samples.article_of(lines))
  expect outcome.file.utf8_lossy().contains(samples.with_links(applying))
  expect report.format(outcome.notes) == """
    Renumbered:
      line 10: figure 1 is now figure 2
      line 11: figure 2 is now figure 3
      line 12: figure 3 is now figure 4
      line 13: figure 4 is now figure 5
      line 14: figure 5 is now figure 1
    Uncited:
      line 4: equation 3
      line 5: equation 4
    Left as it was, so check by hand:
      line 7: "2) to Eq. (5" was read as two items, and not as a range
    Changed, so check by hand:
      line 9: figures 2 to 4 were read as a range

    """
}
