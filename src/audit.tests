import ./samples

// Audits an article that needs nothing but its range expanded, with one mistake made in that.
fn verdict(right: Str, wrong: Str) -> Text {
  rest = samples.references("1 2 3 4")
  var notes = List<Note>()
  article = samples.article("Beams [@r1:1@–@r3:3@] and ties [@r4:4@] [@r1:1@–@r3:3@].", rest)
  original = reading.of(article, items.find(article, edit notes), edit notes)

  paragraph = "Beams [@r1:1@, @r2:2@, @r3:3@] and ties [@r4:4@] [@r1:1@,@r2:2@,@r3:3@]."
  check(
    original,
    samples.source(paragraph.replace(right, wrong), rest.replace(right, wrong)),
  ) catch flaw {
    return flaw.effect
  }

  "passed"
}

test "a right correction passes" { expect verdict("Beams", "Beams") == "passed" }

test "each kind of mistake is caught" {
  expect verdict(",@r2:2@", "") == "change what's cited at line 1"
  expect verdict("@r4:4@", "@r4:3@") == "print a wrong number for reference 4"
  expect verdict("<label>4", "<label>5") == "leave reference 5 out of order"
  expect verdict("ties", "tie") == "change the prose or the entries"
  expect verdict("Work 2", "Work 3") == "change the prose or the entries"
  expect verdict("].", "].@r1:@") == "add a citation"
  expect verdict(",@r2:2@", ",@r2:2–9@").starts_with("leave an article in which")
  expect verdict("ties", "<").starts_with("break the XML")
}
