import ./samples

// Audits an article that needs nothing but its range expanded, with one mistake made in that.
fn verdict(right: Str, wrong: Str) -> Text {
  rest = samples.references("1 2 3 4")
  var notes = List<Note>()
  article = samples.article("Beams [@r1:1@–@r3:3@] and ties [@r4:4@] [@r1:1@–@r3:3@].", rest)
  original = reading.of(article, items.find(article, edit notes), edit notes)

  paragraph = "Beams [@r1:1@, @r2:2@, @r3:3@] and ties [@r4:4@] [@r1:1@,@r2:2@,@r3:3@]."
  check(
    original,
    samples.source(paragraph.replace(right, wrong), rest.replace(right, wrong)),
  ) catch flaw {
    return flaw.effect
  }

  "passed"
}

test "a right correction passes" { expect verdict("Beams", "Beams") == "passed" }

test "each kind of mistake is caught" {
  expect verdict(",@r2:2@", "") == "change what's cited at line 1"
  expect verdict("@r4:4@", "@r4:3@") == "print a wrong number for reference 4"
  expect verdict("<label>4", "<label>5") == "leave reference 5 out of order"
  expect verdict("ties", "tie") == "change the prose or the entries"
  expect verdict("Work 2", "Work 3") == "change the prose or the entries"
  expect verdict("].", "].@r1:@") == "add a citation"
  expect verdict(",@r2:2@", ",@r2:2–9@").starts_with("leave an article in which")
  expect verdict("ties", "<").starts_with("break the XML")
}

test "a range that's left unread is caught" {
  expect verdict(",@r2:2@,", "---").contains("looks like a range")
}

fn read_unmerged(paragraph: Str, rest: Str) -> Reading {
  var notes = List<Note>()
  article = samples.article(paragraph, rest)
  reading.of(article, items.find(article, edit notes), edit notes)
}

// The new numbers are made to agree with the labels, as if they'd been given out wrongly.
fn order_verdict(paragraph: Str, rest: Str) -> Text {
  var subject = read_unmerged(paragraph, rest)
  subject.numbers = subject.catalog.items.map(item => item.old_number else 0)
  check_order(subject) catch flaw { return flaw.effect }
  "passed"
}

test "a wrong order is caught, whatever the numbering says" {
  three = samples.references("1 2 3")
  expect order_verdict("@r1:1@ and @r2:2@ and @r1:1@", three) == "passed"
  expect order_verdict("@r1:1@ and @r3:3@ and @r2:2@", three) == "put reference 3 before its turn"
  expect order_verdict("@f2:2@", samples.figures("1 2")) == "put figure 2 before its turn"
  expect order_verdict("@f1:1@", samples.figures("1 3")) == "put figure 3 before its turn"
  expect order_verdict("", samples.figures("0 1")) == "put figure 0 before its turn"
  expect order_verdict("", samples.equations("2 1")) == "put equation 2 before its turn"
  expect order_verdict("@e2:(1)@", samples.equations("2 1")) == "passed"
}

// Audits an article in which three entries with these identifiers were merged, rightly or not.
fn merge_verdict(values: [Text], scheme: Str = "doi") -> Text {
  entries = values.map(
    value => "<ref id=\"r\"><label>1</label><pub-id pub-id-type=\"{scheme}\">{value}</pub-id></ref>"
  )
  var original = read_unmerged("", entries.join(""))
  original.catalog.merge_entries([0, 0, 0])
  check(original, samples.source("", entries[0])) catch flaw { return flaw.effect }
  "passed"
}

test "a wrong merge is caught, whatever the merging says" {
  expect merge_verdict(["doi:10.1/A1.", "", "https://doi.org/10.1%2Fa1"]) == "passed"
  expect merge_verdict(["", "10.1/a1", "10.1/a2"]).ends_with("whose identifiers differ")
}

test "a wrong merge is caught, though two works' web addresses end alike" {
  site = "https://pmc.ncbi.nlm.nih.gov/articles"
  expect merge_verdict(["PMC12", "12", "{site}/PMC12/pdf/"], "pmcid") == "passed"
  expect merge_verdict(["", "{site}/PMC12/", "{site}/PMC13/"], "pmcid").ends_with("differ")
  expect merge_verdict(["", "2101.01234v1", "2101.01234v2"], "arxiv").ends_with("differ")
}
