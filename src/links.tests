import ./outcomes { notes_on }
import ./samples

// Lists the label of the item that each number stands for, and then the notes.
fn meaning(paragraph: Str, labels: Str = "1 2 3 4 5") -> List<Text> {
  article = samples.article(paragraph, samples.references(labels) + `<table-wrap id="t"/>`)
  var notes = List<Note>(), found = List<Text>()
  catalog = items.find(article, edit notes)
  for _, link in read(article, catalog, edit notes).to_items {
    for mention in link.mentions {
      for item in mention.middle else [] { found.push("(r{item + 1})") }
      found.push("r{mention.item + 1}")
    }
  }

  found + notes.map(each => "{each.topic.name}: {each.text}")
}

test "a link's target is believed over its number" {
  expect meaning("@r4:2@ @r1:[?]@") == ["r4", "r1"]
  expect meaning("@r5 r3:1, 2@") == ["r5", "r3"]
  expect meaning("@r1 r5 r3:1–3@") == ["r1", "(r5)", "r3"]
}

test "targets are matched with their numbers, in whatever order they're listed" {
  expect meaning("@r4 r1:1, 4@") == ["r1", "r4"]
  expect meaning("@r3 r1 r2:1–3@") == ["r1", "(r2)", "r3"]
}

test "numbers that have no target go by the labels" {
  expect meaning("@r1:1, 4@") == ["r1", "r4"]
  expect meaning("@r1:1–4@") == ["r1", "r4"]
  expect meaning("@r1 r3:1–2@", "1 2 2") == ["r1", "r3"]
}

test "a link that could mean several things is a problem" {
  expect meaning("@r5:1–3@")
    == [`problem: the link "1–3" points to reference 5, which it doesn't print`]
  expect meaning("@r1:1, 9@") == [`problem: the link "1, 9" needs reference 9, and there's none`]
  expect meaning("@r1:1, 2@", "1 2 2")
    == [`problem: the link "1, 2" needs reference 2, and more than one has that label`]
  expect meaning("@r1 t:1@")
    == [`problem: the link "1" has a target that isn't a numbered reference`]
  expect meaning(`@r1:1@<p id="r1"/>`)
    == [`problem: the link "1" names r1, which is the id of several elements`]
}

test "broken and unreadable links are reported" {
  expect meaning("@r9:9@") == [`unlinked: the link "9" names a missing id: r9`]
  expect meaning(`<xref ref-type="fig">2</xref>`) == [`unlinked: the link "2" has no rid`]
  expect meaning("@r2:Eurocode 2@")
    == [`doubtful: the link "Eurocode 2" may hold its target's old number`]
  expect meaning("@r2:Lee (2019)@ @t:Table 1@").is_empty()
}

test "a link that prints its number in raised characters is reported" {
  list = samples.references("1 2 3")
  expect notes_on("tests@r2:²@, and @r1:Lee³@ on @r1:50 mm² bars@", list) == [
    `the link "²" may hold its target's old number`,
    `the link "Lee³" may hold a number that isn't its target's`,
  ]
}
