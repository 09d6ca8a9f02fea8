import ./report

fn entry(body: Str) -> Entry {
  article = document.read("<article xmlns:xlink=\"x\"><ref><label>1.</label>{body}</ref></article>")
  var notes = List<report.Note>()
  item = items.find(article, edit notes).items[0]
  read(article, item.element, item.label)
}

test "case, punctuation and markup don't matter, but the breaks between numbers do" {
  expect entry("<surname>Lée</surname><year>2019</year>").wording == entry("LÉE (2019).").wording
  expect entry("1(23)").wording != entry("12(3)").wording
}

test "an entry's wording leaves out its label and its identifiers" {
  lee = entry("Lee, 2010. doi:10.1061/A1.")
  expect lee.wording == "lee 2010" and lee.identifiers["doi"] == "10.1061/a1"
}
