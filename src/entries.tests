import ./report
import ./items

fn entry(body: Str) -> Entry {
  article = document.read("<article xmlns:xlink=\"x\"><ref><label>1.</label>{body}</ref></article>")
  var notes = List<report.Note>()
  item = items.find(article, edit notes).items[0]
  read(article, item.element, item.label)
}

test "case, punctuation and markup don't matter, but the breaks between numbers do" {
  expect entry("<surname>Lée</surname><year>2019</year>").wording == entry("LÉE (2019).").wording
  expect entry("1(23)").wording != entry("12(3)").wording
}

test "an entry's wording leaves out its label and its identifiers" {
  lee = entry("Lee, 2010. doi:10.1061/A1.")
  expect lee.wording == "lee 2010" and lee.identifiers["doi"] == "10.1061/a1"
}

test "a tagged surname or page is taken as it is, while a likely one may be typed" {
  typed = entry("Lee J. Beams, p. 45.")
  expect typed.tagged_surname == "" and typed.likely_first_author.words == ["lee"]
  expect typed.tagged_first_page == "" and typed.likely_first_pages.keys() == ["45"]

  tagged = entry("Lee J. In <surname>Kim</surname>, Beams, <fpage>xii</fpage>")
  expect tagged.tagged_surname == "kim" and tagged.likely_first_author.words == ["lee"]
  expect tagged.tagged_first_page == "xii" and tagged.likely_first_pages.is_empty()
}

test "works are found at any depth, but only an entry's children count as several citations" {
  (body, count, has_several): (Text, Int, Bool) = each(
    ("<citation/><note/>", 2, true),
    ("<note><citation/><citation/></note>", 2, false),
    ("<citation-alternatives><citation/></citation-alternatives><citation/>", 2, false),
    ("<citation-alternatives><citation/><citation/></citation-alternatives>", 1, false),
  )

  article = document.read("<article><ref>{body}</ref></article>")
  expect works_in(article, 1).size == count
  expect has_several_citations(article, 1) == has_several
}
