import ./renumber
import ./samples

// Returns the position of the entry that's kept for each, and then the notes.
fn merged(bodies: [Text]) -> Text {
  var list = ""
  for at, body in bodies { list.add("<ref><label>{at + 1}</label>{body}</ref>") }
  article = document.read("<article>{list}</article>")
  var notes = List<Note>()
  var catalog = items.find(article, edit notes)
  merge(article, edit catalog, edit notes)
  (catalog.items.map(item => "{item.unit + 1}") + notes.map(note => note.text)).join(" ")
}

const lee = "Lee, J. Shear in deep beams. 2019. "

fn tagged(source: Str, page: Int) -> Text {
  "<surname>Lee</surname><article-title>Shear</article-title><source>{source}</source>"
    + "<year>2019</year><volume>4</volume><fpage>{page}</fpage>"
}

test "entries are merged by identifier, by wording or by their tagged details" {
  expect merged(["{lee}10.1/a1", "J. Lee (2019) Shear in beams, doi:10.1/A1", "10.1/a1"]) == "1 1 1"
  expect merged([lee, "Kim 2019", "LEE J: Shear in deep beams (2019)"]) == "1 2 1"
  expect merged([tagged("Eng. Struct.", 7), tagged("Engineering Structures", 7)]) == "1 1"
}

test "the entry with the most identifiers is kept" {
  expect merged([lee, "{lee}10.1/a1", "{lee}10.1/a1 PMID: 5"]) == "3 3 3"
}

test "different identifiers keep entries apart, even if a third matches both" {
  apart = "reference 2 looks like reference 1, but their identifiers differ"
  expect merged(["{lee}10.1/a1", "{lee}10.1/a2"]) == "1 2 {apart}"
  expect merged(["{lee}10.1/a1 PMID: 5", "{lee}10.1/a1 PMID: 6"]) == "1 2 {apart}"
  expect merged(["{lee}10.1/a1", "{lee}PMID: 5"]) == "1 2 {apart}"
  expect merged(["{lee}10.1/a1", "{lee}10.1/a2", lee, "{lee}10.1/a1"])
    .starts_with("1 2 3 1 {apart}")
}

test "works that only seem alike stay apart" {
  differing = "1 2 reference 2 looks like reference 1, but their details differ"
  expect merged([tagged("A", 7), tagged("A", 8)]) == differing
  expect merged(["{lee}10.1/a1", "Kim, Timber joints, 1998. 10.1/a1"]) == differing
  expect merged(["{lee}<isbn>1</isbn> p. 5", "{lee}<isbn>1</isbn> p. 9"]) == "1 2"
  expect merged([
    "<chapter-title>Steel beams</chapter-title>10.1/a1",
    "<chapter-title>Steel ties</chapter-title>10.1/a1",
  ]) == "1 2"
  expect merged(["{lee}10.1/a1", "<citation>{lee}10.1/a1</citation><citation>Kim</citation>"])
    == "1 2"
  same: Text = each("Ibid., 2019.", "Personal communication.", "")
  expect merged([same, same]) == "1 2"
}

// Two papers of a series share most of their words, so only their identifiers tell them apart.
test "what only looks like an identifier doesn't merge two papers" {
  same: Text = each(
    "arXiv preprint, 2019.",
    "<source>arXiv</source><year>2019</year>",
    "PMID: pending",
    "Structures 10.5/6 (2019)",
    `<pub-id pub-id-type="doi">N/A</pub-id>`,
    `<pub-id pub-id-type="doi">10.xxxx/xxxxx</pub-id>`,
    `<pub-id pub-id-type="pmid">none</pub-id>`,
  )

  expect merged(["Lee J. Deep beams I. {same}", "Lee J. Deep beams II. {same}"]) == "1 2"
}

test "an identifier is read to its end, though a space has got into it" {
  start: Text = each(
    "arXiv preprint 2101.0",
    "arXiv preprint arXiv:2101.0",
    "PMID : 12",
    "PMCID: PMC 12",
    "10.1061/(ASCE)ST.1943-541X. 000123",
    "10.1061/(ASCE)ST.1943-541X .000123",
    "10.1061/(ASCE)0733-9445 (2004)130:11(169",
    "https://doi.org/10.1016/j.engstruct.2019.<break/>10",
  )

  expect merged(["{lee}{start}1", "{lee}{start}2"])
    == "1 2 reference 2 looks like reference 1, but their identifiers differ"
  expect merged(["{lee}{start}1", "J. Lee, Shear in beams, {start}1"]) == "1 1"
}

test "a link that was copied from another entry doesn't hide the DOI that it shows" {
  link = `<ext-link href="https://doi.org/10.1/a1">`
  right = "{lee}{link}10.1/a1</ext-link>"
  expect merged([right, "{lee}{link}10.1/a2</ext-link>"]).ends_with("their identifiers differ")
  expect merged([right, "{lee}{link}CrossRef</ext-link>"]) == "1 1"
}

test "two papers that give the DOI of their proceedings stay apart" {
  book = "In: Proceedings of the Ninth Conference on Bridges. CRC Press; 2018. doi:10.1201/978131"
  expect merged(["Lee J. Deep beams. {book}", "Kim S. Timber joints. {book}"])
    == "1 2 reference 2 looks like reference 1, but their details differ"
}

test "a column that's on the same page of two issues is two works" {
  expect merged(["{tagged("A", 64)}<issue>1</issue>", "{tagged("A", 64)}<issue>7</issue>"])
    == "1 2 reference 2 looks like reference 1, but their details differ"
}

test "a DOI is read past the end of its link, up to a page like a year, and from a tag's address" {
  doi: Text = each(
    "<ext-link>https://doi.org/10.1061/(ASCE)0733-9445</ext-link>(2004)130:11(169#)",
    "10.1061/(ASCE)0733-9445(2004)130:11 (169#)",
    `<pub-id pub-id-type="doi" href="https://doi.org/10.5281/zenodo.#">CrossRef</pub-id>`,
  )

  expect merged([lee + doi.replace("#", "1"), lee + doi.replace("#", "2")])
    == "1 2 reference 2 looks like reference 1, but their identifiers differ"
}

// Real shapes of DOI. Two papers differ at the `#`.
table Publisher | doi: Str {
  old_asce      | "10.1061/(ASCE)0733-9445(2004)130:11(169#)"
  new_asce      | "10.1061/(ASCE)ST.1943-541X.000169#"
  asce_book     | "10.1061/9780784413357.ch1#"
  elsevier      | "10.1016/j.engstruct.2019.10187#"
  old_elsevier  | "10.1016/S0141-0296(01)00012-#"
  springer      | "10.1007/s10518-019-0012#-w"
}

// How a DOI comes to be in two pieces.
table Cut     | before: Str                  | between: Str {
  space       | "doi:"                       | " "
  line_break  | "https://doi.org/"           | "<break/>"
  link        | "<ext-link>https://doi.org/" | "</ext-link>"
  spaced_link | "<ext-link>https://doi.org/" | "</ext-link> "
  tag         | `<pub-id pub-id-type="doi">` | "</pub-id>"
}

test "wherever two DOIs are cut, their entries are merged just if the whole DOIs agree" (
  publisher: Publisher,
  cut: Cut,
) {
  for at in 1..publisher.doi.size {
    entry = "{lee}{cut.before}{publisher.doi[..at]}{cut.between}{publisher.doi[at..]}"
    (first, second) = (entry.replace("#", "1"), entry.replace("#", "2"))
    expect merged([first, second]).starts_with("1 2")
    expect merged([first, first]) == "1 1"
  }
}

type Few = Int where 0 <= it <= 1
data Paper { author: Few, title: Few, page: Few }
type Style = vancouver | ieee | tagged

// Every paper gives the DOI of the whole volume.
fn Paper.entry(self, style: Style) -> Text {
  author = ["Lee", "Kim"][@author]
  title = ["Shear in deep beams", "Creep in deep beams"][@title]
  (first, last) = [(10, 17), (301, 308)][@page]
  book = "Proceedings of the Ninth Conference on Bridges, July 9–13, 2018"
  details = match style {
    :vancouver => "{author} J. {title}. In: {book}. p. {first}-{last}."
    :ieee => "J. {author}, “{title},” in {book}, pp. {first}–{last},"
    :tagged => "<surname>{author}</surname><article-title>{title}</article-title>"
      + "<source>{book}</source><fpage>{first}</fpage>"
  }

  "{details} doi:10.1201/9781315189390"
}

test "papers of one volume are told apart by author or by page, and one paper is merged" (
  one: Paper,
  other: Paper,
  styles: (Style, Style),
) {
  outcome = merged([one.entry(styles.0), other.entry(styles.1)])
  if one == other {
    expect outcome == "1 1"
  } else if one.title != other.title and (one.author, one.page) != (other.author, other.page) {
    expect outcome == "1 2 reference 2 looks like reference 1, but their details differ"
  }
}

test "a paper with one DOI and one title is merged, though its pages changed in print" {
  doi = `<pub-id pub-id-type="doi">10.1/a1</pub-id>`
  expect merged([tagged("A", 1) + doi, tagged("A", 345) + doi]) == "1 1"
}

test "Part I and Part II stay apart, though one DOI was pasted into both" {
  rest = "Eng Struct 2019. doi:10.1016/j.es.2019.01.002"
  first = "Lee J. Shear of deep beams. Part I: tests. {rest}"
  second = "Lee J. Shear of deep beams. Part II: model. {rest}"
  expect merged([first, second])
    == "1 2 reference 2 looks like reference 1, but their details differ"
  expect merged([second, second.replace("II", "2")]) == "1 1"
}

test "only \"Part\" with a number keeps entries apart" {
  (one, other): (Text, Text) = each(("Part A", "Part B"), ("Pt. 1", "Pt. 2"), ("I", "II"))
  entry = "Lee J. Shear of deep beams. #. Eng Struct 2019. doi:10.1016/j.es.2019.01.002"
  expect merged([entry.replace("#", one), entry.replace("#", other)]) == "1 1"
}

table Part | arabic: Str | roman: Str {
  first    | "1"         | "I"
  second   | "2"         | "II"
  fourth   | "4"         | "IV"
  sixth    | "6"         | "VI"
  eleventh | "11"        | "XI"
  fortieth | "40"        | "XL"
}

table Naming | text: Str {
  sentence   | ". Part #: tests"
  aside      | " (part #)"
  shouted    | ", PART\u{a0}#"
  dashed     | "—Part-#—tests"
  styled     | ": P<sc>art</sc> <italic>#</italic>"
}

type Markup = typed | tagged | linked
data Installment { part: Part?, is_roman: Bool, naming: Naming }

fn Installment.entry(self, markup: Markup) -> Text {
  var title = "Shear of deep concrete beams"
  if @part is some(part) {
    title.add(@naming.text.replace("#", if @is_roman { part.roman } else { part.arabic }))
  }

  match markup {
    :typed => "Lee J. {title}. 2019. doi:10.1016/es19"
    :tagged => "Lee J. <article-title>{title}</article-title> 2019. doi:10.1016/es19"
    :linked => "Lee J. <ext-link href=\"https://doi.org/10.1016/es19\">{title}</ext-link>. 2019."
  }
}

// An entry that names no part joins the others only if they all name the same one.
test "entries with one DOI are merged just if they name no different parts" (
  all: List<Installment>,
  markup: Markup,
) {
  is_one_work = Set.of(all.filter_map(each => each.part)).size <= 1
  var expected = List<Text>(), notes = List<Text>()
  for at, one in all {
    kept = all.find_where(each => is_one_work or each.part == one.part) else panic("it's there")
    expected.push("{kept + 1}")
    if kept > 0 {
      notes.push("reference {at + 1} looks like reference 1, but their details differ")
    }
  }

  outcome = merged(all.map(each => each.entry(markup)))
  expect outcome.starts_with(expected.join(" ")) and notes.all(note => outcome.contains(note))
}

// Returns the report on an article that has to be written as it is.
fn report_on_unchanged(paragraph: Str, texts: [Text]) -> Text {
  article = samples.article_of(["<p>{paragraph}</p>"] + samples.entry_lines(texts))
  corrected = renumber.correct(article)
  expect corrected.file.utf8() == article[..]
  report.format(corrected.notes)
}

test "two PubMed addresses keep their entries apart, as two parts do" {
  beams = "Eng Struct 2019. doi:10.1016/j.es.2019.01.002"
  screws = "Kim S. Fatigue of bone screws. J Biomech 2015. doi:10.1016/j.jb.2015.03.004"
  texts: List<Text> = [
    "Lee J. Shear of deep beams. Part I: tests. {beams}",
    "Lee J. Shear of deep beams. Part II: model. {beams}",
    "{screws} https://pubmed.ncbi.nlm.nih.gov/1234567/",
    "{screws} https://pubmed.ncbi.nlm.nih.gov/7654321/",
  ]

  paragraph = "See @r1:[1]@, then @r2:[2]@, then @r3:[3]@, then @r4:[4]@."
  expect report_on_unchanged(paragraph, texts) == """
    Left as it was, so check by hand:
      line 5: reference 2 looks like reference 1, but their details differ
      line 7: reference 4 looks like reference 3, but their identifiers differ

    """
}

// Two works differ at the `#`.
table Site   | scheme: Str | id: Str            | address: Str {
  pubmed     | "pmid"      | "123456#"          | "pubmed.ncbi.nlm.nih.gov/123456#/"
  old_pubmed | "pmid"      | "123456#"          | "www.ncbi.nlm.nih.gov/pubmed/123456#?dopt=A"
  pmc        | "pmcid"     | "PMC345#"          | "pmc.ncbi.nlm.nih.gov/articles/PMC345#"
  old_pmc    | "pmcid"     | "345#"             | "www.ncbi.nlm.nih.gov/pmc/articles/PMC345#/pdf/1"
  arxiv      | "arxiv"     | "2110.0123#"       | "arxiv.org/abs/2110.0123#/"
  arxiv_pdf  | "arxiv"     | "2101.0123#v2"     | "arXiv.org/pdf/2101.0123#v2.pdf"
  old_arxiv  | "arxiv"     | "cond-mat/010253#" | "arxiv.org/abs/cond-mat/010253#"
}

table Giving | text: Str {
  named      | "SCHEME: ID."
  tagged     | `<pub-id pub-id-type="SCHEME">ID</pub-id>`
  typed      | "https://ADDRESS."
  bare       | "(ADDRESS)"
  captioned  | "SCHEME: http://ADDRESS"
  both       | "SCHEME:ID, &lt;https://ADDRESS&gt;"
  uri        | "<uri>https://ADDRESS</uri>"
  linked     | `<ext-link href="https://ADDRESS">Online</ext-link>`
  typed_link | `<ext-link ext-link-type="SCHEME" href="https://ADDRESS">ID</ext-link>`
  in_tag     | `<pub-id pub-id-type="SCHEME">https://ADDRESS</pub-id>`
}

fn Site.given(self, giving: Giving, digit: Few) -> Text {
  text = giving.text.replace("SCHEME", @scheme).replace("ID", @id).replace("ADDRESS", @address)
  text.replace("#", "{digit}")
}

test "entries are one work just if a site gives them one id, however each writes it" (
  site: Site,
  one: Giving,
  other: Giving,
  digit: Few,
  has_doi: Bool,
) {
  start = lee + if has_doi { "doi:10.1016/es19 " } else { "" }
  texts = [start + site.given(one, 0), start + site.given(other, digit)]
  if digit == 0 {
    notes = renumber.correct(samples.article_of(samples.entry_lines(texts))).notes
    expect notes.any(note => note.topic == :merged)
  } else {
    expect merged(texts).starts_with("1 2")
    expect not has_doi or merged(texts).ends_with("but their identifiers differ")
  }
}

test "a duplicate whose DOI may run on into a date is reported" {
  texts: List<Text> = [
    "Lee J. Shear of beams. Eng Struct 2019. doi:10.1016/j.es.2019.01.002. 12 May 2020",
    "J. Lee, Shear of beams, Eng. Struct., 2019, doi:10.1016/j.es.2019.01.002.",
  ]

  expect report_on_unchanged("See @r1:[1]@, then @r2:[2]@.", texts) == """
    Left as it was, so check by hand:
      line 5: reference 2 looks like reference 1, but their identifiers differ

    """
}

// What may come after a DOI.
table Sequel  | text: Str {
  nothing     | "."
  date        | ". 12 May 2020"
  iso_date    | " 2020-05-12"
  two_numbers | ". 12 05 2020"
  page_count  | " (14 pages)"
  year        | ". 2020."
  words       | ". Accessed 3 June"
}

table Holder | before: Str                  | after: Str {
  typed      | "doi:"                       | ""
  linked     | "<ext-link>https://doi.org/" | "</ext-link>"
  tagged     | `<pub-id pub-id-type="doi">` | "</pub-id>"
}

fn Holder.give(self, doi: Str, sequel: Sequel) -> Text { "{@before}{doi}{@after}{sequel.text}" }

test "whatever follows its DOI, a paper that's listed twice is merged or reported" (
  publisher: Publisher,
  holders: (Holder, Holder),
  sequels: (Sequel, Sequel),
) {
  doi = publisher.doi.replace("#", "1")
  first = lee + holders.0.give(doi, sequels.0)
  second = "J. Lee, Shear in deep beams, Eng. Struct., " + holders.1.give(doi, sequels.1)
  expect merged([first, second]) is "1 1"
    | "1 2 reference 2 looks like reference 1, but their identifiers differ"
}

test "two papers aren't reported just because their DOIs are cut at one place" (
  publisher: Publisher,
  cut: Cut,
) {
  for at in 1..publisher.doi.cut('#').0.size {
    doi = "{cut.before}{publisher.doi[..at]}{cut.between}{publisher.doi[at..]}"
    expect merged([lee + doi.replace("#", "1"), "Kim S. Timber joints. " + doi.replace("#", "2")])
      == "1 2"
  }
}

test "a duplicate that an address's version keeps apart is reported" {
  first = "{lee}arXiv:2101.01234 https://arxiv.org/pdf/2101.01234v2"
  expect merged([first, "J. Lee, Shear in beams, arXiv:2101.01234"])
    == "1 2 reference 2 looks like reference 1, but their identifiers differ"
}

test "papers with one DOI stay apart if their first authors or first pages differ" {
  texts: List<Text> = [
    "Zhang J. Shear in deep beams. Proc IABSE Congress, 2019. doi:10.2749/ny.2019",
    "Wang K, Zhang J. Fatigue of welds. Proc IABSE Congress, 2019. doi:10.2749/ny.2019",
    "<surname>Li</surname> <article-title>Creep in beams</article-title> 2017. doi:10.2749/van.2017",
    "<surname>Wu</surname> <article-title>Creep in slabs</article-title> 2017. doi:10.2749/van.2017",
    "Berg A. Timber joints. Proc World Timber Congress, 2016, p. 45. doi:10.2749/wt.2016",
    "Berg A. Glued rods. Proc World Timber Congress, 2016, p. 212. doi:10.2749/wt.2016",
    "张伟.深梁抗剪[C].北京,2018:45-50.DOI:10.2749/bj.2018",
    "王凯.焊缝疲劳[C].北京,2018:212-220.DOI:10.2749/bj.2018",
    "Lee J. Corroded stirrups. Eng Struct 2019;5(1):45-50. doi:10.1000/a1",
    "J. Lee, Corroded stirrups, Eng. Struct. 5 (1) 45–50. doi:10.1000/a1",
  ]

  links = List.filled_by(10, at => "[@r{at + 1}:{at + 1}@]").join(", then ")
  article = samples.article_of(["<p>See {links}.</p>"] + samples.entry_lines(texts))
  expect report.format(renumber.correct(article).notes) == """
    Merged:
      line 13: reference 10 was the same work as reference 9, and is now reference 9: J. Lee, Corroded stirrups, Eng. Struct. 5 (1) 45–50. doi:10.1000/a1
    Left as it was, so check by hand:
      line 5: reference 2 looks like reference 1, but their details differ
      line 7: reference 4 looks like reference 3, but their details differ
      line 9: reference 6 looks like reference 5, but their details differ
      line 11: reference 8 looks like reference 7, but their details differ

    """
}

test "typed issues clash as tagged ones do" {
  entry = "Lee J. Notes. Eng Struct 2019;5(#):45. doi:10.1000/a1"
  expect merged([entry.replace("#", "1"), entry.replace("#", "2")])
    == "1 2 reference 2 looks like reference 1, but their details differ"
}

test "a shared identifier and one tagged title outweigh a clash of authors" {
  entry = "<surname>#</surname><article-title>Creep</article-title> doi:10.1000/a1"
  expect merged([entry.replace("#", "Li"), entry.replace("#", "Wu")]) == "1 1"
}
