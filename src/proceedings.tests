// Papers that all give the DOI of their proceedings, and share most of their words. Only their
// first authors and first pages tell them apart.
import ./renumber
import ./samples

// The report's topic for the second of two entries.
fn verdict(first: Str, second: Str) -> Text {
  article = samples.article_of(samples.entry_lines([first, second]))
  notes = renumber.correct(article).notes.filter(note => note.topic is :merged | :doubtful)
  notes.map(note => copy note.topic.name).join(" ")
}

// No two have the same surname and initial.
table Person | surname: Str   | given: Str {
  li         | "Li"           | "Wei"
  other_li   | "Li"           | "Jun"
  wu         | "Wu"           | "Wei"
  wei        | "Wei"          | "Lan"
  zhang      | "Zhang"        | "Jun"
  berg       | "van der Berg" | "Anna"
  veen       | "van der Veen" | "Anna"
  sayed      | "El-Sayed"     | "Omar"
  brien      | "O’Brien"      | "Omar"
}

// `S` is the surname, `G` the given name and `I` its initial.
table Naming | text: Str {
  vancouver  | "$S $I"
  apa        | "$S, $I."
  ieee       | "$I. $S"
  chicago    | "$S, $G"
  two_dotted | "$I. H. $S"
  two_tight  | "$S $IH"
  tagged     | "<name><surname>$S</surname><given-names>$G</given-names></name>"
  turned     | "<string-name><given-names>$I.</given-names> <surname>$S</surname></string-name>"
  in_string  | "<string-name>$S $I</string-name>"
}

fn Naming.of(self, person: Person) -> Text {
  @text.replace("$S", person.surname).replace("$G", person.given).replace("$I", person.given[..1])
}

table Page | first: Str | last: Str {
  early    | "45"       | "50"
  late     | "212"      | "220"
  yearlike | "1999"     | "2006"
  added    | "S45"      | "S50"
  appended | "S12"      | "S17"
}

// `#` is the first page, and `%` the last.
table Paging | text: Str {
  single     | "p. #"
  tight      | "pp.#–%"
  spelled    | "pages # - %"
  vancouver  | "5(1):#"
  spanned    | "5:#-%"
  harvard    | "5(1): #"
  tagged     | "<fpage>#</fpage>"
}

data Paper { author: Person, page: Page }
data Style { naming: Naming, paging: Paging, has_coauthor: Bool }

fn Paper.entry(self, style: Style, coauthor: Person) -> Text {
  others = if style.has_coauthor { ", {style.naming.of(coauthor)}" } else { "" }
  page = style.paging.text.replace("#", @page.first).replace("%", @page.last)
  "{style.naming.of(@author)}{others}. Shear in deep beams. Proc IABSE Congress, 2019, {page}. "
    + "doi:10.2749/ny.2019"
}

test "a paper in any two styles is merged, and stays apart from another author's or another page's" (
  paper: Paper,
  other: Paper,
  styles: (Style, Style),
) {
  // Each first author may be the other's co-author.
  first = paper.entry(styles.0, other.author)
  for second in [paper, Paper { ..paper, page: other.page }, Paper { ..other, page: paper.page }] {
    coauthor = if second.author == paper.author { other.author } else { paper.author }

    // One paper has one list of authors.
    has_coauthor = if second == paper { styles.0.has_coauthor } else { styles.1.has_coauthor }
    expect verdict(first, second.entry(Style { ..styles.1, has_coauthor }, coauthor))
      == if second == paper { "merged" } else { "doubtful" }
  }
}

table Script | text: Str {
  solid      | "$A.深梁抗剪[C].北京,2018:$P-300.DOI:10.2749/bj.2018"
  wide       | "$A．深梁抗剪［C］．北京，2018：$P-300．https://doi.org/10.2749/bj.2018"
  spaced     | "$A, 李明. 深梁抗剪[C]. 北京, 2018: $P. DOI: 10.2749/bj.2018"
}

test "a paper in Chinese script is merged just if its author and page agree, with or without spaces" {
  first = each(Script.all).text.replace("$A", "张伟").replace("$P", "45")
  (author, page): (Text, Text) = (each("张伟", "张凯", "王凯"), each("45", "212"))
  second = each(Script.all).text.replace("$A", author).replace("$P", page)
  expect verdict(first, second)
    == if (author, page) == ("张伟", "45") { "merged" } else { "doubtful" }
}
