// Reads what a bibliography entry says about its work.
import ./authors { Name }
import ./document { Document }
import ./identifiers
import ./labels { Label }
import ./paging
import ./parts
import ./tokens { simplify }
import ./works { Identifiers, Identity }

// The texts are simplified, so that case and punctuation don't matter. A missing one is empty.
pub data Entry {
  identifiers: Identifiers,
  shorter_dois: Set<Text>,  // what its DOI would be if it ended at a space that it was read past
  parts: List<Text>,
  wording: Text,  // all but the label and the identifiers
  addresses: Text,
  title: Text,
  chapter: Text,
  year: Text,
  volume: Text,
  issue: Text,
  has_several_citations: Bool,

  // These can make two entries one work, so they're only taken from tags, whatever those hold.
  tagged_surname: Text,
  tagged_first_page: Text,

  // These can only keep two entries apart, so they're guessed from typed text too.
  likely_first_author: Name,
  likely_first_pages: Set<Text>,  // the first page, and whatever else is written like one
}

pub fn Entry.identity(self) -> Identity { Identity { identifiers: @identifiers, parts: @parts } }

pub fn read(article: Document, ref: Size, label: Label) -> Entry {
  start = if label is :printed(numeral) { numeral.end } else { article.elements[ref].first_word }
  extracted = identifiers.extract(article, ref, start)
  details = tokens.of(extracted.other_text)
  tagged_first_page = field(article, ref, "fpage") else field(article, ref, "elocation-id") else ""
  var likely_first_pages = paging.first_pages(details)
  if paging.page_in(tagged_first_page.cut(' ').0) is some(page) { likely_first_pages.add(page) }
  chapter = field(article, ref, "chapter-title") else field(article, ref, "part-title") else ""
  Entry {
    identifiers: extracted.identifiers,
    shorter_dois: extracted.shorter_dois,
    parts: parts.named_in(article.text_of(ref)),
    wording: simplify(extracted.other_text),
    addresses: extracted.other_addresses.join(" "),
    title: field(article, ref, "article-title") else chapter,
    chapter,
    year: field(article, ref, "year") else "",
    volume: field(article, ref, "volume") else "",
    issue: field(article, ref, "issue") else paging.issue(details),
    has_several_citations: has_several_citations(article, ref),
    tagged_surname: field(article, ref, "surname") else "",
    tagged_first_page,
    likely_first_author: authors.tagged(article, ref) else authors.typed(details),
    likely_first_pages,
  }
}

// The simplified text of an entry's first element with this name.
fn field(article: Document, ref: Size, name: Str) -> Text? {
  inside = article.elements[ref + 1..article.elements[ref].end]
  simplify(article.text_of(ref + 1 + try inside.find_where(element => element.name == name)))
}

const citation_names: List<Text> = [
  "element-citation", "mixed-citation", "nlm-citation", "citation",
]

// Whether an entry has several citations or notes side by side. An identifier or a tagged detail
// may then belong to just one of them, so it can't merge the entry.
//
// This counts only the entry's own children, and no <citation-alternatives>, so `works_in` may find
// two works where this is false. Counting as that does would change which entries are merged.
fn has_several_citations(article: Document, ref: Size) -> Bool {
  children = article.children(ref).map(child => article.elements[child].name)
  children.count(name => citation_names.has(name) or name == "note") > 1
}

// The elements that each hold one of an entry's works, at any depth, since a link may point
// to any of them. A note is one, unless it holds others.
pub fn works_in(article: Document, ref: Size) -> List<Size> {
  var found = List<Size>(), index: Size = ref + 1
  while index < article.elements[ref].end {
    element = article.elements[index]
    is_work = citation_names.has(element.name)
      or element.name == "citation-alternatives"
      or (element.name == "note"
        and not article.elements[index..element.end].any(inner => citation_names.has(inner.name)))
    if is_work { found.push(index) }
    index = if is_work { element.end } else { index + 1 }
  }

  found
}
