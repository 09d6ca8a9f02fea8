// Reads what a bibliography entry says about its work.
import ./authors { Name }
import ./document { Document }
import ./identifiers
import ./items { Label }
import ./paging
import ./parts
import ./tokens { simplify }
import ./works { Identifiers, Identity }

// The texts are simplified, so that case and punctuation don't matter. A missing one is empty.
pub data Entry {
  identifiers: Identifiers,
  shorter_dois: Set<Text>,  // what its DOI would be if it ended at a space that it was read past
  parts: List<Text>,
  wording: Text,  // all but the label and the identifiers
  addresses: Text,
  title: Text,
  chapter: Text,
  author: Text,  // the first surname that's tagged
  first_author: Name,
  year: Text,
  volume: Text,
  issue: Text,
  first_page: Text,
  page_starts: Set<Text>,  // the first page, and whatever else is written like one
  is_compound: Bool,       // whether it lists several works
}

pub fn Entry.identity(self) -> Identity { Identity { identifiers: @identifiers, parts: @parts } }

const citation_names: List<Text> = [
  "element-citation", "mixed-citation", "nlm-citation", "citation",
]

pub fn read(article: Document, ref: Size, label: Label) -> Entry {
  start = if label is :printed(numeral) { numeral.end } else { article.elements[ref].first_word }
  extracted = identifiers.extract(article, ref, start)
  details = tokens.of(extracted.other_text)
  first_page = field(article, ref, "fpage") else field(article, ref, "elocation-id") else ""
  var page_starts = paging.first_pages(details)
  if paging.page_in(first_page.cut(' ').0) is some(page) { page_starts.add(page) }
  chapter = field(article, ref, "chapter-title") else field(article, ref, "part-title") else ""
  children = article.children(ref).map(child => article.elements[child].name)
  Entry {
    identifiers: extracted.identifiers,
    shorter_dois: extracted.shorter_dois,
    parts: parts.named_in(article.text_of(ref)),
    wording: simplify(extracted.other_text),
    addresses: extracted.other_addresses.join(" "),
    title: field(article, ref, "article-title") else chapter,
    chapter,
    author: field(article, ref, "surname") else "",
    first_author: authors.tagged(article, ref) else authors.typed(details),
    year: field(article, ref, "year") else "",
    volume: field(article, ref, "volume") else "",
    issue: field(article, ref, "issue") else paging.issue(details),
    first_page,
    page_starts,
    is_compound: children.count(name => citation_names.has(name) or name == "note") > 1,
  }
}

// The simplified text of an entry's first element with this name.
fn field(article: Document, ref: Size, name: Str) -> Text? {
  inside = article.elements[ref + 1..article.elements[ref].end]
  simplify(article.text_of(ref + 1 + try inside.find_where(element => element.name == name)))
}

// The elements that each hold one of an entry's works. A note is one, unless it holds others.
pub fn works_in(article: Document, ref: Size) -> List<Size> {
  var found = List<Size>(), index: Size = ref + 1
  while index < article.elements[ref].end {
    element = article.elements[index]
    is_work = citation_names.has(element.name)
      or element.name == "citation-alternatives"
      or (element.name == "note"
        and not article.elements[index..element.end].any(inner => citation_names.has(inner.name)))
    if is_work { found.push(index) }
    index = if is_work { element.end } else { index + 1 }
  }

  found
}
