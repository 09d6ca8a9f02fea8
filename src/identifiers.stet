// Finds an entry's publication identifiers, such as its DOI, whether they're tagged, linked or
// typed.
import ./document { Document, Element }
import ./notation
import ./sites
import ./tokens { simplify }
import ./works { Identifiers }
import ./years { spells_year }

// An entry's identifiers, and what's left of it without them.
pub data Extracted {
  identifiers: Identifiers,
  shorter_dois: Set<Text>,  // what its DOI would be if it ended at a space that it was read past
  other_text: Text,
  other_addresses: List<Text>,
}

// `start` is the entry's first word after its label.
pub fn extract(article: Document, ref: Size, start: Size) -> Extracted {
  entry = article.elements[ref]
  var found = sites.identifiers_in(article.text_of(ref)), shorter_dois = Set<Text>()
  var untagged = "", other_addresses = List<Text>(), read_to = start
  for index in ref + 1..entry.end {
    element = article.elements[index]
    text = article.text_of(index)
    found.append(sites.identifiers_in(element.attribute("href") else ""))
    if identifier_in(element, text) is some(identifier) {
      found.push(identifier)
      end = if identifier.0 == "doi" {
        add_tagged_dois(article, element, text, edit found, edit shorter_dois)
      } else {
        element.end_word
      }

      if read_to <= element.first_word {
        untagged.add(article.text_between(read_to, element.first_word) + " ")
        read_to = end
      }
    } else if element.attribute("href") is some(address) and not is_site_address(address) {
      other_addresses.push(address)
    }
  }

  untagged.add(article.text_between(read_to, entry.end_word))
  other_text = without_typed_identifiers(untagged, edit found, edit shorter_dois)
  Extracted { identifiers: by_scheme(found), shorter_dois, other_text, other_addresses }
}

// A link that was copied from another entry may show one DOI and lead to another, so this adds
// both. Returns the word at which the one that's shown ends.
fn add_tagged_dois(
  article: Document,
  element: Element,
  text: Str,
  edit found: List<(Text, Text)>,
  edit shorter_dois: Set<Text>,
) -> Size {
  end = end_of_doi(article, element, text)
  if end > element.end_word and doi_in(text) is some(doi) { shorter_dois.add(doi) }

  shown = text + article.text_between(element.end_word, end)
  for place in [shown, element.attribute("href") else ""] {
    if doi_in(place) is some(doi) { found.push(("doi", doi)) }
  }

  end
}

// Returns a scheme and a value.
fn identifier_in(element: Element, text: Str) -> (Text, Text)? {
  address = element.attribute("href") else text
  is_link = element.name is "ext-link" | "uri"
  scheme: Text = match element.name {
    "pub-id" | "object-id" => (element.attribute("pub-id-type") else "other").lower_ascii()
    "isbn" => "isbn"
    else => if is_link {
      (element.attribute("ext-link-type") else "").lower_ascii()
    } else {
      return none
    }
  }

  value = if is_link or text.is_empty() { address } else { text }
  if is_site_address(value) {
    // A link that says more than its address does may be the title, which the wording needs.
    is_bare = value.lower_ascii().contains(text.lower_ascii())
    return if is_bare { sites.identifiers_in(value)[0] } else { none }
  }

  if (is_link or scheme is "doi" | "other") and doi_in(value) is some(doi) { return ("doi", doi) }
  if value.is_empty() or (is_link and scheme is not "doi" | "pmid" | "pmcid" | "arxiv") {
    return none
  }

  (
    scheme,
    if scheme == "isbn" { value.replace("-", "").replace(" ", "") } else { value.lower_ascii() },
  )
}

// The end of an arXiv address may look like a DOI, and a real DOI may run into an address.
fn is_site_address(text: Str) -> Bool {
  sites.has_address(text) and not sites.has_address(doi_in(text) else "")
}

// A link that a word processor made may end before its DOI does. Positions count words.
fn end_of_doi(article: Document, link: Element, text: Str) -> Size {
  var end = notation.skip_spaces(article.words, link.end_word)
  while article.words[end].kind is not :space | :boundary { end += 1 }
  after = article.text_between(link.end_word, end)
  if doi_in(text + after) is not none and may_continue_doi(text, after) {
    end
  } else {
    link.end_word
  }
}

// Finds a DOI at the end of a text, as in "doi:10.1061/A1." or "https://doi.org/10.1061%2Fa1".
fn doi_in(text: Str) -> Text? {
  decoded = (text.percent_decode() else text).lower_ascii()
  var rest = decoded[..]
  loop {
    rest = try rest.cut_text("10.").1
    (registrant, suffix) = rest.cut('/')
    if suffix is not none
        and not registrant.is_empty()
        and registrant.bytes.all(b => b.is_digit() or b == '.') {
      return "10.{rest.trim_end_chars(sentence_punctuation)}"
    }
  }
}

const sentence_punctuation = ascii_set(".,;)] ")

const typed_schemes: List<Text> = ["pmid", "pmcid", "arxiv", "isbn"]

// Whether a value could name a work. Many entries may share one such as "N/A", or the year in
// "arXiv 2019".
pub fn is_well_formed(scheme: Str, value: Str) -> Bool {
  has_digit = value.bytes.any(b => b.is_digit())
  match scheme {
    "doi" => doi_in(value) is not none and not is_volume_and_issue(value)
    "arxiv" => has_digit
      and (value.count(".") == 1 or (value.has('/') and value.bytes.any(b => b.is_letter())))
    else => has_digit
  }
}

// As in "10.5/6", for a double issue. A real DOI has at least four digits after its "10.".
fn is_volume_and_issue(doi: Str) -> Bool {
  doi.cut('/').0.size < "10.1000".size and not doi.bytes.any(b => b.is_letter())
}

// Moves identifiers that aren't tagged, such as "PMID: 123", from the text to `found`.
fn without_typed_identifiers(
  text: Str,
  edit found: List<(Text, Text)>,
  edit shorter_dois: Set<Text>,
) -> Text {
  words = text.words().list()
  var kept = List<Text>(), pending = ""
  for at, next in words {
    if pending.is_empty() and text_before_identifier(next) is some(start) { kept.push(start) }
    word = pending + next
    pending = ""
    if is_site_address(word) { continue }
    scheme = simplify(word.cut(':').0)
    value = (word.cut_last(':').1 else "").trim_end_chars(sentence_punctuation)
    if doi_in(word) is some(doi) {
      goes_on = words.get(at + 1) is some(after) and may_continue_doi(word, after)
      if is_cut_short(doi) or goes_on {
        pending = word
        if at + 1 < words.size { shorter_dois.add(doi) }
      } else {
        found.push(("doi", doi))
      }
    } else if not typed_schemes.has(scheme) {
      if scheme != "doi" { kept.push(word) }
    } else if is_well_formed(scheme, value) {
      found.push((scheme, value.replace("-", "").lower_ascii()))
    } else if simplify(value) is "" | "preprint" | "arxiv" | "pmc" {
      pending = "{scheme}:"
    } else {
      kept.push(word)
    }
  }

  if doi_in(pending) is some(doi) { found.push(("doi", doi)) }
  kept.join(" ")
}

const address_starts: List<Text> = ["http", "www.", "dx.doi", "doi"]

// An entry may run into its DOI or its web address with no space, as one in Chinese does.
fn text_before_identifier(word: Str) -> Text? {
  doi = doi_in(word)
  if doi is none and not is_site_address(word) { return none }
  lower = word.lower_ascii()
  marks = address_starts + if doi is some(found) { [copy found.cut('/').0] } else { [] }
  start = word[..try marks.filter_map(mark => lower.find_bytes(mark)).min()]

  // Anything less may be the start of the address.
  if start.is_ascii() and not start.bytes.any(b => b.is_digit()) { none } else { start }
}

// A word with a digit is taken for more of the DOI before it, unless it's clearly something else.
// If that's wrong, a duplicate is missed, but if a DOI's end is missed, all of a journal's papers
// may seem to be one.
fn may_continue_doi(doi: Str, next: Str) -> Bool {
  // As in "130:11 (1691)", which is a volume, an issue and a page.
  awaits_page = doi.cut_last(':').1?.to_int() is not none
  is_date = spells_year(simplify(next))
    and (doi.ends_with(".") or (next.starts_with("(") and not awaits_page))
  is_another = doi_in(next) is not none
    or typed_schemes.has(simplify(next.cut(':').0))
    or next.contains("//")
    or is_site_address(next)
  is_parted = [",", ";"].any(sign => doi.ends_with(sign) or next.starts_with(sign))
  next.bytes.any(b => b.is_digit()) and not is_date and not is_another and not is_parted
}

// A DOI that was pasted from a PDF may have a space in it, and many DOIs begin alike.
fn is_cut_short(doi: Str) -> Bool {
  suffix = doi.cut('/').1 else panic("a DOI has a slash")
  doi.ends_with("-") or doi.ends_with(":") or not suffix.bytes.any(b => b.is_digit())
}

// Several values in one scheme count as one, so they only match all together.
fn by_scheme(found: [(Text, Text)]) -> Identifiers {
  var values = Map<Text, List<Text>>()
  for (scheme, value) in found.map(((scheme, value)) => in_one_spelling(scheme, value)).sorted() {
    values.get_or_insert(scheme, []).push_unique(value)
  }

  Map.of_pairs(values.map((scheme, all) => (scheme, all.join(" "))))
}

// An identifier has to match its web address, whether it's tagged or typed.
fn in_one_spelling(scheme: Str, value: Str) -> (Text, Text) {
  match scheme {
    "pmc" | "pmcid" => ("pmcid", value.trim_prefix("pmc"))
    "arxiv" => (scheme, value.trim_prefix("arxiv:").replace("-", ""))
    else => (scheme, value)
  }
}
