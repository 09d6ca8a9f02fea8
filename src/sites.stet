// Reads the identifier in a work's web address at PubMed, PMC or arXiv.
import unicode

table Site      | address: Str                     | scheme: Str {
  pubmed        | "pubmed.ncbi.nlm.nih.gov/"       | "pmid"
  short_pubmed  | "pubmed.gov/"                    | "pmid"
  old_pubmed    | "ncbi.nlm.nih.gov/pubmed/"       | "pmid"
  mobile_pubmed | "ncbi.nlm.nih.gov/m/pubmed/"     | "pmid"
  pmc           | "pmc.ncbi.nlm.nih.gov/articles/" | "pmcid"
  old_pmc       | "ncbi.nlm.nih.gov/pmc/articles/" | "pmcid"
  arxiv         | "arxiv.org/abs/"                 | "arxiv"
  arxiv_pdf     | "arxiv.org/pdf/"                 | "arxiv"
  arxiv_html    | "arxiv.org/html/"                | "arxiv"
}

// Returns a scheme and a value for each address.
pub fn identifiers_in(text: Str) -> List<(Text, Text)> {
  // An address that was pasted from a PDF may have a space where its line was broken.
  joined = (text.percent_decode() else text).lower_ascii().replace("/ ", "/").replace(". ", ".")
  var found = List<(Text, Text)>()
  for site in Site.all {
    for path in joined.split_text(site.address)[1..] {
      value = if site.scheme == "arxiv" { arxiv_id(path) } else { digits(path.trim_prefix("pmc")) }
      if not value.is_empty() { found.push((site.scheme, value)) }
    }
  }

  found
}

pub fn has_address(text: Str) -> Bool { not identifiers_in(text).is_empty() }

fn digits(text: Str) -> Text { unicode.split_prefix_where(text, c => c.is_digit()).0 }

// As in "2101.01234v2" or "cond-mat/0102536". It's empty if the path begins with neither.
fn arxiv_id(path: Str) -> Text {
  is_new = not digits(path).is_empty()
  (series, some(rest)) = path.cut(if is_new { '.' } else { '/' }) else return ""
  number = digits(rest)
  if number.is_empty() or series.has(' ') { return "" }
  version = digits(rest[number.size..].strip_prefix("v") else "")
  path[..series.size + 1 + number.size] + if version.is_empty() { "" } else { "v{version}" }
}

expect identifiers_in(
  "https://pubmed.ncbi.nlm. nih.gov/ 123/ 2019. arxiv.org/abs/2101. 01234. 2021"
) == [("pmid", "123"), ("arxiv", "2101.01234")]

expect identifiers_in("arxiv.org/abs/math.GT%2F0309136v1") == [("arxiv", "math.gt/0309136v1")]
expect not has_address("pubmed.ncbi.nlm.nih.gov/?term=beams arxiv.org/list/2101 arxiv.org/abs/")
