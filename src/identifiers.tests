fn extracted(body: Str) -> Extracted {
  article = document.read("<article xmlns:xlink=\"x\"><ref><label>1.</label>{body}</ref></article>")
  extract(article, 1, article.elements[2].end_word)
}

fn identifiers(body: Str) -> Text {
  extracted(body).identifiers.map((scheme, value) => "{scheme}={value}").join(", ")
}

fn other_words(body: Str) -> Text { simplify(extracted(body).other_text) }

test "a DOI is found however it's written" {
  doi: Text = each(
    `<pub-id pub-id-type="doi">10.1061/(ASCE)1</pub-id>`,
    `<pub-id pub-id-type="DOI"> https://doi.org/10.1061/(asce)1 </pub-id>`,
    `<ext-link xlink:href="http://dx.doi.org/10.1061%2F%28ASCE%291">CrossRef</ext-link>`,
    "doi:10.1061/(ASCE)1.",
    "(https://doi.org/10.1061/(ASCE)1)",
  )

  expect identifiers("Lee, 2010. {doi}") == "doi=10.1061/(asce)1"
  expect other_words("Lee, 2010. {doi}") == "lee 2010"
}

test "a typed DOI isn't cut at a colon, or where a line was broken" {
  expect identifiers("doi: 10.1061/(ASCE)0733- 9445(2004)130:11(1691).")
    == "doi=10.1061/(asce)0733-9445(2004)130:11(1691"
  expect identifiers("10.1016/j. engstruct.2019.7 Accessed") == "doi=10.1016/j.engstruct.2019.7"
}

test "a year, or what comes after a comma, isn't more of a DOI" {
  after: Text = each(". 2019.", " (2019)", ", 12 pages", "; 4:1", ". In press")
  expect identifiers("doi:10.1/a1{after}") == "doi=10.1/a1"
}

test "an ISBN and a PubMed or arXiv id are found, and several of one scheme are kept" {
  expect identifiers(`<pub-id pub-id-type="pmid">12</pub-id> PMID: 12.`) == "pmid=12"
  expect identifiers("<isbn>0-12-3</isbn> arXiv:2101.01.") == "arxiv=2101.01, isbn=0123"
  expect identifiers("arXiv preprint arXiv:cond-mat/0102536") == "arxiv=condmat/0102536"
  expect identifiers("10.1/b1 10.1/a1") == "doi=10.1/a1 10.1/b1"
  expect identifiers(`<pub-id pub-id-type="doi"/><uri xlink:href="http://a.example"/>`) == ""
}

test "what follows a stand-in for a DOI is still part of the wording" {
  expect other_words(`<pub-id pub-id-type="doi">N/A</pub-id> TR-12`) == "tr 12"
}

test "a link that shows one address and leads to another has both, and keeps its words" {
  link = `<ext-link xlink:href="https://pubmed.gov/12">Beams, pubmed.gov/13</ext-link>`
  expect identifiers(link) == "pmid=12 13" and other_words(link) == "beams"
  expect identifiers("doi:10.1/a1;pubmed.gov/12") == "doi=10.1/a1;pubmed.gov/12, pmid=12"
  expect identifiers(`<pub-id pub-id-type="pmc">12</pub-id> PMCID: PMC12`) == "pmcid=12"
}
