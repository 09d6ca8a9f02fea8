fn ids(doi: Str, pmid: Str) -> Identifiers {
  var all: Identifiers = Map.of_pairs([("doi", copy doi), ("pmid", copy pmid)])
  all.retain((_, value) => not value.is_empty())
  all
}

test "identifiers differ if they disagree, or have nothing in common" {
  expect differ(ids("a", ""), ids("b", "")) and differ(ids("a", "1"), ids("a", "2"))
  expect differ(ids("a", ""), ids("", "1"))
  expect not differ(ids("a", "1"), ids("", "1")) and not differ(ids("a", ""), ids("", ""))
}

test "an entry with no identifier can't join two that differ" {
  all = [ids("a", ""), ids("", ""), ids("b", "")]
  var works = Works(all.map(identifiers => Identity { identifiers, parts: [] }))
  expect works.merge([0, 1])
  expect not works.merge([1, 2])
  expect works.work_of == [0, 0, 2]
}

test "an entry that names no part can't join two that name different ones" {
  all: List<List<Text>> = [["1"], [], ["2"]]
  var works = Works(all.map(parts => Identity { identifiers: ids("a", ""), parts }))
  expect works.merge([0, 1])
  expect not works.merge([1, 2])
}
