test "words are cut by kind, and a block's ends are boundaries" {
  article = read("<article><p>Fig.&#160;&#49;2a, <bold>b</bold>é??</p></article>")
  expect article.words.map(word => word.text).join("|") == " | |Fig|.|\u{a0}|12|a|,| |b|é|??| | "
  expect article.words[5].span.of(article.source) == "&#49;2"
  expect article.words.count(word => word.kind == :boundary) == 4
}

test "a word knows its link, and whether it's raised" {
  article = read("<article>a<sup><xref><bold>1</bold></xref>,</sup></article>")
  expect article.words[1..4].map(word => (word.xref, word.is_raised))
    == [(none, false), (some(2), true), (none, true)]
}

test "elements know their children, text and line" {
  article = read("<article>\n<ref><label>1</label>Lee\n  2019</ref>\n<p/></article>")
  expect article.children(0) == [1, 3]
  expect article.text_of(1) == "1 Lee 2019"
  expect article.elements[3].span().of(article.source) == "<p/>"
  expect article.line_of(article.elements[3].open_tag) == 4
  expect article.is_within(2, ["ref"]) and not article.is_within(3, ["ref"])
}

test "an element is inside itself and those around it" {
  article = read("<article><ref><label/></ref><p/></article>")
  expect [0, 1, 2, 3].filter(inner => article.is_inside(inner, 1)) == [1, 2]
}

test "an element is between two words only if it holds neither" {
  article = read("<article><sc>a</sc><xref/><bold><x>,</x>b</bold><xref/></article>")
  expect article.elements_between(1, 3) == [2, 4]
}

test "other XML is refused" {
  expect read("<html/>") fails etree.Unreadable {
    reason: "it isn't a JATS article, since it begins with <html>",
  }
}
