fn agree(one: Str, other: Str) -> Bool {
  (a, b) = (typed(tokens.of("{one} Shear in beams")), typed(tokens.of("{other} Shear in beams")))
  expect could_be_one(a, b) == could_be_one(b, a)
  could_be_one(a, b)
}

test "one author may be typed in many ways" {
  ways: List<Text> = [
    "Lee JH.",
    "LEE J:",
    "LEE JH, KIM S.",
    "J.-H. Lee and S. Kim,",
    "Lee, J. H., &amp; Kim, S. (2019).",
    "Lee, John H.",
    "John Lee, Sun Kim.",
    "Lee et al. (2019)",
    "Lee,",
    "[3] Lee J",
  ]

  expect agree(each(ways), each("Lee J.", "J. Lee,"))
  expect agree("Lee J. A study of", "Lee JH. A study of")
  expect agree("van der Berg A.", "Berg, A. van der.") and agree("张 伟.", "张伟, 李明.")
}

test "two authors may share a given name, a surname or a co-author" {
  (one, other): (Text, Text) = each(
    ("Wei Zhang.", "Wei Wang."),
    ("John H. Lee,", "John H. Kim,"),
    ("Zhang JH.", "Zhang JK."),
    ("Li L.", "Li J."),
    ("Li W.", "Wu L."),
    ("LI JH.", "LIU JH."),
    ("Wei LI.", "Wei LU."),
    ("Wang, Zhang.", "Zhang, Wang."),
    ("Wang and Zhang.", "Zhang."),
    ("Wang KL Zhang J", "Zhang J"),
    ("García López J.", "García Pérez J."),
    ("王凯 张伟.", "张伟."),
  )

  expect not agree(one, other)
}

fn tagged_words(entry: Str) -> List<Text>? {
  tagged(document.read("<article><ref>{entry}</ref></article>"), 1)?.words
}

test "a tagged name is the first author's unless it's an editor's, or follows typed words" {
  editor =
    `<person-group person-group-type="editor"><name><surname>Kim</surname></name></person-group>`
  start: Text = each("", "<article-title>Beams</article-title>", editor)
  expect tagged_words("{start}<surname>Lee</surname>") == ["lee"]
  expect tagged_words("<collab>ACI</collab><surname>Lee</surname>") == ["aci"]
  expect tagged_words("Wang K, <surname>Lee</surname>") is none
}

table Piece | text: Str {
  surname   | "Lee"
  initial   | "A"
  initials  | "JH"
  particle  | "van"
  chinese   | "张"
  joiner    | "and"
  year      | "2019"
  space     | " "
  stop      | ". "
  comma     | ", "
  hyphen    | "-"
}

test "however odd its start, an entry agrees with itself" (pieces: List<Piece>, rest: Text) {
  name = typed(tokens.of(pieces.map(piece => copy piece.text).join("") + rest))
  expect could_be_one(name, name)
}
