// Reads a test's output by cutting its text, so that the program's own reader isn't its judge.

// `numbers` are the labels that a link prints, such as 3 and 4a.
pub data Link { ids: List<Text>, numbers: List<Text> }

pub fn links_in(article: Str) -> List<Link> {
  article.split_text("<xref ").list()[1..].map(rest => {
    ids = inside(rest, "rid=\"", "\"").words().map(id => copy id)

    // The link that's given to a typed 4a ends before its letter.
    letter = inside(rest, "</xref>", "<").first_bytes(1)
    printed = inside(rest, ">", "</xref>").replace("&#x2013;", " ")
      + if letter is "a" | "b" { letter } else { "" }
    var spaced = ""
    for b in printed.bytes {
      spaced.push_char(if b.is_digit() or b.is_letter() { Char(b) } else { ' ' })
    }

    Link { ids, numbers: spaced.words().filter(word => word[0].is_digit()).map(word => copy word) }
  })
}

pub fn without_links(article: Str) -> Text {
  parts = article.replace("</xref>", "").split_text("<xref ").map(part => copy part)
  parts[0] + parts[1..].map(rest => copy rest.cut('>').1 else panic("a tag ends")).join("")
}

// The text between the first `start` and the next `end`.
pub fn inside(text: Str, start: Str, end: Str) -> Text {
  (text.cut_text(start).1 else panic("the test wrote it")).cut_text(end).0
}

expect links_in(`a<xref rid="r1 r2">[1, 2b]</xref>3<xref rid="f1"></xref>`)
  == [Link { ids: ["r1", "r2"], numbers: ["1", "2b"] }, Link { ids: ["f1"], numbers: [] }]

expect without_links(`a<xref rid="r1"><sup>1</sup></xref>b`) == "a<sup>1</sup>b"
