fn sources(file: Str) -> List<Text> { Etree.parse(file).pieces.map(piece => piece.source) }

fn reason(file: [u8]) -> Text {
  _ = Etree.parse(file) catch e { return e.reason }
  "it was read"
}

test "markup is cut where XML says, and not at every bracket" {
  doctype = `<!DOCTYPE a SYSTEM "a>.dtd" [<!-- it's ] --><!ENTITY e "]>">]>`
  expect sources("{doctype}<a b='>'>x&e;<!--<c>--><?p <?><![CDATA[<d>]]><e/></a>") == [
    doctype,
    "<a b='>'>",
    "x",
    "&e;",
    "<!--<c>-->",
    "<?p <?>",
    "<![CDATA[",
    "<d>",
    "]]>",
    "<e/>",
    "",
    "</a>",
  ]
}

test "tags and entities come with their meanings" {
  file = `<!DOCTYPE a SYSTEM "a.dtd"><m:a xmlns:m="u" m:b="1&amp;">&ndash;&#49;&agr;</m:a>`
  expect Etree.parse(file).pieces[1..].map(piece => piece.role) == [
    :open(Tag { name: "a", attributes: Map.of_pairs([("b", "1&")]) }),
    :entity("–"),
    :entity("1"),
    :entity("&agr;"),
    :close,
  ]
}

test "a file goes back into the encoding that it came in" {
  latin = concat([`<?xml version="1.0" encoding="ISO-8859-1"?><a>`, [0xe9], "\r\n</a>"])
  wide: List<u8> = [0xff, 0xfe, '<', 0, 'a', 0, '/', 0, '>', 0]
  marked = concat([[0xef, 0xbb, 0xbf], "<a>é</a>"])
  file = each(latin, wide, marked)
  parsed = Etree.parse(file)
  expect Etree.encode(parsed.pieces.map(piece => piece.source).join(""), parsed.encoding) == file
}

const spellings: List<Text> = [
  "<b/>",
  "<b\r\n c = '\">' d=\"'/>\" />",
  "<b>é</b\n>",
  "<!-- <b> & -->",
  "<?p >?>",
  "<![CDATA[]]>",
  "<![CDATA[<&]]]>",
  "&amp;",
  "&#x1F600;",
  "&ndash;",
  "&empty;",
  "]]",
  "\r\n\t",
  " > ;",
]

test "the pieces of any file join up to it" (picks: List<u8>) {
  body = picks.map(pick => spellings[Int(pick) % spellings.size]).join("")
  file = "<!DOCTYPE a SYSTEM 'a.dtd' [<!ENTITY empty ''><?p ] ?>]>\n<a>{body}</a>\n<!---->"
  expect sources(file).join("") == file
}

test "what can't be read whole is refused" {
  expect reason("") == "it isn't well-formed XML: no element found: line 1, column 0"
  expect reason("<a><b></a>") == "it isn't well-formed XML: mismatched tag: line 1, column 8"
  expect reason(concat(["<a>", [0xe9], "</a>"])).contains("can't decode byte 0xe9")
  expect reason(`<?xml version="1.0" encoding="x"?><a/>`).contains("unknown encoding")
  expect reason(`<!DOCTYPE a [<!ENTITY e "<b/>">]><a>&e;</a>`).contains("&e; holds markup")
  expect reason(`<!DOCTYPE a [<!ENTITY e SYSTEM "b.xml">]><a>&e;</a>`).contains("undefined entity")
}
