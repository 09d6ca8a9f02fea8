// Reads XML with Python's xml.etree.ElementTree. etree.py answers the port.

// What a piece of the file is.
pub type Role =
  | open(Tag)     // a start tag
  | close         // an end tag. After `<a/>` there's one with an empty source.
  | text          // characters that stand for themselves
  | entity(Text)  // such as `&ndash;`, with the characters that it stands for
  | hidden        // a comment, a declaration or anything else that a reader doesn't see

// The names have no namespace.
pub data Tag { name: Text, attributes: Map<Text, Text> }
pub data Piece { source: Text, role: Role }

// Joining the pieces' sources gives the whole file, so it can be written back as it was typed.
pub data Parsed { encoding: Text, pieces: List<Piece> }

pub data Unreadable { reason: Text }

pub port Etree {
  parse(file: [u8]) readonly -> Parsed fails Unreadable
  encode(source: Str, encoding: Str) readonly -> List<u8>
}
