"""The Python side of etree.stet.

ElementTree decides whether a file is well formed, and what its tags and entities mean. It doesn't
keep a file's spelling, such as the doctype, the prefixes and the quotes, so each thing that it
finds is paired here with the text that it came from.
"""
from __future__ import annotations

import codecs
import re
import xml.etree.ElementTree as ElementTree
from html.entities import html5

from stet import Parsed, Piece, Role, Tag, Unreadable

QUOTED = r""""[^"]*+"|'[^']*+'"""
COMMENT = r"<!--.*?-->|<\?.*?\?>"

# This is only applied to a file that ElementTree has accepted.
PIECE = re.compile(
    rf"""(?P<text>[^<&]+)
      | (?P<entity>&[^;]+;)
      | (?P<close></[^>]+>)
      | (?P<comment>{COMMENT})
      | <!\[CDATA\[(?P<cdata>.*?)\]\]>
      | (?P<doctype><!DOCTYPE(?:{QUOTED}|\[(?:{COMMENT}|{QUOTED}|[^\]])*+\]|[^>])*+>)
      | (?P<open><(?:[^>"']++|{QUOTED})*+>)""",
    re.DOTALL | re.VERBOSE,
)


def encoding_of(file):
    if file.startswith(codecs.BOM_UTF16_LE):
        return "utf-16-le"
    if file.startswith(codecs.BOM_UTF16_BE):
        return "utf-16-be"
    declared = re.match(rb"""<\?xml[^>]*\sencoding\s*=\s*["']([\w.-]+)""", file)
    return declared[1].decode() if declared else "utf-8"


def read_tree(source):
    """Parses without the JATS DTD, whose characters, such as &ndash;, are nearly all HTML's too."""
    parser = ElementTree.XMLParser()

    # An entity that stands for another file stays undefined, since it could hide citations.
    declared = set(re.findall(r"<!ENTITY\s+([\w.-]+)\s+(?:SYSTEM|PUBLIC)", source))
    for name in set(re.findall(r"&([\w.-]+);", source)) - declared:
        parser.entity[name] = html5.get(f"{name};", f"&{name};")
    return ElementTree.fromstring(source, parser)


def entity_meanings(matches):
    """Asks ElementTree what each entity stands for, under the file's own doctype."""
    doctype = "".join(match[0] for match in matches if match.lastgroup == "doctype")
    entities = sorted({match[0] for match in matches if match.lastgroup == "entity"})
    holders = read_tree(f"{doctype}<all>{''.join(f'<one>{entity}</one>' for entity in entities)}</all>")
    for entity, holder in zip(entities, holders):
        if len(holder) > 0:
            raise Unreadable(f"the entity {entity} holds markup, so write it out first")
    return {entity: holder.text or "" for entity, holder in zip(entities, holders)}


def local(name):
    return name.rpartition("}")[2]


def pieces_of(source):
    elements = read_tree(source).iter()
    matches = list(PIECE.finditer(source))
    meanings = entity_meanings(matches)
    for match in matches:
        match match.lastgroup:
            case "text":
                yield Piece(match[0], Role.text)
            case "entity":
                yield Piece(match[0], Role.entity(meanings[match[0]]))
            case "open":
                element = next(elements)
                attributes = {local(name): value for name, value in element.items()}
                yield Piece(match[0], Role.open(Tag(local(element.tag), attributes)))
                if match[0].endswith("/>"):
                    yield Piece("", Role.close)
            case "close":
                yield Piece(match[0], Role.close)
            case "cdata":
                yield Piece("<![CDATA[", Role.hidden)
                yield Piece(match["cdata"], Role.text)
                yield Piece("]]>", Role.hidden)
            case _:
                yield Piece(match[0], Role.hidden)


def parse(file: bytes) -> Parsed:
    encoding = encoding_of(file)
    try:
        source = file.decode(encoding)
        if source.encode(encoding) != file:
            raise Unreadable(f"it can't be written back unchanged in {encoding}, so save it as UTF-8")
        pieces = list(pieces_of(source))

        # The audit reads both articles this way, so it wouldn't miss text that no piece had.
        if "".join(piece.source for piece in pieces) != source:
            raise Unreadable("some of its markup can't be copied exactly")
        return Parsed(encoding, pieces)
    except (ElementTree.ParseError, UnicodeError, LookupError) as error:
        raise Unreadable(f"it isn't well-formed XML: {error}") from error


def encode(source: str, encoding: str) -> bytes:
    return source.encode(encoding, "xmlcharrefreplace")
