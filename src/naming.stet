// How the report and the refusals speak of an item.
import unicode
import ./document { Document }
import ./items { Item }

// Names an item as the original article does.
pub fn old_name(item: Item) -> Text {
  number = item.old_number else return "unnumbered {item.kind.name}"
  "{item.kind.name} {number}{item.letter}"
}

// A reference such as 12a gets a number to itself, so it loses its letter.
pub fn new_name(item: Item, number: Int) -> Text {
  "{item.kind.name} {number}{if item.kind == :reference { "" } else { item.letter }}"
}

// The start of an item's text, after a colon, for a person to know it by.
pub fn summary(article: Document, item: Item) -> Text {
  text = item.wording(article)
  if text.is_empty() or item.kind == :equation { "" } else { ": {unicode.truncate(text, 70)}" }
}
