// Tells an item's number from a name that looks like one, in a link or at the start of an entry.
//
// A number with a capital, such as "3M", is a name in both places, with one exception in each:
// - In an entry, it's a number if a label or a bracket sets it apart (`is_author`).
// - In a link, it's a number if the target had it, as a "3A" to entry 3 is (`is_brand`). That
//   doesn't count if entry 3 is itself by "3M" (`known_number`).
import unicode
import ./document { Document, Word }
import ./items { Item }
import ./notation { Kind, Numeral }
import ./years { is_year }

// "X. Li" and "3M." are names, unless a label or a bracket sets them apart from the entry's text.
pub fn is_author(article: Document, numeral: Numeral) -> Bool {
  (word, next) = (article.words[numeral.at], article.words[numeral.at + 1])
  ((word.text == "X" and next.text == ".") or (word.kind == :digits and is_capital(next.text)))
    and notation.lead_of(article.words, numeral.at).start == numeral.at
    and not article.is_within(word.element, ["label"])
}

// The number that a link to this item can be trusted to mean, even where it looks like a name.
pub fn known_number(article: Document, item: Item) -> Int? {
  number = try item.old_number
  begins_its_name = item.kind == :reference
    and item.letter.is_empty()
    and item.wording(article).strip_prefix("{number}") is some(rest)
    and is_capital(rest)
  if begins_its_name { none } else { number }
}

// This goes by the first panel, so unlike `is_author`, it takes "3(M)" for a name too.
fn is_brand(numeral: Numeral, kind: Kind, is_known: Bool) -> Bool {
  kind == :reference and not is_known and is_capital(numeral.letter)
}

fn is_capital(text: Str) -> Bool { text.char_list().first() is some(c) and unicode.is_upper(c) }

// Finds the first number that a link prints for its target. The 2 of "Eurocode 2" isn't one. Nor
// are the year in "Lee (2019)" and the 3 of "3M", unless the targets are known to have those
// numbers.
pub fn first_in_link(article: Document, xref: Size, kind: Kind, known: [Int]) -> Numeral? {
  link = article.elements[xref]
  var follows_name = false
  for at in link.first_word..link.end_word {
    word = article.words[at]
    if word.xref == xref and notation.numeral_at(article.words, at) is some(numeral) {
      lead = notation.lead_of(article.words, at)
      is_marked = lead.caption == kind or match kind {
        :reference =>
          lead.bracket == "[" or (word.is_raised and not notation.is_exponent(article.words, at))
        :figure => false
        :equation => lead.bracket == "("
      }

      is_known = numeral.value is some(n) and known.has(n)
      is_name = is_brand(numeral, kind, is_known)
        or begins_name(article.words, numeral, kind)
        or (follows_name and not is_marked)
      if not is_name and (is_known or not is_year(numeral.value)) { return numeral }
    }

    if word.kind is :letters | :digits { follows_name = true }
  }

  none
}

// Whether a number runs on into the words of its link, as in "4-point test" or "X. Li".
fn begins_name(words: [Word], numeral: Numeral, kind: Kind) -> Bool {
  (number, lead) = (words[numeral.at], notation.lead_of(words, numeral.at))
  if lead.caption == kind or notation.joint_after(words, numeral, kind) is not none { return false }

  // As in "[2 pp. 4–9]".
  if lead.bracket == "[" and number.kind == :digits and words[numeral.at + 1].kind == :space {
    return false
  }

  for word in words[numeral.end..] {
    is_apart = word.xref != number.xref or word.is_raised != number.is_raised
    if is_apart or notation.is_opener(word) or notation.is_closer(word) { break }
    if notation.connector_named(word.text.lower_ascii()) is some(connector) and connector != :dash {
      break
    }

    if word.kind == :letters and not notation.is_panel(word) { return true }
  }

  false
}
