// Judges new links by how the article reads once it has them. Words and items have the same indexes
// in both readings.
import ./changes
import ./citations { Citation }
import ./document { Document, Word }
import ./links { Mention }
import ./notation
import ./reading { Reading }
import ./renumber { Understood }
import ./splice { Span }
import ./typed { Phrase }

// `items` has the target of each of the phrase's unlinked numbers.
pub data Proposal { phrase: Phrase, items: List<Size> }

// Returns those whose links are read as they were meant, with no refusal or doubt.
pub fn sound(proposals: [Proposal], original: Reading, linked: Understood) -> List<Proposal> {
  claim every proposal in result { proposals.has(proposal) }

  doubted = doubted_words(linked)
  added = added_mentions(original, linked.original)
  proposals.filter(proposal => {
    proposal.phrase.unlinked.filter_map(numeral => added.get(numeral.at)) == proposal.items
      and not proposal.phrase.numerals.any(numeral => doubted.has(numeral.at))
  })
}

fn doubted_words(linked: Understood) -> Set<Size> {
  var doubted = Set<Size>()
  for note in linked.notes + changes.find(linked.original) {
    if note.topic is :problem | :doubtful | :changed {
      doubted.extend(words_at(linked.original.article, note.place))
    }
  }

  doubted
}

// A place that ends in a link, or at its start tag, takes in the rest of that link.
fn words_at(article: Document, place: Span) -> List<Size> {
  var found = List<Size>()
  first = article.words.partition_point(word => word.span.start < place.start)
  for at in first..article.words.size {
    word = article.words[at]
    opening = if word.xref is some(xref) { article.elements[xref].open_tag } else { word.span }
    if opening.start >= place.end { break }
    found.push(at)
  }

  found
}

// Returns the item of each new link, by its word, but none from a citation that was refused or
// that has changed in any other way.
fn added_mentions(original: Reading, linked: Reading) -> Map<Size, Size> {
  var earlier = Map<Size, List<Mention>>(), added = Map<Size, Size>()
  for citation in original.citations {
    if citation.mentions.first() is some(first) { earlier[first.numeral.at] = citation.mentions }
  }

  for citation in linked.citations {
    if runs_into_next(linked, citation, earlier) { continue }
    for mention in additions(linked.article.words, citation.mentions, earlier) else continue {
      added[mention.numeral.at] = mention.item
    }
  }

  added
}

// In "Ref. (1), [2 to <xref>4</xref>]", a link on the 1 is a citation by itself only until the
// range is written out. The audit would refuse that too, but it's slow to trace.
fn runs_into_next(linked: Reading, citation: Citation, earlier: Map<Size, List<Mention>>) -> Bool {
  last = citation.mentions.last() else return false
  joint = notation.joint_after(linked.article.words, last.numeral, citation.kind) else return false
  next = earlier.get(joint.next.at) else return false
  linked.catalog.items[next[0].item].kind == citation.kind
}

// Returns a citation's new links, if all the rest of it is whole citations of the original.
// `earlier` has the mentions of each of those, by its first word.
fn additions(
  words: [Word],
  mentions: [Mention],
  earlier: Map<Size, List<Mention>>,
) -> List<Mention>? {
  var added = List<Mention>(), at: Size = 0
  while mentions.get(at) is some(mention) {
    if at > 0 and is_range_across_brackets(words, mentions[at - 1], mention) { return none }
    if earlier.get(mention.numeral.at) is some(whole) {
      if mention.item != whole[0].item or not mentions[at + 1..].starts_with(whole[1..]) {
        return none
      }

      at += whole.size
    } else {
      if words[mention.numeral.at].xref is none { return none }
      added.push(mention)
      at += 1
    }
  }

  added
}

// The dash of "(1) – [3]" stood for a comma while one of its numbers was typed.
fn is_range_across_brackets(words: [Word], first: Mention, last: Mention) -> Bool {
  between = words[first.numeral.end..last.numeral.at]
  (last.middle is not none or between.any(notation.is_dash)) and notation.changes_brackets(between)
}
