// Links the numbers that were only typed, as an author would by hand. The result is an article like
// any other, which has yet to be corrected.
import ./document { Document }
import ./draft { Draft }
import ./halving
import ./items { Catalog }
import ./linkable
import ./notation { Kind, Numeral }
import ./reading { Reading }
import ./renumber
import ./report { Note }
import ./rewrite
import ./splice { Span }
import ./trial { Proposal }
import ./typed { Phrase }

// There's a note for each phrase that was linked, with the numbers that its items are to get.
pub data Linked { file: List<u8>, notes: List<Note> }

// A quotation that was to be kept is no phrase's.
pub data NoSuchPhrase { quotation: Text }

// `keep` has the quotations of phrases that are to stay typed.
pub fn link(file: [u8], keep: [Text]) -> Linked {
  // Each linked phrase has one note, wasn't to be kept, and points at what its numbers meant.
  claim if succeeds {
    any with_links(subject, chosen, _) returned written {
      written == result.file and result.notes.size == chosen.size and every proposal in chosen {
        has_right_targets(subject.catalog, proposal) and not keep.has(proposal.phrase.quotation)
      }
    }
  }

  // No link is made in a formula.
  claim before with_links(subject, chosen, _) {
    every proposal in chosen {
      linkable.is_outside_formulas(subject.article, proposal.phrase)
    }
  }

  unlinked = renumber.understand(document.read(file))
  original = unlinked.original
  Reading { article, catalog, .. } = original
  phrases = typed.phrases(article, catalog, original.citations, original.numbers)
  for quotation in keep {
    if not phrases.any(phrase => phrase.quotation == quotation) { fail NoSuchPhrase { quotation } }
  }

  var proposals = linkable.among(original, phrases)
    .filter(phrase => not keep.has(phrase.quotation))
    .filter_map(phrase => propose(original, phrase))
  ids = ids_of_targets(original, proposals)

  // All are tried at once. One refusal can hide another, and taking out a link can change how its
  // neighbor reads, so the rest are tried again.
  loop {
    invariant every proposal in proposals {
      has_right_targets(catalog, proposal) and not keep.has(proposal.phrase.quotation)
    }

    linked = with_links(original, proposals, ids)
    understood = renumber.understand(document.read(linked))
    sound = trial.sound(proposals, original, understood)
    if sound.size < proposals.size {
      proposals = sound
    } else if not understood.can_be_rewritten() and unlinked.can_be_rewritten() {
      // A few refusals, such as the audit's, name no phrase.
      cause = halving.first_refused(proposals.size, count => {
        fewer = with_links(original, proposals[..count], ids)
        renumber.understand(document.read(fewer)).can_be_rewritten()
      })

      _ = proposals.remove(cause)
    } else {
      numbers = understood.original.numbers
      notes = proposals.map(proposal => proposal.phrase.note(article, catalog, numbers, :linked))
      return Linked { file: linked, notes }
    }
  }
}

// Every typed number of the phrase has a target, which had that number.
spec fn has_right_targets(catalog: Catalog, proposal: Proposal) -> Bool {
  proposal.items.size == proposal.phrase.unlinked.size
    and every at, numeral in proposal.phrase.unlinked {
      items.had_number(catalog, proposal.items[at], proposal.phrase.kind, numeral)
    }
}

fn propose(original: Reading, phrase: Phrase) -> Proposal? {
  claim if result is some(proposal) {
    proposal.phrase == phrase and has_right_targets(original.catalog, proposal)
  }

  var targets = List<Size>()
  for numeral in phrase.unlinked { targets.push(try sole_item(original, phrase.kind, numeral)) }

  // A link to an id that's used twice is refused, and a new id would quietly settle what the
  // article's other links to it mean.
  ids = targets.filter_map(index => original.catalog.items[index].id(original.article))
  if ids.any(id => original.catalog.elements_by_id[id].size > 1) { return none }
  Proposal { phrase, items: targets }
}

// The one item that had a number. A label such as "Fig. 2 Test rig" may show it on another.
fn sole_item(original: Reading, kind: Kind, numeral: Numeral) -> Size? {
  claim if result is some(item) { items.had_number(original.catalog, item, kind, numeral) }

  index = original.catalog.item_labeled(kind, numeral) catch _ { return none }
  (element, number) = (original.catalog.items[index].element, try numeral.value)
  is_shared = original.catalog.odd_labels.any(label => {
    label.kind == kind
      and label.numbers.has(number)
      and not original.article.is_inside(label.element, element)
  })

  if is_shared { none } else { index }
}

// Returns them by item.
fn ids_of_targets(original: Reading, proposals: [Proposal]) -> Map<Size, Text> {
  Reading { article, catalog, .. } = original
  targets = Set.of(proposals.flat_map(proposal => proposal.items)).keys()
  Map.of(
    targets,
    index => (index, catalog.items[index].id(article) else catalog.fresh_id(article, index)),
  )
}

// A link holds whole words and no line break, so every word keeps its index and its line.
fn with_links(original: Reading, proposals: [Proposal], ids: Map<Size, Text>) -> List<u8> {
  Reading { article, catalog, .. } = original
  var changes = Draft(article), targets = Set<Size>()
  for proposal in proposals {
    for at, numeral in proposal.phrase.unlinked {
      (span, item) = (span_to_link(article, numeral), proposal.items[at])
      changes.replace(
        span,
        rewrite.link_markup(proposal.phrase.kind, ids[item], span.of(article.source)),
      )
      targets.add(item)
    }
  }

  for item in targets {
    changes.set_attribute(catalog.items[item].element, "id", ids[item])
  }

  article.edited(changes.edits())
}

// The digits, and the letter of "3b" if there's no markup before it.
fn span_to_link(article: Document, numeral: Numeral) -> Span {
  (digits, next) = (article.words[numeral.at].span, article.words[numeral.at + 1])
  has_letter = numeral.panels > 0 and next.kind == :letters and next.span.start == digits.end
  if has_letter { digits.through(next.span) } else { digits }
}
