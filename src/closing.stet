// Closes up the consecutive references of a corrected article, so that [1, 2, 3] becomes [1–3].
import ./audit
import ./citations { Citation }
import ./document { Document }
import ./draft { Draft }
import ./halving
import ./items
import ./links { Mention }
import ./notation { Numeral }
import ./reading { Reading }
import ./report { Note }
import ./runs { Listed, Run }

// A citation's numbers, and the runs among them.
data Closing { mentions: List<Mention>, runs: List<Run> }

// Takes an article that `renumber.correct` has returned.
pub fn close_up(file: [u8]) -> List<u8> {
  // It has no failure that could become an exit code.
  claim succeeds

  // What's changed has passed the audit, against the reading of this very file.
  claim result == file or any audit.check(subject, closed) returned _ {
    closed == result and any document.read(source) returned parsed {
      source == file and identical(subject.article, parsed)
    }
  }

  var notes = List<Note>()
  article = document.read(file) catch _ { panic("the audit has read this file") }
  catalog = items.find(article, edit notes)
  corrected = reading.of(article, catalog, edit notes)

  bracketed = bracketed_numbers(corrected.article)
  needed = needed_links(corrected)
  var closings = corrected.citations.filter_map(
    citation => closing_of(corrected.article, bracketed, needed, citation)
  )

  // This mustn't change the exit code, so a citation that fails the audit stays written out.
  while not closings.is_empty() {
    if audited(corrected, closings) is some(closed) { return closed }
    cause = halving.first_refused(
      closings.size,
      count => audited(corrected, closings[..count]) is not none,
    )
    _ = closings.remove(cause)
  }

  file
}

// Returns the file with these citations closed up, if it still reads as it did.
fn audited(corrected: Reading, closings: [Closing]) -> List<u8>? {
  closed = with_ranges(corrected, closings)
  audit.check(corrected, closed) catch _ { return none }
  closed
}

// The links that a range couldn't stand for: something names them, or they point to only some of an
// entry's works.
fn needed_links(corrected: Reading) -> Set<Size> {
  var names = Set<Text>(), needed = Set<Size>()
  for element in corrected.article.elements {
    for attribute, value in element.attributes {
      if attribute != "id" { names.extend(items.ids_in(value.trim_prefix("#"))) }
    }
  }

  for xref, link in corrected.links.to_items {
    is_named = corrected.article.elements[xref].attribute("id") is some(id) and names.has(id)
    if is_named or not link.picked.is_empty() { needed.add(xref) }
  }

  needed
}

fn closing_of(
  article: Document,
  bracketed: Set<Size>,
  needed: Set<Size>,
  citation: Citation,
) -> Closing? {
  // Only references are closed up, and a range's ends print numbers that are at least two apart.
  claim if result is some(closing) {
    citation.kind == :reference and every run in closing.runs {
      closing.mentions.get(run.first)?.numeral.value is some(low)
        and closing.mentions.get(run.last)?.numeral.value is some(high)
        and high - low >= 2
    }
  }

  if citation.kind != :reference { return none }
  mentions = citation.mentions
  found = runs.find(List.filled_by(mentions.size, at => {
    numeral = mentions[at].numeral
    Listed {
      number: numeral.value else panic("a corrected citation has no placeholder"),
      is_joined: at > 0 and can_join(article, bracketed, needed, mentions[at - 1].numeral, numeral),
    }
  }))

  if found.is_empty() { none } else { Closing { mentions, runs: found } }
}

// Whether two neighbors are plain linked numbers in one pair of brackets or one superscript, with
// just a comma between them.
fn can_join(
  article: Document,
  bracketed: Set<Size>,
  needed: Set<Size>,
  first: Numeral,
  next: Numeral,
) -> Bool {
  is_raised = article.words[next.at].is_raised
  [first, next].all(
    each => each.panels == 0 and article.words[each.at].xref is some(xref) and not needed.has(xref)
  )
    and article.text_between(first.end, next.at) == ","
    and article.words[first.at..next.at].all(word => word.is_raised == is_raised)
    and (is_raised or bracketed.has(next.at))
    and not has_link_between(article, first, next)
}

// In a range, an empty link or a linked comma would be taken for one of the works that it hides. A
// link to anything else, such as a footnote, is no filler, but it ends a run too.
fn has_link_between(article: Document, first: Numeral, next: Numeral) -> Bool {
  article.elements_between(first.at, next.at).any(index => article.elements[index].name == "xref")
}

// A bracket or a block that has yet to close, and the numbers directly in it. All count words.
data Opening { at: Size, numbers: List<Size> = [] }

// Returns the numbers that are between two brackets of their own block. So a footnote's aren't in
// the brackets around the footnote, and a formula's bracket closes none in the prose.
fn bracketed_numbers(article: Document) -> Set<Size> {
  var bracketed = Set<Size>(), open = List<Opening>()
  for at, word in article.words {
    element_start = article.elements[word.element].first_word
    if word.kind == :boundary and at != element_start {
      open.truncate(open.partition_point(opening => opening.at < element_start))
    } else if word.kind == :boundary or notation.is_opener(word) {
      open.push(Opening { at })
    } else if word.kind == :digits {
      open[open.size - 1].numbers.push(at)
    } else if notation.is_closer(word)
        and notation.is_opener(article.words[open[open.size - 1].at]) {
      bracketed.extend(open.remove(open.size - 1).numbers)
    }
  }

  bracketed
}

fn with_ranges(corrected: Reading, closings: [Closing]) -> List<u8> {
  var changes = Draft(corrected.article)
  for closing in closings {
    for run in closing.runs {
      (first, last) = (closing.mentions[run.first].numeral, closing.mentions[run.last].numeral)
      write_dash(corrected.article, first, last, edit changes)
    }

    unlink_middles(corrected, closing, edit changes)
  }

  corrected.article.edited(changes.edits())
}

// Replaces the words between a run's ends with a dash, outside their links if there's room.
fn write_dash(article: Document, first: Numeral, last: Numeral, edit changes: Draft) {
  between = article.words[first.end..last.at]
  end_links = [article.words[first.at].xref, article.words[last.at].xref]
  dash = first.end + (between.find_where(word => not end_links.has(word.xref)) else 0)

  // An encoding that has no dash needs an entity for it, which CDATA can't hold.
  leaves_cdata =
    article.words[dash].is_in_cdata and not article.encoding.lower_ascii().starts_with("utf")
  changes.delete_words(first.end, last.at)
  changes.replace_word(dash, if leaves_cdata { "]]>–<![CDATA[" } else { "–" })

  // The markup that this leaves empty goes too, unless something may point at it.
  for word in between {
    var index = word.element
    loop {
      element = article.elements[index]
      if [first.at, dash, last.at].any(at => element.first_word <= at < element.end_word) { break }
      if element.attribute("id") is none { changes.unwrap(index) }
      index = element.parent else panic("<article> holds every word")
    }
  }
}

// A link keeps the targets of the numbers that it still prints, and of the runs that it holds
// whole.
fn unlink_middles(corrected: Reading, closing: Closing, edit changes: Draft) {
  xrefs = closing.mentions.map(mention => corrected.article.words[mention.numeral.at].xref)
  var is_kept = List.filled(xrefs.size, true), losers = Set<Size>()
  for run in closing.runs {
    if xrefs[run.first] == xrefs[run.last] { continue }
    for at in run.first + 1..run.last {
      is_kept[at] = false
      losers.add(xrefs[at] else panic("a run's numbers are linked"))
    }
  }

  var kept = Set<(Size?, Size)>()
  for at, mention in closing.mentions {
    if is_kept[at] { kept.add((xrefs[at], mention.item)) }
  }

  for xref in losers {
    targets = corrected.links.to_items[xref].targets.filter(target => kept.has((xref, target.item)))
    if targets.is_empty() {
      changes.unwrap(xref)
    } else {
      changes.set_attribute(xref, "rid", targets.map(target => target.id).join(" "))
    }
  }
}
