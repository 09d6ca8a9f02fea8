// Gathers linked numbers into citations, such as [1, 3–5], and expands their ranges.
import ./connectors { Meaning }
import ./document { Document }
import ./items { Catalog }
import ./links { Links, Mention }
import ./naming
import ./notation { Joint, Kind, Lead, Numeral }
import ./ranges
import ./report { Note, Unclear }
import ./splice { Span }

pub data Citation {
  kind: Kind,
  span: Span,
  xref: Size,               // its first link
  mentions: List<Mention>,  // empty for a link that prints no number
  items: List<Size>,        // all that it refers to, in the order printed

  // Some publishers put an empty link in a range for each work that it hides, or link the dash.
  fillers: List<Size> = [],
}

// The order of the works in [7, 2] means nothing, but it may in "[7], [2]", in "[7, 2, p. 5]", and
// in "Figs. 7 and 2, respectively".
pub fn Citation.can_be_sorted(self, article: Document, catalog: Catalog) -> Bool {
  last = @mentions.last() else return false
  is_raised = article.words[last.numeral.at].is_raised
  is_plain_list = @mentions.all(mention => {
    has_part =
      not mention.numeral.letter.is_empty() and catalog.items[mention.item].letter.is_empty()
    is_listed = mention.joint is none
      or mention.middle is not none
      or (mention.joint is some(joint) and joint.connector == :comma and not joint.has_brackets)
    is_listed and not has_part and article.words[mention.numeral.at].is_raised == is_raised
  })

  after = article.words[notation.skip_spaces(article.words, last.numeral.end)]
  is_closed = notation.is_closer(after) or (is_raised and not after.is_raised)
  @kind == :reference and is_plain_list and is_closed
}

// Refuses each range such as "[3] through (5)", whose middle has no one kind of brackets to go in.
// This isn't part of `read`, which the audit uses too: a dash that stood for a comma may be between
// two links in the corrected article, as that of "[1–3] – (5)" is if the 3 was typed.
pub fn find_unlike_brackets(article: Document, citations: [Citation]) -> List<Note> {
  var notes = List<Note>()
  for citation in citations {
    for at in 1..citation.mentions.size {
      (first, last) = (citation.mentions[at - 1], citation.mentions[at])
      is_range = last.middle is not none or last.joint?.connector is some(:dash | :through)
      if is_range and notation.changes_brackets(article.words[first.numeral.end..last.numeral.at]) {
        range = quoted(article, first.numeral, last.numeral)
        place = article.span_of_words(first.numeral.end, last.numeral.at - 1)
        notes.push(report.note(article, :problem, place, "{range} {unlike_brackets}"))
      }
    }
  }

  notes
}

const unlike_brackets: Text = "is a range with one end in square brackets and the other in round "
  + "ones, so bracket them alike, or, if it's no range, put a comma between them"

data Reader { article: read Document, catalog: read Catalog, links: read Links }

// Returns the citations in the article's order.
pub fn read(
  article: Document,
  catalog: Catalog,
  found: Links,
  edit notes: List<Note>,
) -> List<Citation> {
  claim every at in 1..result.size { result[at - 1].span.start <= result[at].span.start }

  reader = Reader { article, catalog, links: found }
  var citations = List<Citation>(), done = Set<Size>(), remarks = List<Remark>()
  for xref, link in found.to_items {
    if done.has(xref) or link.mentions.is_empty() { continue }
    citation = reader.citation_from(xref, link.mentions[0], edit done, edit remarks) catch unclear {
      text = "the citation at \"{article.text_of(xref)}\" {unclear.reason}"
      notes.push(report.note(article, :problem, article.elements[xref].open_tag, text))
      continue
    }

    citations.push(citation)
  }

  notes.append(remarks.map(remark => remark.note(article)))

  // A link that prints no number is a citation by itself, unless it only fills a range.
  for xref, link in found.to_items {
    if done.has(xref) or not link.mentions.is_empty() { continue }
    targets = link.targets.map(target => target.item)
    (kind, span) = (catalog.items[targets[0]].kind, article.elements[xref].span())
    citations.push(Citation { kind, span, xref, mentions: [], items: targets })
  }

  citations.sort_by(citation => citation.span.start)

  // A citation that has been refused would be reported again here.
  if not notes.any(note => note.topic == :problem) {
    reader.refuse_unread_ranges(citations, edit notes)
  }

  citations
}

// Reads the citation whose first linked number is `first`, and adds its links to `done`.
fn Reader.citation_from(
  self,
  xref: Size,
  first: Mention,
  edit done: Set<Size>,
  edit remarks: List<Remark>,
) -> Citation {
  words = @article.words
  kind = @catalog.items[first.item].kind
  start = @first_mention(first, kind)
  if @end_of_earlier_list(start.numeral, kind) is some(before) {
    remarks.push(Remark { first: before, last: start.numeral, finding: :two_items })
  }

  var mentions: List<Mention> = [start], xrefs: List<Size> = [xref], fillers = List<Size>()
  var lead = notation.nearest_lead(words, start.numeral, kind)
  while notation.joint_after(words, mentions[mentions.size - 1].numeral, kind) is some(joint) {
    previous = mentions[mentions.size - 1]
    lead = lead.with_plural_of(words, previous.numeral)
    meaning = connectors.meaning(words, kind, lead, previous.numeral, joint)
    var next = @next_mention(joint, meaning, kind, lead) else {
      if meaning == :end_of_list {
        remarks.push(Remark { first: previous.numeral, last: joint.next, finding: :two_items })
      }

      break
    }

    if words[next.numeral.at].xref is some(link) {
      xrefs.push_unique(link)
      done.add(link)
    }

    next.middle = @middle_between(previous, next, meaning, edit remarks)
    if next.middle is not none {
      fillers.extend(@fillers_between(previous.numeral, next.numeral))
    }

    mentions.push(next)
  }

  done.extend(fillers)
  cited = mentions.flat_map(mention => (mention.middle else []) + [mention.item])
  @check_targets(xrefs + fillers, cited)
  span = @article.span_of_words(start.numeral.at, mentions[mentions.size - 1].numeral.at)
  Citation { kind, span, xref, mentions, items: cited, fillers }
}

// A citation begins at its first link, unless that ends a range whose start is typed.
fn Reader.first_mention(self, linked: Mention, kind: Kind) -> Mention {
  var first = linked
  while @typed_start(first.numeral, kind) is some(start) {
    first = Mention { numeral: start, item: @typed_item(start, kind) }
  }

  first
}

// Finds the 2 of "Figs. 1 and 2 to Fig. 5" from its 5.
fn Reader.end_of_earlier_list(self, numeral: Numeral, kind: Kind) -> Numeral? {
  (before, joint) = try notation.joint_before(@article.words, numeral, kind)
  lead = notation.nearest_lead(@article.words, before, kind)
  meaning = connectors.meaning(@article.words, kind, lead, before, joint)
  if meaning == :end_of_list { before } else { none }
}

// No link may lose a target.
fn Reader.check_targets(self, xrefs: [Size], cited: [Size]) {
  units = Set.of(cited.map(item => @catalog.items[item].unit))
  for xref in xrefs {
    for target in @links.to_items[xref].targets {
      item = @catalog.items[target.item]
      if not units.has(item.unit) {
        fail Unclear { reason: "links to {naming.old_name(item)}, which its numbers don't include" }
      }
    }
  }
}

// Returns none if the number after the joint isn't part of the citation.
fn Reader.next_mention(self, joint: Joint, meaning: Meaning, kind: Kind, lead: Lead) -> Mention? {
  numeral = joint.next
  if @article.words[numeral.at].xref is some(xref) and not @links.broken.has(xref) {
    return Mention { ..try @linked_mention(numeral, kind), joint }
  }

  // A typed number belongs if it ends a range, or begins one that ends in a link.
  item = if meaning == :range or @leads_to_link(numeral, kind, lead) {
    @typed_item(numeral, kind)
  } else if meaning == :range_if_numbered {
    @typed_item(numeral, kind) catch _ { return none }
  } else {
    return none
  }

  Mention { numeral, item, joint }
}

fn Reader.leads_to_link(self, typed: Numeral, kind: Kind, earlier: Lead) -> Bool {
  var numeral = typed, lead = earlier.with_plural_of(@article.words, typed)
  while notation.joint_after(@article.words, numeral, kind) is some(joint)
      and connectors.meaning(@article.words, kind, lead, numeral, joint) == :range {
    if @linked_mention(joint.next, kind) is not none { return true }
    numeral = joint.next
    lead = lead.with_plural_of(@article.words, numeral)
  }

  false
}

fn Reader.linked_mention(self, numeral: Numeral, kind: Kind) -> Mention? {
  link = try @links.to_items.get(try @article.words[numeral.at].xref)
  link.mentions.first_where(
    each => each.numeral == numeral and @catalog.items[each.item].kind == kind
  )
}

// Finds the start of a range whose first link is at its end, as in [3–<xref>5</xref>].
fn Reader.typed_start(self, end: Numeral, kind: Kind) -> Numeral? {
  words = @article.words
  (start, joint) = try notation.joint_before(words, end, kind)
  if words[start.at].xref is some(xref) and not @links.broken.has(xref) { return none }

  // The 2 of "Table 2–Fig. 4" or of "Eq. (2)–[4]" is the number of something else.
  lead = notation.nearest_lead(words, start, kind)
  caption = lead.caption else notation.lead_of(words, end.at).caption
  if caption is not none and lead.caption != kind { return none }
  if connectors.meaning(words, kind, lead, start, joint) == :range { start } else { none }
}

fn Reader.typed_item(self, numeral: Numeral, kind: Kind) -> Size {
  if @article.words[numeral.at].xref is not none {
    fail Unclear { reason: "is a range with a broken link at one end" }
  }

  @catalog.item_labeled(kind, numeral)
}

// Returns the items that two numbers of a citation hide, or none if they make no range.
fn Reader.middle_between(
  self,
  first: Mention,
  last: Mention,
  meaning: Meaning,
  edit remarks: List<Remark>,
) -> List<Size>? {
  if @is_within_one(first, last) { return none }

  // So far, `last.middle` has what a link's own targets say, and that outweighs its wording.
  match meaning {
    :list => return none
    :range | :range_if_linked | :range_if_numbered =>
      return last.middle else @expand(first, last, edit remarks)
    :end_of_list if not (last.middle else []).is_empty() => return last.middle
    :end_of_list | :two_items =>
      remarks.push(Remark { first: first.numeral, last: last.numeral, finding: :two_items })
  }

  none
}

// "Eqs. (3a)–(3c)" stays as it is, since those keep their letters and share one new number.
fn Reader.is_within_one(self, first: Mention, last: Mention) -> Bool {
  (start, end) = (@catalog.items[first.item], @catalog.items[last.item])
  first.numeral.value == last.numeral.value
    and (first.item == last.item or (start.kind != :reference and start.unit == end.unit))
}

fn Reader.expand(self, first: Mention, last: Mention, edit remarks: List<Remark>) -> List<Size> {
  middle = ranges.middle(@catalog, first, last) catch unclear {
    range = quoted(@article, first.numeral, last.numeral)
    fail Unclear { reason: "has the range {range}, which {unclear.reason}" }
  }

  if middle.gaps > 0 {
    remarks.push(Remark { first: first.numeral, last: last.numeral, finding: :gaps(middle.gaps) })
  }

  middle.items
}

fn Reader.fillers_between(self, first: Numeral, last: Numeral) -> List<Size> {
  @article.elements_between(first.at, last.at).filter(index => @links.to_items.has(index))
}

// What the authors should be told about two neighboring numbers.
data Remark { first: Numeral, last: Numeral, finding: Finding }
type Finding = two_items | gaps(Int)

fn Remark.note(self, article: Document) -> Note {
  (topic, text): (report.Topic, Text) = match @finding {
    :two_items => (:doubtful, "was read as two items, and not as a range")
    :gaps(count) =>
      (:unlinked, "hid {count.with_noun("number", "numbers")} that no label has, now left out")
  }

  place = article.span_of_words(@first.at, @last.at)
  report.note(article, topic, place, "{quoted(article, @first, @last)} {text}")
}

fn quoted(article: Document, first: Numeral, last: Numeral) -> Text {
  "\"{article.text_between(first.at, last.end)}\""
}

// A dash between two links is a range even if their numbers can't be read, as when the links are
// empty. Renumbering its ends would change its middle.
fn Reader.refuse_unread_ranges(self, citations: [Citation], edit notes: List<Note>) {
  var citation_of = Map<Size, Size>(), ends = List<End>()
  for index, citation in citations {
    for xref in citation.fillers + [citation.xref] { citation_of[xref] = index }
    for Mention { numeral, .. } in citation.mentions {
      if @article.words[numeral.at].xref is some(xref) {
        citation_of[xref] = index
      } else {
        ends.push(End { start: numeral.at, end: numeral.end, xref: none, citation: index })
      }
    }
  }

  for xref, element in @article.elements {
    if element.name != "xref" { continue }
    citation = citation_of.get(xref)
    ends.push(End { start: element.first_word, end: element.end_word, xref, citation })
  }

  ends.sort_by(each => (each.start, each.end))
  for at in 1..ends.size {
    (first, second) = (ends[at - 1], ends[at])
    if first.xref is none and second.xref is none and first.start == second.start {
      text = "one typed number is in two ranges"
      notes.push(report.note(@article, :problem, @article.words[first.start].span, text))
    }

    if first.citation != second.citation
        and first.end < second.start
        and notation.is_lone_dash(@article.words[first.end..second.start])
        and not @are_no_range(first, second) {
      text = "two links make a range, but they don't both print a plain number"
      line = @article.line_of(@article.words[first.end].span)
      place = @article.span_of_words(first.start, second.start)
      notes.push(Note { topic: :problem, line, place, text })
    }
  }
}

// A link, or a typed number that's to become one. Positions count words.
data End { start: Size, end: Size, xref: Size?, citation: Size? }

fn Reader.are_no_range(self, first: End, second: End) -> Bool {
  (some(one), some(other)) = (first.xref, second.xref)
    else return notation.changes_brackets(@article.words[first.end..second.start])

  @article.elements[one].attribute("ref-type") != @article.elements[other].attribute("ref-type")
    or @is_last_panel(one, other)
}

// Whether the second link is the "c" of "Fig. 3a–c".
fn Reader.is_last_panel(self, first: Size, second: Size) -> Bool {
  letter = @article.text_of(second).trim_chars(parentheses)
  letter.size == 1
    and letter[0].is_letter()
    and @units_of(second).all(unit => @units_of(first).has(unit))
}

const parentheses = ascii_set("()")

fn Reader.units_of(self, xref: Size) -> List<Size> {
  link = @links.to_items.get(xref) else return []
  link.targets.map(target => @catalog.items[target.item].unit)
}
