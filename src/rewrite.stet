// Writes the new numbers into the labels and the citations.
import ./citations { Citation }
import ./document { Document }
import ./draft { Draft }
import ./items { Catalog }
import ./links { Links, Mention }
import ./notation { Kind, Numeral }
import ./splice { Edit }

type Writer {
  article: read Document,
  catalog: read Catalog,
  links: read Links,
  numbers: [Int],  // by item
  changes: Draft,
  new_ids: Map<Size, Text> = Map(),
  picked: Map<Size, List<Text>> = Map(),  // for the citation that's being written
  is_tight: Bool,                         // whether the article writes [1,2] and not [1, 2]
}

pub fn edits(
  article: Document,
  catalog: Catalog,
  found: Links,
  cited: [Citation],
  numbers: [Int],
) -> List<Edit> {
  commas = cited
    .filter(citation => citation.kind == :reference)
    .flat_map(citation => citation.mentions.filter_map(mention => mention.joint))
    .filter(joint => joint.connector == :comma)
  is_tight = commas.first() is some(comma) and comma.end == comma.sign + 1
  var writer = Writer { article, catalog, links: found, numbers, changes: Draft(article), is_tight }
  for index in 0..catalog.items.size { writer.write_label(index) }
  for citation in cited {
    if not citation.mentions.is_empty() { writer.write_citation(citation) }
  }

  fillers = Set.of(cited.flat_map(citation => citation.fillers))
  for element in 0..article.elements.size {
    prints_numbers = found.to_items.get(element) is some(link) and not link.mentions.is_empty()
    if not prints_numbers and not fillers.has(element) { writer.follow_merges(element) }
  }

  writer.changes.edits()
}

fn Writer.write_label(edit self, index: Size) {
  item = @catalog.items[index]
  match item.label {
    :printed(numeral) => @write_number(numeral, index, index)
    :blank(label) => @changes.prepend(label, @new_label(index))
    :missing => @changes.prepend(item.element, "<label>{@new_label(index)}</label>")
  }
}

// A new label is worded as the first one of its kind is.
fn Writer.new_label(self, index: Size) -> Text {
  kind = @catalog.items[index].kind
  var before: Text = kind.before_number, after: Text = kind.after_number
  model = @catalog.items.first_where(item => item.kind == kind and item.label is :printed(_))
  if model?.label is some(:printed(numeral)) {
    before = @source_of_words(notation.lead_of(@article.words, numeral.at).start, numeral.at)
    next = @article.words[numeral.end].text
    after = if next is "." | ":" | ")" | "]" { next } else { "" }
  }

  "{before}{@numbers[index]}{after}"
}

// The entry 12a gets a number to itself, so its letter goes. A figure's or an equation's stays.
fn Writer.write_number(edit self, numeral: Numeral, old_item: Size, new_item: Size) {
  @changes.replace_word(numeral.at, "{@numbers[new_item]}")
  item = @catalog.items[old_item]
  if item.kind == :reference and not item.letter.is_empty() {
    @changes.delete_words(numeral.at + 1, numeral.end)
  }
}

// Deals the citation's items out to its printed numbers, and to the dashes between them. If it
// named a work twice, there are more places than items, and the last ones go.
fn Writer.write_citation(edit self, citation: Citation) {
  for filler in citation.fillers { @changes.unwrap(filler) }
  @picked = @picked_works(citation)
  var shown = Map<Size, List<Size>>(), next = 0
  for at, mention in citation.mentions {
    word = @article.words[mention.numeral.at]
    if next == citation.items.size {
      @changes.delete_words(citation.mentions[at - 1].numeral.end, mention.numeral.end)
      if word.xref is some(xref) and not shown.has(xref) { @changes.unwrap(xref) }
      continue
    }

    if mention.middle is some(middle) {
      hidden = citation.items[next..citation.items.size - 1].first_items(middle.size)
      @write_middle(citation, citation.mentions[at - 1], mention, hidden, edit shown)
      next += hidden.size
    }

    item = citation.items[next]
    next += 1
    @write_number(mention.numeral, mention.item, item)
    if word.xref is some(xref) {
      shown.get_or_insert(xref, []).push(item)
    } else {
      @changes.replace(word.span, @new_link(item, "{@numbers[item]}"))
    }
  }

  for xref, shown_items in shown { @retarget(xref, shown_items) }
}

// By entry, the ids of its works, if a citation links to only some of them. Sorting may deal that
// entry to another link, and these have to go with it.
fn Writer.picked_works(self, citation: Citation) -> Map<Size, List<Text>> {
  var picked = Map<Size, List<Text>>(), whole = Set<Size>()
  for mention in citation.mentions {
    whole.extend(mention.middle else [])
    ids: List<Text> = match @article.words[mention.numeral.at].xref {
      some(xref) =>
        @links.to_items[xref].picked.filter(each => each.item == mention.item).map(each => each.id)
      none => []
    }

    if ids.is_empty() { whole.add(mention.item) }
    for id in ids { picked.get_or_insert(mention.item, []).push_unique(id) }
  }

  // An entry that's still printed twice wasn't sorted, so each of its links keeps its own works.
  picked.retain((item, _) => {
    not whole.has(item)
      and @catalog.kept(item) == item
      and citation.items.count(each => each == item) == 1
  })

  picked
}

// Replaces a range's dash with the numbers that it hid, in brackets if its ends have them.
fn Writer.write_middle(
  edit self,
  citation: Citation,
  first: Mention,
  last: Mention,
  hidden: [Size],
  edit shown: Map<Size, List<Size>>,
) {
  joint = last.joint else panic("a range's end is joined to its start")
  sign = @article.words[joint.sign]
  is_raised = @article.words[last.numeral.at].is_raised
  comma = if is_raised or (@is_tight and citation.kind == :reference) { "," } else { ", " }
  opener = @source_of_words(joint.end, last.numeral.at)
  closer = @source_of_words(first.numeral.end, joint.start)

  var text: Text = comma
  for item in hidden {
    letter = if citation.kind == :reference { "" } else { @catalog.items[item].letter }
    number = "{@numbers[item]}{letter}"
    if sign.xref is some(xref) and not citation.fillers.has(xref) {
      shown.get_or_insert(xref, []).push(item)  // Links can't nest.
      text.add("{opener}{number}{closer}{comma}")
    } else {
      text.add("{opener}{@new_link(item, number)}{closer}{comma}")
    }
  }

  @changes.delete_words(joint.start, joint.end)
  @changes.replace(
    sign.span,
    if is_raised and not sign.is_raised { "<sup>{text}</sup>" } else { text },
  )
}

fn Writer.source_of_words(self, start: Size, end: Size) -> Text {
  @article.words[start..end].map(word => word.span.of(@article.source)).join("")
}

fn Writer.new_link(edit self, item: Size, number: Str) -> Text {
  link_markup(@catalog.items[item].kind, @picked.get(item)?.join(" ") else @id_of(item), number)
}

pub fn link_markup(kind: Kind, id: Str, number: Str) -> Text {
  "<xref ref-type=\"{kind.ref_type}\" rid=\"{draft.escape(id)}\">{number}</xref>"
}

// Points a link at the items that it now prints. A target that's a panel of one stays as it is.
fn Writer.retarget(edit self, xref: Size, shown: [Size]) {
  targets = @links.to_items.get(xref)?.targets else []
  var ids = List<Text>()
  for printed in shown {
    if @picked.get(printed) is some(works) {
      ids.extend(works)
      continue
    }

    item = @catalog.kept(printed)
    same = targets.filter(target => target.item == item)
    if same.is_empty() { ids.push_unique(@id_of(item)) }
    for target in same { ids.push_unique(target.id) }
  }

  for target in targets {
    if @catalog.items[target.item].kind != :reference { ids.push_unique(target.id) }
  }

  if Set.of(ids) != Set.of(targets.map(target => target.id)) {
    @changes.set_attribute(xref, "rid", ids.join(" "))
  }
}

// Anything that points into an entry that's removed now points at the one that's kept.
fn Writer.follow_merges(edit self, element: Size) {
  old_ids = items.ids_in(@article.elements[element].attribute("rid") else return)
  var ids = List<Text>(), is_changed = false
  for id in old_ids {
    target = @catalog.elements_by_id.get(id)?.first()
    if target is some(named)
        and @catalog.item_for(@article, named, Kind.reference.ref_type) is some(item)
        and @catalog.kept(item) != item {
      ids.push_unique(@id_of(item))
      is_changed = true
    } else {
      ids.push_unique(id)
    }
  }

  if is_changed { @changes.set_attribute(element, "rid", ids.join(" ")) }
}

// An item that only a range cited may have no id that a link could name, so this gives it one.
fn Writer.id_of(edit self, cited: Size) -> Text {
  index = @catalog.kept(cited)
  item = @catalog.items[index]
  if item.id(@article) is some(id) and @catalog.elements_by_id[id].size == 1 { return id }
  if @new_ids.get(index) is some(id) { return id }
  fresh = @catalog.fresh_id(@article, index)
  @changes.set_attribute(item.element, "id", fresh)
  @new_ids[index] = fresh
  fresh
}
