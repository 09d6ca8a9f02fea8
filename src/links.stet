// Works out which item each number in a link stands for. Where a link's target and its printed
// number disagree, the target is believed.
import unicode
import ./document { Document }
import ./entries
import ./items { Catalog }
import ./name_or_number
import ./naming
import ./notation { Joint, Kind, Numeral }
import ./report { Note, Unclear }
import ./years { is_year }

// A printed number, and the item that it stands for.
pub data Mention {
  numeral: Numeral,
  item: Size,
  joint: Joint? = none,        // what joins it to the number before
  middle: List<Size>? = none,  // if it ends a range, the items that the range hides
}

pub data Target { id: Text, item: Size }

// A link such as "Lee (2019)" has targets, but no mentions.
pub data Link {
  targets: List<Target>,
  mentions: List<Mention>,
  picked: List<Target> = [],  // the targets that stand for only some of an entry's works
}

// Both are by the <xref> element. A link to anything else, such as a table, is in neither.
pub data Links { to_items: Map<Size, Link> = Map(), broken: Set<Size> = Set() }

const wrong_number = "may hold a number that isn't its target's"

pub fn read(article: Document, catalog: Catalog, edit notes: List<Note>) -> Links {
  var links = Links {}
  for xref, element in article.elements {
    if element.name != "xref" { continue }
    ids = items.ids_in(element.attribute("rid") else "")
    missing = ids.filter(id => not catalog.elements_by_id.has(id))
    is_for_item = Kind.all.any(kind => element.attribute("ref-type") == kind.ref_type)
    if not missing.is_empty() or (ids.is_empty() and is_for_item) {
      links.broken.add(xref)
      why = if ids.is_empty() { "has no rid" } else { "names a missing id: {missing.join(" ")}" }
      notes.push(note(article, :unlinked, xref, why))
    }

    link = read_link(article, catalog, xref, ids) catch unclear {
      notes.push(note(article, :problem, xref, unclear.reason))
      continue
    }

    if link.targets.is_empty() {
      if disagrees_with_odd_label(article, catalog, xref, ids) {
        notes.push(note(article, :doubtful, xref, wrong_number))
      }

      continue
    }

    if link.mentions.is_empty() and shows_old_number(article, catalog, xref, link.targets) {
      notes.push(note(article, :doubtful, xref, "may hold its target's old number"))
    } else if link.mentions.is_empty()
        and shows_unread_number(article, catalog, xref, link.targets) {
      notes.push(note(article, :doubtful, xref, wrong_number))
    }

    links.to_items[xref] = link
  }

  links
}

fn note(article: Document, topic: report.Topic, xref: Size, text: Str) -> Note {
  place = article.elements[xref].open_tag
  report.note(article, topic, place, "the link \"{article.text_of(xref)}\" {text}")
}

fn shows_old_number(article: Document, catalog: Catalog, xref: Size, targets: [Target]) -> Bool {
  link = article.elements[xref]

  // Markup may cut a number into several words, or be all that parts two numbers.
  text = article.text_of(xref)
  pieces = article.words[link.first_word..link.end_word].map(word => word.text[..])
  plain =
    (pieces + unicode.split_where(text, c => not c.is_digit())).filter_map(piece => piece.to_int())
  (plain + raised_numbers(article, xref)).any(number => {
    targets.any(target => catalog.items[target.item].old_number == number)
  })
}

// The numbers that a link prints in raised characters, as "Lee³" does.
fn raised_numbers(article: Document, xref: Size) -> List<Int> {
  var numbers = List<Int>()
  for at in article.elements[xref].first_word..article.elements[xref].end_word {
    if article.words[at].kind == :raised_digits and not notation.is_exponent(article.words, at) {
      numbers.push(unicode.nfkc(article.words[at].text).to_int() else continue)
    }
  }

  numbers
}

// As in "Fig. S3", "[3.1]" or a number that markup has cut in two, but not in a name or a year.
fn shows_unread_number(article: Document, catalog: Catalog, xref: Size, targets: [Target]) -> Bool {
  (link, target) = (article.elements[xref], catalog.items[targets[0].item])
  words = article.words[link.first_word..link.end_word]
  if target.old_number is none { return false }
  if not raised_numbers(article, xref).is_empty() { return true }
  at = words.find_where(word => word.kind == :digits) else return false
  if words[..at].first_where(word => word.kind == :letters) is some(opening) {
    return notation.caption_named(opening.text.lower_ascii()) == target.kind
  }

  numeral = notation.numeral_at(article.words, link.first_word + at) else return true
  is_year(numeral.value)
    and catalog.items.any(item => item.kind == target.kind and item.old_number == numeral.value)
}

// A link to a label such as "Fig. 2 Test rig" is left alone, as the label is.
fn disagrees_with_odd_label(article: Document, catalog: Catalog, xref: Size, ids: [Text]) -> Bool {
  elements = ids.flat_map(id => catalog.elements_by_id.get(id) else [])
  labels = catalog.odd_labels.filter(label => elements.has(label.element))
  numbers = labels.flat_map(label => label.numbers)
  if numbers.is_empty() { return false }
  name_or_number.first_in_link(article, xref, labels[0].kind, numbers)?.value is some(shown)
    and not numbers.has(shown)
}

fn read_link(article: Document, catalog: Catalog, xref: Size, ids: [Text]) -> Link {
  ref_type = article.elements[xref].attribute("ref-type")
  var targets = List<Target>()
  for id in ids {
    elements = catalog.elements_by_id.get(id) else continue
    found = elements.filter_map(element => catalog.item_for(article, element, ref_type))
    item = found.first() else continue
    if elements.size > 1 {
      fail Unclear { reason: "names {id}, which is the id of several elements" }
    }

    targets.push_unique(Target { id, item })
  }

  silent = Link { targets, mentions: [] }
  first_target = targets.first() else return silent
  if article.elements[xref].parent is some(parent) and article.is_within(parent, ["xref"]) {
    fail Unclear { reason: "is inside another link" }
  }

  kind = catalog.items[first_target.item].kind
  known =
    targets.filter_map(target => name_or_number.known_number(article, catalog.items[target.item]))
  first = name_or_number.first_in_link(article, xref, kind, known) else return silent
  if targets.size < Set.of(ids).size or targets.any(each => catalog.items[each.item].kind != kind) {
    fail Unclear { reason: "has a target that isn't a numbered {kind.name}" }
  }

  var printed: List<Mention> = [Mention { numeral: first, item: first_target.item }]
  while notation.joint_after(article.words, printed[printed.size - 1].numeral, kind) is some(joint)
      and article.words[joint.next.at].xref == xref {
    printed.push(Mention { numeral: joint.next, item: first_target.item, joint })
  }

  // The entries of "12a,b" may get numbers that are far apart.
  is_lettered = targets.any(target => not catalog.items[target.item].letter.is_empty())
  if kind == :reference and is_lettered and printed.any(mention => mention.numeral.panels > 1) {
    fail Unclear { reason: "joins lettered entries, so give each its own link" }
  }

  var own = List<Size>()
  for target in targets { own.push_unique(target.item) }
  Link {
    targets,
    mentions: pair_in_order(catalog, printed, own) else pair_by_label(catalog, printed, own),
    picked: targets.filter(target => picks_works(article, catalog, targets, target)),
  }
}

// Whether a link's targets take in some of the works of this target's entry, and leave others out.
fn picks_works(article: Document, catalog: Catalog, targets: [Target], target: Target) -> Bool {
  entry = catalog.items[target.item]
  if entry.kind != :reference or entry.id(article) == target.id { return false }
  named = targets.map(each => catalog.elements_by_id[each.id][0])
  works = entries.works_in(article, entry.element)
  taken = works.count(work => {
    named.any(index => article.is_inside(index, work) or article.is_inside(work, index))
  })

  0 < taken < works.size
}

// If a link has a target for each number that it prints or hides, then its targets say it all.
fn pair_in_order(catalog: Catalog, printed: [Mention], own: [Size]) -> List<Mention>? {
  var numbers = List<Int?>(), widths = List<Size>()
  for at, mention in printed {
    var width: Size = 0
    if mention.joint is some(joint) and joint.may_be_range() {
      (low, high) = (try printed[at - 1].numeral.value, try mention.numeral.value)
      if not 0 < high - low <= own.size { return none }
      for hidden in low + 1..high { numbers.push(hidden) }
      width = high - low - 1
    }

    numbers.push(mention.numeral.value)
    widths.push(width)
  }

  if numbers.size != own.size { return none }

  // The targets may be listed in another order than their numbers are.
  matched =
    numbers.filter_map(number => own.first_where(item => catalog.items[item].old_number == number))
  ordered = if Set.of(matched).size == own.size { matched } else { copy own }
  var mentions = List<Mention>(), next = 0
  for at, mention in printed {
    is_range = mention.joint is some(joint) and joint.may_be_range()
    middle: List<Size>? = if is_range { copy ordered[next..next + widths[at]] } else { none }
    mentions.push(Mention { ..mention, item: ordered[next + widths[at]], middle })
    next += widths[at] + 1
  }

  mentions
}

// Otherwise the labels have to be believed, so at least one number must agree with a target's.
fn pair_by_label(catalog: Catalog, printed: [Mention], own: [Size]) -> List<Mention> {
  first = catalog.items[own[0]]
  if printed.size == 1 and own.all(item => catalog.items[item].unit == first.unit) {
    return printed
  }

  var mentions = List<Mention>(), agrees = false
  for mention in printed {
    matching = own.filter(item => catalog.items[item].old_number == mention.numeral.value)
    exact = matching.first_where(item => catalog.items[item].letter == mention.numeral.letter)
    item = exact else matching.first() else catalog.item_labeled(first.kind, mention.numeral)
    if not matching.is_empty() { agrees = true }
    mentions.push(Mention { ..mention, item })
  }

  if not agrees {
    fail Unclear { reason: "points to {naming.old_name(first)}, which it doesn't print" }
  }

  mentions
}
