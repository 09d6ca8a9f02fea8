// An article as it's understood: its items, what cites them, and the numbers that they should have.
part proofs/reading

import ./citations { Citation }
import ./document { Document }
import ./items { Catalog, Item }
import ./links { Links }
import ./notation { Kind }
import ./numbering { Appearance }
import ./overlooked
import ./report { Note }

pub data Reading {
  article: Document,
  catalog: Catalog,
  links: Links,
  citations: List<Citation>,
  linked: List<Appearance>,  // the units that the text cites, in its order
  numbers: List<Int>,        // by item
}

const figure_names: List<Text> = ["fig", "fig-group"]

pub fn of(take article: Document, take catalog: Catalog, edit notes: List<Note>) -> Reading {
  claim identical(result.article, article) and identical(result.catalog, catalog)
  claim has_no_gaps(result.catalog, result.numbers)
  claim is_one_number_each(result.catalog, result.numbers)

  // The mentions are all that the citations refer to, in the article's order.
  claim every at in 1..result.citations.size {
    result.citations[at - 1].span.start <= result.citations[at].span.start
  }

  claim result.linked
    == result.citations.flat_map(citation => mentions_in(article, catalog, citation))
  claim follows_first_mention(result.catalog, result.linked, result.numbers)
  claim follows_links_ahead(result.article, result.catalog, result.linked, result.numbers)

  // An equation gets a lower number than any that's neither displayed nor cited until after it.
  claim every index, item in result.catalog.items {
    every later_index, later in result.catalog.items {
      if item.kind == :equation
          and later.kind == :equation
          and is_shown_after(
            result.article,
            result.catalog,
            later.unit,
            start_of(result.article, item),
          )
          and is_cited_after(result, later.unit, item) {
        result.numbers[index] < result.numbers[later_index]
      }
    }
  }

  found = links.read(article, catalog, edit notes)
  cited = citations.read(article, catalog, found, edit notes)

  // A citation that has been refused would be reported again here.
  if not notes.any(note => note.topic == :problem) {
    notes.append(overlooked.find(article, catalog, found, cited))
  }

  linked = linked_units(article, catalog, cited)
  numbers = new_numbers(article, catalog, linked)

  // A unit that's only cited after an item is only mentioned after it.
  prove every item in catalog.items {
    every later in catalog.items {
      if every citation in cited {
        if cites(catalog, citation, later.unit) { start_of(article, item) < citation.span.start }
      } {
        numbering.is_only_after(linked, later.unit, start_of(article, item))
      }
    }
  }

  Reading { article, catalog, links: found, citations: cited, linked, numbers }
}

// Returns the units that nothing cites.
pub fn Reading.uncited(self) -> List<Size> {
  claim every index, item in @catalog.items {
    result.has(index) == (item.unit == index and every link in @linked { link.thing != index })
  }

  cited = Set.of(@linked.map(link => link.thing))
  var units = List<Size>()
  for index, item in @catalog.items {
    if item.unit == index and not cited.has(index) { units.push(index) }
  }

  units
}

// Each kind's numbers run from one without gaps.
pub spec fn has_no_gaps(catalog: Catalog, numbers: [Int]) -> Bool {
  numbers.size == catalog.items.size
    and every index, item in catalog.items { is_next(catalog, numbers, item.kind, numbers[index]) }
}

// Whether a number is 1, or follows one that an item of this kind has.
spec fn is_next(catalog: Catalog, numbers: [Int], kind: Kind, number: Int) -> Bool {
  number == 1
    or (number > 1 and any before, item in catalog.items {
      item.kind == kind and numbers.get(before) == number - 1
    })
}

// Two items of a kind share a number just if they're one work, or parts such as (3a) and (3b).
pub spec fn is_one_number_each(catalog: Catalog, numbers: [Int]) -> Bool {
  numbers.size == catalog.items.size and every a, one in catalog.items {
    every b, other in catalog.items {
      if one.kind == other.kind { (numbers[a] == numbers[b]) == (one.unit == other.unit) }
    }
  }
}

// A reference or a figure gets a lower number than any of its kind that hasn't been mentioned yet,
// or never is.
pub spec fn follows_first_mention(catalog: Catalog, linked: [Appearance], numbers: [Int]) -> Bool {
  numbers.size == catalog.items.size and every a, one in catalog.items {
    every b, later in catalog.items {
      if one.kind != :equation
          and later.kind == one.kind
          and numbering.is_listed_first(linked, one.unit, later.unit) {
        numbers[a] < numbers[b]
      }
    }
  }
}

// A cited equation gets a lower number than any that's neither displayed nor cited until later.
pub spec fn follows_links_ahead(
  article: Document,
  catalog: Catalog,
  linked: [Appearance],
  numbers: [Int],
) -> Bool {
  numbers.size == catalog.items.size and every link in linked {
    every index, later in catalog.items {
      if catalog.items.get(link.thing)?.kind == :equation
          and later.kind == :equation
          and is_shown_after(article, catalog, later.unit, link.at)
          and numbering.is_only_after(linked, later.unit, link.at) {
        numbers[link.thing] < numbers[index]
      }
    }
  }
}

// What a citation mentions: nothing if it's in the bibliography, and no item that it's inside.
// A figure's parts count as one.
spec fn mentions_in(article: Document, catalog: Catalog, citation: Citation) -> [Appearance] {
  if document.lies_within(article, citation.xref, ["ref"]) { return [] }
  citation.items.flat_map(index => mention_of(article, catalog, citation, index))
}

spec fn mention_of(
  article: Document,
  catalog: Catalog,
  citation: Citation,
  index: Int,
) -> [Appearance] {
  item = catalog.items.get(index) else return []
  if encloses(article, item, citation.xref) { return [] }
  is_in_other_part = document.lies_within(article, citation.xref, figure_names)
    and any part in catalog.items {
      part.unit == item.unit and encloses(article, part, citation.xref)
    }

  if is_in_other_part { [] } else { [Appearance { thing: item.unit, at: citation.span.start }] }
}

spec fn encloses(article: Document, item: Item, element: Int) -> Bool {
  item.element <= element < (article.elements.get(item.element)?.end else 0)
}

spec fn are_units(catalog: Catalog, linked: [Appearance]) -> Bool {
  every link in linked { catalog.items.get(link.thing)?.unit == link.thing }
}

// Whether just the units of one kind have numbers.
spec fn has_units_of(catalog: Catalog, kind: Kind, by_unit: Map<Int, Int>) -> Bool {
  (every item in catalog.items {
    if item.kind == kind { by_unit.has(item.unit) }
  }) and every unit, _ in by_unit { is_unit_of(catalog, kind, unit) }
}

spec fn is_unit_of(catalog: Catalog, kind: Kind, unit: Int) -> Bool {
  catalog.items.get(unit) is some(item) and item.kind == kind and item.unit == unit
}

spec fn start_of(article: Document, item: Item) -> Int {
  article.elements.get(item.element)?.open_tag.start else 0
}

// Whether all of a unit's displays begin after a place.
spec fn is_shown_after(article: Document, catalog: Catalog, unit: Int, at: Int) -> Bool {
  every part in catalog.items {
    if part.unit == unit { at < start_of(article, part) }
  }
}

// Whether all of a unit's citations begin after an item does.
spec fn is_cited_after(subject: Reading, unit: Int, item: Item) -> Bool {
  every citation in subject.citations {
    if cites(subject.catalog, citation, unit) {
      start_of(subject.article, item) < citation.span.start
    }
  }
}

spec fn cites(catalog: Catalog, citation: Citation, unit: Int) -> Bool {
  any index in citation.items { catalog.items.get(index)?.unit == unit }
}

// A caption that names its own figure doesn't cite it. Nor do the bibliography's links count, since
// their order depends on the numbers.
fn linked_units(article: Document, catalog: Catalog, cited: [Citation]) -> List<Appearance> {
  claim result == cited.flat_map(citation => mentions_in(article, catalog, citation))
  claim are_units(catalog, result)
  claim every link in result {
    any citation in cited {
      citation.span.start == link.at and cites(catalog, citation, link.thing)
    }
  }

  var units = List<Appearance>()
  for done, citation in cited {
    // The inner loop adds one citation's mentions to those of the citations before it.
    invariant units == cited[..done].flat_map(each => mentions_in(article, catalog, each))

    if article.is_within(citation.xref, ["ref"]) { continue }
    is_in_figure = article.is_within(citation.xref, figure_names)
    spec before = units
    for at, index in citation.items {
      invariant units
        == before
          + citation.items[..at].flat_map(each => mention_of(article, catalog, citation, each))

      item = catalog.items[index]
      is_own = article.is_inside(citation.xref, item.element)
        or (is_in_figure and catalog.items.any(part => {
          part.unit == item.unit and article.is_inside(citation.xref, part.element)
        }))

      if not is_own {
        units.push(Appearance { thing: item.unit, at: citation.span.start })
      }
    }
  }

  units
}

// Returns each item's new number.
fn new_numbers(article: Document, catalog: Catalog, linked: [Appearance]) -> List<Int> {
  proved require are_units(catalog, linked)
  claim has_no_gaps(catalog, result)
  claim is_one_number_each(catalog, result)
  claim follows_first_mention(catalog, linked, result)
  claim follows_links_ahead(article, catalog, linked, result)
  claim every index, item in catalog.items {
    every later_index, later in catalog.items {
      if item.kind == :equation
          and later.kind == :equation
          and is_shown_after(article, catalog, later.unit, start_of(article, item))
          and numbering.is_only_after(linked, later.unit, start_of(article, item)) {
        result[index] < result[later_index]
      }
    }
  }

  references = numbers_by_links(catalog, linked, :reference)
  figures = numbers_by_links(catalog, linked, :figure)
  equations = equation_numbers(article, catalog, linked)
  numbers = catalog.items.map(item => match item.kind {
    :reference => references[item.unit]
    :figure => figures[item.unit]
    :equation => equations[item.unit]
  })

  proof items_follow_units(catalog, :reference, references, numbers)
  proof items_follow_units(catalog, :figure, figures, numbers)
  proof items_follow_units(catalog, :equation, equations, numbers)
  numbers
}

// Returns the new numbers of references or figures, by unit. A figure floats and an entry is only
// listed, so those that nothing cites come last.
fn numbers_by_links(catalog: Catalog, linked: [Appearance], kind: Kind) -> Map<Int, Int> {
  proved require are_units(catalog, linked)
  claim has_units_of(catalog, kind, result) and numbering.runs_from_one(result)
  claim every one, _ in result {
    every later, _ in result {
      if numbering.is_listed_first(linked, one, later) { result[one] < result[later] }
    }
  }

  var units = List<Int>()
  for done, link in linked {
    invariant every unit: Int {
      units.has(unit)
        == (is_unit_of(catalog, kind, unit) and any each in linked[..done] { each.thing == unit })
    }

    invariant every one in units {
      every later in units {
        if numbering.is_listed_first(linked, one, later) {
          numbering.comes_first(units, one, later)
        }
      }
    }

    if catalog.items[link.thing].kind == kind { units.push(link.thing) }
  }

  spec cited = units
  for index, item in catalog.items {
    invariant cited.is_prefix_of(units)
    invariant every unit in units { is_unit_of(catalog, kind, unit) }
    invariant every unit in 0..index {
      if is_unit_of(catalog, kind, unit) { units.has(unit) }
    }

    if item.kind == kind and item.unit == index { units.push(index) }
  }

  prove every one in units {
    every later in units {
      if numbering.is_listed_first(linked, one, later) { numbering.comes_first(units, one, later) }
    }
  }

  numbering.by_first_appearance(units)
}

// Returns the equations' new numbers, by unit. Displaying an equation mentions it.
fn equation_numbers(article: Document, catalog: Catalog, linked: [Appearance]) -> Map<Int, Int> {
  proved require are_units(catalog, linked)
  claim has_units_of(catalog, :equation, result) and numbering.runs_from_one(result)
  claim every item in catalog.items {
    every later in catalog.items {
      if item.kind == :equation
          and later.kind == :equation
          and is_shown_after(article, catalog, later.unit, start_of(article, item))
          and numbering.is_only_after(linked, later.unit, start_of(article, item)) {
        result[item.unit] < result[later.unit]
      }
    }
  }

  claim every link in linked {
    every later in catalog.items {
      if is_unit_of(catalog, :equation, link.thing)
          and later.kind == :equation
          and is_shown_after(article, catalog, later.unit, link.at)
          and numbering.is_only_after(linked, later.unit, link.at) {
        result[link.thing] < result[later.unit]
      }
    }
  }

  var all = linked.filter(link => catalog.items[link.thing].kind == :equation)
  for index, item in catalog.items {
    invariant every each in all { is_unit_of(catalog, :equation, each.thing) }
    invariant every link in linked {
      if is_unit_of(catalog, :equation, link.thing) { all.has(link) }
    }

    invariant every shown in catalog.items[..index] {
      if shown.kind == :equation {
        all.has(Appearance { thing: shown.unit, at: start_of(article, shown) })
      }
    }

    if item.kind == :equation {
      all.push(Appearance { thing: item.unit, at: article.elements[item.element].open_tag.start })
    }
  }

  prove every at: Size {
    every later in catalog.items {
      if is_shown_after(article, catalog, later.unit, at)
          and numbering.is_only_after(linked, later.unit, at) {
        numbering.is_only_after(all, later.unit, at)
      }
    }
  }

  numbering.by_earliest(all)
}
