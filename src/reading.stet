// An article as it's understood: its items, what cites them, and the numbers that they should have.
part proofs/reading

import ./citations { Citation }
import ./document { Document }
import ./items { Catalog, Item }
import ./links { Links }
import ./notation { Kind }
import ./numbering { Appearance }
import ./report { Note }

pub data Reading {
  article: Document,
  catalog: Catalog,
  links: Links,
  citations: List<Citation>,
  linked: List<Appearance>,  // the units that the text cites, in its order
  numbers: List<Int>,        // by item
}

pub fn of(take article: Document, take catalog: Catalog, edit notes: List<Note>) -> Reading {
  claim identical(result.article, article) and identical(result.catalog, catalog)
  claim has_no_gaps(result.catalog, result.numbers)
  claim is_one_number_each(result.catalog, result.numbers)

  // An equation gets a lower number than any that's neither displayed nor cited until after it.
  claim every index, item in result.catalog.items {
    every later_index, later in result.catalog.items {
      if item.kind == :equation
          and later.kind == :equation
          and is_shown_after(result.article, result.catalog, later.unit, item)
          and is_cited_after(result, later.unit, item) {
        result.numbers[index] < result.numbers[later_index]
      }
    }
  }

  found = links.read(article, catalog, edit notes)
  cited = citations.read(article, catalog, found, edit notes)
  linked = linked_units(article, catalog, cited)
  numbers = new_numbers(article, catalog, linked)
  prove every item in catalog.items {
    every later in catalog.items {
      if every citation in cited {
        if cites(catalog, citation, later.unit) { start_of(article, item) < citation.span.start }
      } {
        numbering.is_only_after(linked, later.unit, start_of(article, item))
      }
    }
  }

  Reading { article, catalog, links: found, citations: cited, linked, numbers }
}

// Each kind's numbers run from one without gaps.
pub spec fn has_no_gaps(catalog: Catalog, numbers: [Int]) -> Bool {
  numbers.size == catalog.items.size
    and every index, item in catalog.items { is_next(catalog, numbers, item.kind, numbers[index]) }
}

// Whether a number is 1, or follows one that an item of this kind has.
spec fn is_next(catalog: Catalog, numbers: [Int], kind: Kind, number: Int) -> Bool {
  number == 1
    or (number > 1 and any before, item in catalog.items {
      item.kind == kind and numbers.get(before) == number - 1
    })
}

// Two items of a kind share a number just if they're one work, or parts such as (3a) and (3b).
pub spec fn is_one_number_each(catalog: Catalog, numbers: [Int]) -> Bool {
  numbers.size == catalog.items.size and every a, one in catalog.items {
    every b, other in catalog.items {
      if one.kind == other.kind { (numbers[a] == numbers[b]) == (one.unit == other.unit) }
    }
  }
}

spec fn are_units(catalog: Catalog, linked: [Appearance]) -> Bool {
  every link in linked { catalog.items.get(link.thing)?.unit == link.thing }
}

// Whether just the units of one kind have numbers.
spec fn has_units_of(catalog: Catalog, kind: Kind, by_unit: Map<Int, Int>) -> Bool {
  (every item in catalog.items {
    if item.kind == kind { by_unit.has(item.unit) }
  })
    and every unit, _ in by_unit {
      catalog.items.get(unit) is some(item) and item.kind == kind and item.unit == unit
    }
}

spec fn start_of(article: Document, item: Item) -> Int {
  article.elements.get(item.element)?.open_tag.start else 0
}

// Whether all of a unit's displays begin after an item does.
spec fn is_shown_after(article: Document, catalog: Catalog, unit: Int, item: Item) -> Bool {
  every part in catalog.items {
    if part.unit == unit { start_of(article, item) < start_of(article, part) }
  }
}

// Whether all of a unit's citations do.
spec fn is_cited_after(subject: Reading, unit: Int, item: Item) -> Bool {
  every citation in subject.citations {
    if cites(subject.catalog, citation, unit) {
      start_of(subject.article, item) < citation.span.start
    }
  }
}

spec fn cites(catalog: Catalog, citation: Citation, unit: Int) -> Bool {
  any index in citation.items { catalog.items.get(index)?.unit == unit }
}

// A caption that names its own figure doesn't cite it. Nor do the bibliography's links count, since
// their order depends on the numbers.
fn linked_units(article: Document, catalog: Catalog, cited: [Citation]) -> List<Appearance> {
  claim are_units(catalog, result)
  claim every link in result {
    any citation in cited {
      citation.span.start == link.at and cites(catalog, citation, link.thing)
    }
  }

  var units = List<Appearance>()
  for citation in cited {
    if article.is_within(citation.xref, ["ref"]) { continue }
    for index in citation.items {
      item = catalog.items[index]
      is_own = item.element <= citation.xref < article.elements[item.element].end
      if not is_own {
        units.push(Appearance { thing: item.unit, at: citation.span.start })
      }
    }
  }

  units
}

// Returns each item's new number.
fn new_numbers(article: Document, catalog: Catalog, linked: [Appearance]) -> List<Int> {
  proved require are_units(catalog, linked)
  claim has_no_gaps(catalog, result)
  claim is_one_number_each(catalog, result)
  claim every index, item in catalog.items {
    every later_index, later in catalog.items {
      if item.kind == :equation
          and later.kind == :equation
          and is_shown_after(article, catalog, later.unit, item)
          and numbering.is_only_after(linked, later.unit, start_of(article, item)) {
        result[index] < result[later_index]
      }
    }
  }

  references = numbers_of_kind(article, catalog, linked, :reference)
  figures = numbers_of_kind(article, catalog, linked, :figure)
  equations = numbers_of_kind(article, catalog, linked, :equation)
  numbers = catalog.items.map(item => match item.kind {
    :reference => references[item.unit]
    :figure => figures[item.unit]
    :equation => equations[item.unit]
  })

  proof items_follow_units(catalog, :reference, references, numbers)
  proof items_follow_units(catalog, :figure, figures, numbers)
  proof items_follow_units(catalog, :equation, equations, numbers)
  numbers
}

// Returns the new numbers by unit. Displaying an equation mentions it. A figure floats and an entry
// is only listed, so those that nothing cites come last.
fn numbers_of_kind(
  article: Document,
  catalog: Catalog,
  linked: [Appearance],
  kind: Kind,
) -> Map<Int, Int> {
  proved require are_units(catalog, linked)
  claim has_units_of(catalog, kind, result)
  claim numbering.runs_from_one(result)
  claim every item in catalog.items {
    every later in catalog.items {
      if kind == :equation
          and item.kind == kind
          and later.kind == kind
          and is_shown_after(article, catalog, later.unit, item)
          and numbering.is_only_after(linked, later.unit, start_of(article, item)) {
        result[item.unit] < result[later.unit]
      }
    }
  }

  var all = linked.filter(link => catalog.items[link.thing].kind == kind)
  for index, item in catalog.items {
    invariant every each in all {
      catalog.items.get(each.thing) is some(unit) and unit.kind == kind and unit.unit == each.thing
    }

    invariant every at, unit in catalog.items[..index] {
      if unit.kind == kind and unit.unit == at {
        any each in all { each.thing == at }
      }
    }

    invariant every shown in catalog.items[..index] {
      if kind == :equation and shown.kind == kind {
        all.has(Appearance { thing: shown.unit, at: start_of(article, shown) })
      }
    }

    if item.kind != kind { continue }
    if kind == :equation {
      all.push(Appearance { thing: item.unit, at: article.elements[item.element].open_tag.start })
    } else if item.unit == index {
      all.push(Appearance { thing: index, at: article.source.size })
    }
  }

  prove every item in catalog.items {
    every later in catalog.items {
      if kind == :equation
          and is_shown_after(article, catalog, later.unit, item)
          and numbering.is_only_after(linked, later.unit, start_of(article, item)) {
        numbering.is_only_after(all, later.unit, start_of(article, item))
      }
    }
  }

  numbering.by_earliest(all)
}
