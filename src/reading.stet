// An article as it's understood: its items, what cites them, and the numbers that they should have.
import ./citations { Citation }
import ./document { Document }
import ./items { Catalog, Item }
import ./links { Links }
import ./notation { Kind }
import ./numbering { Appearance }
import ./report { Note }

pub data Reading {
  article: Document,
  catalog: Catalog,
  links: Links,
  citations: List<Citation>,
  linked: List<Appearance>,  // the units that the text cites, in its order
  numbers: List<Int>,        // by item
}

pub fn of(take article: Document, take catalog: Catalog, edit notes: List<Note>) -> Reading {
  // An equation gets a lower number than any that's neither displayed nor cited until after it.
  claim every index, item in result.catalog.items {
    every later_index, later in result.catalog.items {
      if item.kind == :equation
          and later.kind == :equation
          and is_shown_after(result.article, result.catalog, later.unit, item)
          and is_cited_after(result, later.unit, item) {
        result.numbers[index] < result.numbers[later_index]
      }
    }
  }

  found = links.read(article, catalog, edit notes)
  cited = citations.read(article, catalog, found, edit notes)
  linked = linked_units(article, catalog, cited)
  numbers = new_numbers(article, catalog, linked)
  Reading { article, catalog, links: found, citations: cited, linked, numbers }
}

spec fn start_of(article: Document, item: Item) -> Int {
  article.elements.get(item.element)?.open_tag.start else 0
}

// Whether all of a unit's displays begin after an item does.
spec fn is_shown_after(article: Document, catalog: Catalog, unit: Int, item: Item) -> Bool {
  every part in catalog.items {
    if part.unit == unit { start_of(article, item) < start_of(article, part) }
  }
}

// Whether all of a unit's citations do.
spec fn is_cited_after(subject: Reading, unit: Int, item: Item) -> Bool {
  every citation in subject.citations {
    if cites(subject.catalog, citation, unit) {
      start_of(subject.article, item) < citation.span.start
    }
  }
}

spec fn cites(catalog: Catalog, citation: Citation, unit: Int) -> Bool {
  any index in citation.items { catalog.items.get(index)?.unit == unit }
}

// A caption that names its own figure doesn't cite it. Nor do the bibliography's links count, since
// their order depends on the numbers.
fn linked_units(article: Document, catalog: Catalog, cited: [Citation]) -> List<Appearance> {
  claim every link in result {
    any citation in cited {
      citation.span.start == link.at and cites(catalog, citation, link.thing)
    }
  }

  var units = List<Appearance>()
  for citation in cited {
    if article.is_within(citation.xref, ["ref"]) { continue }
    for index in citation.items {
      item = catalog.items[index]
      is_own = item.element <= citation.xref < article.elements[item.element].end
      if not is_own {
        units.push(Appearance { thing: item.unit, at: citation.span.start })
      }
    }
  }

  units
}

// Returns each item's new number.
fn new_numbers(article: Document, catalog: Catalog, linked: [Appearance]) -> List<Int> {
  by_kind = Kind.all.map(kind => numbers_of_kind(article, catalog, linked, kind))
  catalog.items.map(item => by_kind[Int(item.kind)][item.unit])
}

// Returns the new numbers by unit. Displaying an equation mentions it. A figure floats and an entry
// is only listed, so those that nothing cites come last.
fn numbers_of_kind(
  article: Document,
  catalog: Catalog,
  linked: [Appearance],
  kind: Kind,
) -> Map<Int, Int> {
  claim every item in catalog.items {
    every later in catalog.items {
      if kind == :equation
          and item.kind == kind
          and later.kind == kind
          and is_shown_after(article, catalog, later.unit, item)
          and numbering.is_only_after(linked, later.unit, start_of(article, item)) {
        result[item.unit] < result[later.unit]
      }
    }
  }

  var all = linked.filter(link => catalog.items[link.thing].kind == kind)
  for index, item in catalog.items {
    invariant every shown in catalog.items[..index] {
      if kind == :equation and shown.kind == kind {
        all.has(Appearance { thing: shown.unit, at: start_of(article, shown) })
      }
    }

    if item.kind != kind { continue }
    if kind == :equation {
      all.push(Appearance { thing: item.unit, at: article.elements[item.element].open_tag.start })
    } else if item.unit == index {
      all.push(Appearance { thing: index, at: article.source.size })
    }
  }

  prove every item in catalog.items {
    every later in catalog.items {
      if kind == :equation
          and is_shown_after(article, catalog, later.unit, item)
          and numbering.is_only_after(linked, later.unit, start_of(article, item)) {
        numbering.is_only_after(all, later.unit, start_of(article, item))
      }
    }
  }

  numbering.by_earliest(all)
}
