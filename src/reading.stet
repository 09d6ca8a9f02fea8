// An article as it's understood: its items, what cites them, and the numbers that they should have.
import ./citations { Citation }
import ./document { Document }
import ./items { Catalog, Item }
import ./links { Links }
import ./notation { Kind }
import ./numbering
import ./report { Note }

pub data Reading {
  article: Document,
  catalog: Catalog,
  links: Links,
  citations: List<Citation>,
  mentioned: List<Int>,  // units, in the order that the text mentions them
  numbers: List<Int>,    // by item
}

pub fn of(take article: Document, take catalog: Catalog, edit notes: List<Note>) -> Reading {
  // An equation gets a lower number than any that's only displayed or cited further down the file.
  claim every index, item in result.catalog.items {
    every later_index, later in result.catalog.items {
      if item.kind == :equation
          and later.kind == :equation
          and is_shown_after(result.article, result.catalog, later.unit, item)
          and is_cited_after(result, later.unit, item) {
        result.numbers[index] < result.numbers[later_index]
      }
    }
  }

  found = links.read(article, catalog, edit notes)
  cited = citations.read(article, catalog, found, edit notes)
  mentioned = mentioned_units(article, catalog, cited)
  numbers = new_numbers(catalog, mentioned)
  Reading { article, catalog, links: found, citations: cited, mentioned, numbers }
}

spec fn start_of(article: Document, item: Item) -> Int {
  article.elements.get(item.element)?.open_tag.start else 0
}

// Whether all of a unit's displays begin after an item does.
spec fn is_shown_after(article: Document, catalog: Catalog, unit: Int, item: Item) -> Bool {
  every part in catalog.items {
    if part.unit == unit { start_of(article, item) < start_of(article, part) }
  }
}

// Whether all of a unit's citations do.
spec fn is_cited_after(subject: Reading, unit: Int, item: Item) -> Bool {
  every citation in subject.citations {
    if cites(subject.catalog, citation, unit) {
      start_of(subject.article, item) < citation.span.start
    }
  }
}

spec fn cites(catalog: Catalog, citation: Citation, unit: Int) -> Bool {
  any index in citation.items { catalog.items.get(index)?.unit == unit }
}

// A caption that names its own figure doesn't cite it. Nor do the bibliography's links count, since
// their order depends on the numbers.
fn mentioned_units(article: Document, catalog: Catalog, cited: [Citation]) -> List<Int> {
  var units = List<Int>()
  for citation in cited {
    if article.is_within(citation.xref, ["ref"]) { continue }
    for index in citation.items {
      item = catalog.items[index]
      is_own = item.element <= citation.xref < article.elements[item.element].end
      if not is_own { units.push(item.unit) }
    }
  }

  units
}

// Returns each item's new number.
fn new_numbers(catalog: Catalog, mentioned: [Int]) -> List<Int> {
  var all = copy mentioned
  for index, item in catalog.items {
    if item.unit == index { all.push(index) }
  }

  by_kind = Kind.all.map(kind => {
    numbering.by_first_appearance(all.filter(unit => catalog.items[unit].kind == kind))
  })

  catalog.items.map(item => by_kind[Int(item.kind)][item.unit])
}
