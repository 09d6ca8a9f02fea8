// Carries what's known of the units' numbers over to the items.
part of reading

proof fn items_follow_units(catalog: Catalog, kind: Kind, by_unit: Map<Int, Int>, numbers: [Int]) {
  require has_units_of(catalog, kind, by_unit), numbering.runs_from_one(by_unit)
  require numbers.size == catalog.items.size
  require every index, item in catalog.items {
    if item.kind == kind { by_unit.get(item.unit) == numbers[index] }
  }

  claim every index, item in catalog.items {
    if item.kind == kind { is_next(catalog, numbers, kind, numbers[index]) }
  }

  claim every a, one in catalog.items {
    every b, other in catalog.items {
      if one.kind == kind and other.kind == kind {
        (numbers[a] == numbers[b]) == (one.unit == other.unit)
      }
    }
  }

  numbering.has_each_once(by_unit)
}
