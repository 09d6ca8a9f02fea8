// Shows that a part which is left to its group is still in the range.
part of ranges

// Groups can nest, but the outermost one is no group's part.
proof fn outermost_is_kept(
  catalog: Catalog,
  first: Mention,
  last: Mention,
  hidden: [Size],
  index: Int,
) {
  require every kept in hidden { kept < catalog.items.size }
  require every other, item in catalog.items {
    if is_inside(catalog, item, first, last) {
      hidden.has(other) or is_part_of_group(catalog, item)
    }
  }

  require 0 <= index < catalog.items.size, is_inside(catalog, catalog.items[index], first, last)
  claim any kept in hidden { catalog.items[kept].unit == catalog.items[index].unit }
  decreases index

  if not hidden.has(index) and catalog.items[index].parent is some(group) {
    outermost_is_kept(catalog, first, last, hidden, group)
  }
}
