// Finds what a range such as [2–5] hides, by the labels of the original article.
part proofs/ranges

import ./items { Catalog, Item }
import ./links { Mention }
import ./naming
import ./notation { Kind }
import ./report { Unclear }

// Labels are ordered by number and then by letter, so 3a comes between 3 and 4.
data Place { number: Int, letter: Text }

fn Place.is_before(self, other: Place) -> Bool {
  @number < other.number or (@number == other.number and @letter < other.letter)
}

fn old_place(item: Item) -> Place? { Place { number: try item.old_number, letter: item.letter } }

// Returns the items whose labels are between two others, wherever they stand in the article.
fn between(all: [Item], kind: Kind, low: Place, high: Place) -> List<Size> {
  // No item in the middle is lost.
  claim every index, item in all {
    if item.kind == kind and item.old_number is some(number) and low.number < number < high.number {
      result.has(index)
    }
  }

  // Nothing comes in from outside the range.
  claim every index in result {
    index < all.size
      and all[index].kind == kind
      and all[index].old_number is some(number)
      and low.number <= number <= high.number
  }

  // The letters decide the rest.
  claim every index in result { is_placed_between(all[index], low, high) }
  claim every index, item in all {
    if item.kind == kind and is_placed_between(item, low, high) { result.has(index) }
  }

  var found = List<Size>()
  for index, item in all {
    if item.kind == kind and old_place(item) is some(place) {
      if low.is_before(place) and place.is_before(high) { found.push(index) }
    }
  }

  found
}

spec fn is_placed_between(item: Item, low: Place, high: Place) -> Bool {
  old_place(item) is some(place) and low.is_before(place) and place.is_before(high)
}

// `gaps` counts the numbers in the range that no item has.
pub data Middle { items: List<Size>, gaps: Int }

pub fn middle(catalog: Catalog, first: Mention, last: Mention) -> Middle {
  // A range stands for each reference, figure and equation whose old number is between the printed
  // ones. Only a part of a numbered group may be left to that group.
  claim if succeeds {
    every index, item in catalog.items {
      if is_inside(catalog, item, first, last) {
        (result.items.has(index) or is_part_of_group(catalog, item))
          and any kept in result.items { catalog.items[kept].unit == item.unit }
      }
    }
  }

  // The entries 2a and 2b are separate works, so those beside an end count too.
  claim if succeeds and catalog.items[first.item].kind == :reference {
    every index, item in catalog.items {
      if item.kind == :reference {
        result.items.has(index)
          == (is_labeled_before(catalog.items[first.item], item)
            and is_labeled_before(item, catalog.items[last.item]))
      }
    }
  }

  // Nothing comes in from outside the range, and the middle is in the order of its old numbers.
  claim if succeeds {
    every index in result.items {
      index < catalog.items.size
        and catalog.items[index].kind == catalog.items[first.item].kind
        and is_labeled_before(catalog.items[first.item], catalog.items[index])
        and is_labeled_before(catalog.items[index], catalog.items[last.item])
    }
  }

  claim if succeeds {
    every at in 1..result.items.size {
      (catalog.items[result.items[at - 1]].old_number else 0)
        <= (catalog.items[result.items[at]].old_number else 0)
    }
  }

  (start, end) = (catalog.items[first.item], catalog.items[last.item])
  (low, high) = (checked_place(start, first), checked_place(end, last))
  if not low.is_before(high) { fail Unclear { reason: "runs backward" } }

  var hidden = between(catalog.items, start.kind, low, high)
  spec found = hidden
  hidden.sort_by(index => (catalog.items[index].old_number else 0, catalog.items[index].letter[..]))
  for at in 1..hidden.size {
    (before, item) = (catalog.items[hidden[at - 1]], catalog.items[hidden[at]])
    if old_place(before) == old_place(item) and before.unit != item.unit {
      fail Unclear { reason: "includes {naming.old_name(item)}, and more than one has that label" }
    }
  }

  inside = hidden.filter_map(index => catalog.items[index].old_number)
  filled = Set.of(inside.filter(number => low.number < number < high.number)).size
  gaps = max(high.number - low.number - 1, 0) - filled
  if gaps > 0 and catalog.may_fill_gap(start, end) {
    fail Unclear { reason: "has a gap, which may be an unnumbered {start.kind.name}" }
  }

  ends = [first, last]
  hidden.retain(index => not is_implied(catalog, index, ends))
  prove every index in hidden { found.has(index) }
  prove every index, item in catalog.items {
    if is_inside(catalog, item, first, last) {
      hidden.has(index) or is_part_of_group(catalog, item)
    }
  }

  // A part that was dropped is in a group that was kept, however deeply the groups nest.
  prove every index, item in catalog.items {
    if is_inside(catalog, item, first, last) {
      any kept in hidden { catalog.items[kept].unit == item.unit }
    }
  } by {
    outermost_is_kept(catalog, first, last, hidden, index)
  }

  Middle { items: hidden, gaps }
}

spec fn is_inside(catalog: Catalog, item: Item, first: Mention, last: Mention) -> Bool {
  catalog.items.get(first.item)?.kind == item.kind
    and (first.numeral.value, item.old_number, last.numeral.value)
      is (some(low), some(number), some(high))
    and low < number < high
}

spec fn is_part_of_group(catalog: Catalog, item: Item) -> Bool {
  item.kind != :reference
    and item.parent is some(group)
    and catalog.items.get(group)?.unit == item.unit
}

spec fn is_labeled_before(one: Item, other: Item) -> Bool {
  (one.old_number, other.old_number) is (some(a), some(b))
    and (a < b or (a == b and one.letter < other.letter))
}

// The middle of a range is only known from its printed ends, so they have to be up to date.
fn checked_place(item: Item, mention: Mention) -> Place {
  place = old_place(item) else fail Unclear { reason: "has an {naming.old_name(item)} at one end" }
  if mention.numeral.value != place.number {
    fail Unclear {
      reason: "has an end that links to {naming.old_name(item)}, but prints another number",
    }
  }

  if item.letter.is_empty() and not mention.numeral.letter.is_empty() {
    fail Unclear { reason: "ends at a part of {naming.old_name(item)}" }
  }

  place
}

// In "Eqs. (2)–(5)", the (2) already covers (2b), and a group's (3) covers its (3a).
fn is_implied(catalog: Catalog, index: Size, ends: [Mention]) -> Bool {
  item = catalog.items[index]
  if item.kind == :reference { return false }
  match ends.first_where(end => catalog.items[end.item].unit == item.unit) {
    some(end) => end.numeral.letter.is_empty() or item.letter.is_empty()
    none => item.parent is some(group) and catalog.items[group].unit == item.unit
  }
}
