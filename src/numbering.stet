// Gives out the new numbers.

pub spec fn runs_from_one(numbers: Map<Int, Int>) -> Bool {
  numbers.values() == range_list(1, numbers.size + 1)
}

pub proof fn has_each_once(numbers: Map<Int, Int>) {
  require runs_from_one(numbers)
  claim every _, number in numbers {
    number == 1 or (number > 1 and any _, before in numbers { before == number - 1 })
  }

  claim every one, a in numbers {
    every other, b in numbers {
      if a == b { one == other }
    }
  }
}

// Numbers things in the order that they first appear in a list.
pub fn by_first_appearance(things: [Int]) -> Map<Int, Int> {
  // Just the listed things get a number.
  claim every thing in things { result.has(thing) }
  claim every thing, _ in result { things.has(thing) }

  // The numbers run from one without gaps, and no two things share one.
  claim runs_from_one(result)

  // A thing that hasn't appeared yet gets a higher number than one that has.
  claim every at in 0..things.size {
    every thing in things {
      if not things[..at + 1].has(thing) { result[things[at]] < result[thing] }
    }
  }

  claim every one in things {
    every later in things {
      if comes_first(things, one, later) { result[one] < result[later] }
    }
  }

  var numbers = Map<Int, Int>()
  for done, thing in things {
    invariant every other: Int { numbers.has(other) == things[..done].has(other) }
    invariant every _, number in numbers { number <= numbers.size }
    invariant every at in 0..done {
      every other, number in numbers {
        if not things[..at + 1].has(other) { numbers[things[at]] < number }
      }
    }

    if not numbers.has(thing) { numbers[thing] = numbers.size + 1 }
  }

  numbers
}

pub spec fn comes_first(things: [Int], one: Int, later: Int) -> Bool {
  any at, thing in things {
    thing == one and every before in 0..at + 1 { things[before] != later }
  }
}

// Whether one thing is in the list before the other is, if that is at all.
pub spec fn is_listed_first(all: [Appearance], one: Int, later: Int) -> Bool {
  any at, each in all {
    each.thing == one and every before in 0..at + 1 { all[before].thing != later }
  }
}

// `at` is a position in the source.
pub data Appearance { thing: Int, at: Size }

pub spec fn is_only_after(all: [Appearance], thing: Int, at: Int) -> Bool {
  every each in all {
    if each.thing == thing { at < each.at }
  }
}

// Numbers things by where they first appear. Those at one place, as in a range, keep their order.
pub fn by_earliest(all: [Appearance]) -> Map<Int, Int> {
  claim every one in all { result.has(one.thing) }
  claim every thing, _ in result {
    any one in all { one.thing == thing }
  }

  claim runs_from_one(result)
  claim every one in all {
    every later in all {
      if is_only_after(all, later.thing, one.at) { result[one.thing] < result[later.thing] }
    }
  }

  by_first_appearance(all.sorted_by(each => each.at).map(each => each.thing))
}

// Sorts a citation's items by their new numbers, and keeps one item for each number.
pub fn in_rising_order(items: [Size], numbers: [Int]) -> List<Size> {
  require every item in items { item < numbers.size }

  // The citation prints the same numbers as before.
  claim every kept in result { items.has(kept) }
  claim every item in items {
    any kept in result { numbers[kept] == numbers[item] }
  }

  // They rise, so none is printed twice.
  claim every at in 1..result.size { numbers[result[at - 1]] < numbers[result[at]] }

  var distinct = List<Size>()
  for item in items {
    invariant every a in 0..distinct.size {
      every b in 0..a { numbers[distinct[a]] != numbers[distinct[b]] }
    }

    if not distinct.any(kept => numbers[kept] == numbers[item]) { distinct.push(item) }
  }

  distinct.sorted_by(item => numbers[item])
}

expect in_rising_order([0, 1, 2, 1], [5, 3, 5]) == [1, 0]
expect by_first_appearance([7, 3, 7, 9, 3, 0]) == Map.of_pairs([(7, 1), (3, 2), (9, 3), (0, 4)])
expect by_first_appearance([]).is_empty()
