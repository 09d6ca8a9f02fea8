// Finds the runs of consecutive numbers in a list, which can be printed as ranges.

// `is_joined` says whether a range may take in both this number and the one before it.
pub data Listed { number: Int, is_joined: Bool }

// The positions of a run's two ends.
pub data Run { first: Size, last: Size }

// Returns the longest runs of three or more, in the list's order.
pub fn find(list: [Listed]) -> List<Run> {
  // A range stands for three or more numbers, and for just those that it replaces.
  claim every run in result { is_range(list, run) }

  // No run could be longer, and no two overlap.
  claim every run in result {
    not goes_on(list, run.first) and not goes_on(list, run.last + 1)
  }

  claim every at in 1..result.size { result[at - 1].last < result[at].first }

  // None is missed.
  claim every at in 0..list.size {
    if goes_on(list, at) and goes_on(list, at + 1) { is_hidden(result, at) }
  }

  var found = List<Run>(), first: Size = 0
  for last, listed in list {
    invariant first <= last and not goes_on(list, first)
    invariant first == last or counts_up(list, first, last)
    invariant every at in 0..first {
      if goes_on(list, at) and goes_on(list, at + 1) { is_hidden(found, at) }
    }

    if list.get(last + 1) is some(next) and next.is_joined and next.number == listed.number + 1 {
      continue
    }

    if last - first >= 2 { found.push(Run { first, last }) }
    first = last + 1
  }

  found
}

spec fn is_range(list: [Listed], run: Run) -> Bool {
  counts_up(list, run.first, run.last) and list[run.last].number - list[run.first].number >= 2
}

spec fn counts_up(list: [Listed], first: Int, last: Int) -> Bool {
  0 <= first <= last < list.size and every at in first + 1..last + 1 {
    list[at].is_joined and list[at].number == list[first].number + (at - first)
  }
}

spec fn goes_on(list: [Listed], at: Int) -> Bool {
  0 < at < list.size and list[at].is_joined and list[at].number == list[at - 1].number + 1
}

spec fn is_hidden(found: [Run], at: Int) -> Bool {
  any run in found { run.first < at < run.last }
}
