// Finds the runs of consecutive numbers in a list, which can be printed as ranges.

// `is_joined` says whether a range may take in both this number and the one before it.
pub data Listed { number: Int, is_joined: Bool }

// The positions of a run's two ends.
pub data Run { first: Size, last: Size }

// Returns the longest runs of three or more, in the list's order.
pub fn find(list: [Listed]) -> List<Run> {
  var found = List<Run>(), first: Size = 0
  for last, listed in list {
    if list.get(last + 1) is some(next) and next.is_joined and next.number == listed.number + 1 {
      continue
    }

    if last - first >= 2 { found.push(Run { first, last }) }
    first = last + 1
  }

  found
}
