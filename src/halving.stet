// Finds which of many changes is refused, where a refusal doesn't say.

// `accepts(n)` says whether the first n changes are accepted together. Given that it holds for 0
// and not for `count`, this returns the position of a change that makes the difference.
pub fn first_refused<E>(count: Size, accepts: fn(Size) -> Bool fails E) -> Size {
  var accepted: Size = 0, refused = count
  while refused - accepted > 1 {
    half = (accepted + refused) / 2
    if accepts(half) { accepted = half } else { refused = half }
  }

  accepted
}

test "the change that's refused is found, wherever it stands" {
  count = each(1..8)
  cause = each(0..count)
  expect first_refused(count, tried => tried <= cause) == cause
}
