// Returns the numbers at the ends of each run. All are joined, but for those in `apart`.
fn ends(numbers: [Int], apart: [Int]) -> List<(Int, Int)> {
  list = numbers.map(number => Listed { number, is_joined: not apart.has(number) })
  find(list).map(run => (numbers[run.first], numbers[run.last]))
}

test "the longest runs of three or more are found" {
  expect ends([1, 2, 3, 5, 6, 8, 9, 10], []) == [(1, 3), (8, 10)]
  expect ends([4, 5, 6, 7, 8, 1, 2, 3], []) == [(4, 8), (1, 3)]
}

test "numbers that fall, repeat or skip make no run" {
  numbers: List<Int> = each([], [1], [1, 2], [3, 2, 1], [1, 2, 2, 3], [1, 3, 5])
  expect ends(numbers, []).is_empty()
}

test "a run ends where two numbers aren't joined" {
  expect ends([1, 2, 3, 4, 5, 6], [4]) == [(1, 3), (4, 6)]
  expect ends([1, 2, 3, 4, 5], [1, 3]) == [(3, 5)]
}
