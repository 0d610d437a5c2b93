fn planned(rivals: [List<Size>], open: [Size]) -> List<Int> {
  plan(rivals.map(listed => listed[..]), open)
}

expect plan([], []) == []

test "candidates that all clash with each other share a priority" {
  expect planned([[1, 2], [0, 2], [0, 1]], [0, 1, 2]) == [1, 1, 1]
}

test "the candidate that holds the others together has the highest priority" {
  expect planned([[3], [3], [3], [0, 1, 2]], [0, 1, 2, 3]) == [1, 2, 3, 3]
}

test "a candidate that isn't open links nobody" {
  expect planned([[3], [3], [3], [0, 1, 2]], [0, 1, 2]) == [1, 2, 3, 0]
}
