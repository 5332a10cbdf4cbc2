test "nodes keep their preferred order, and any that it leaves out come last" {
  expect in_order([[], [], []], [2, 0]) == [[2], [0], [1]]
}

test "what a node leads to is pulled forward, in the order of its edges" {
  expect in_order([[2, 1], [], []], [0, 1, 2]) == [[2], [1], [0]]
}

test "loops that share a node are one group, and loops that only an edge joins are two" {
  expect in_order([[1, 2], [0], [0]], []) == [[2, 1, 0]]
  expect in_order([[1], [0, 2], [3], [2]], []) == [[3, 2], [1, 0]]
}

expect in_order([], []).is_empty()
