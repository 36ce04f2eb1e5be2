fn depths(successors: [List<Int>], deepest: Size = 9) -> List<Size> {
  nest = find(Graph.of_lists(successors), [0], deepest)
  List.filled_by(successors.size, node => nest.depth_of(node))
}

test "a jump backward isn't a loop unless it can be taken again" {
  expect depths([[2], [], [1]]) == [0, 0, 0]
  expect depths([[1], [1, 2], []]) == [0, 1, 0]
}

test "loops nest, as far as the limit" {
  nested: List<List<Int>> = [[1], [2], [2, 3], [1, 4], [0, 5], []]
  expect depths(nested) == [1, 2, 3, 2, 1, 0]
  expect depths(nested, 2) == [1, 2, 2, 2, 1, 0]
  expect find(Graph.of_lists(nested), [0], 9).loops[2] == Loop { header: 2, depth: 3, outer: 1 }
}

test "two ways back to one header are one loop" { expect depths([[1], [0, 2], [0]]) == [1, 1, 1] }

test "the header is where the loop is entered, and not its lowest node" {
  expect depths([[3], [1, 2], [3], [1, 4], []]) == [0, 2, 1, 1, 0]
}

test "a loop with two ways in" { expect depths([[1, 2], [2], [1, 3], []]) == [0, 1, 1, 0] }
