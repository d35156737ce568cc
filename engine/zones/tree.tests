import /tests/shorthand { line }

test "lines join the zones into trees, each from its lowest zone" {
  groups = find_groups(5, [line(4, 3, 9, 9), line(3, 0, 1, 2), line(3, 2, 9, 9)])
  expect groups.map(group => group.zones) == [[0, 3, 4, 2], [1]]
  expect groups[0].branches.map(branch => (branch.parent, branch.child)) == [(0, 1), (1, 2), (1, 3)]
  expect groups[0].children() == [[1], [2, 3], [], []]
  expect groups[0].branches[0].way
    == Way { line: 1, sign: -1, from: 0, to: 3, limit: 2, back_limit: 1 }
}
