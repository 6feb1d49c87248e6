// Name 0 is a name 1, or a pair of itself, and name 1 is a leaf.
fn pairs() -> Skeleton {
  Skeleton(2, [
    Shape { name: 0, children: [1] },
    Shape { name: 0, children: [0, 0] },
    Shape { name: 1, children: [] },
  ])
}

test "a whole derivation can be of any name" {
  expect pairs().is_whole(0, [1, 0, 2, 0, 2]) and pairs().is_whole(1, [2])
  expect not pairs().is_whole(1, [0, 2]) and not pairs().is_valid([2])
  expect not pairs().is_whole(1, each<List<Size>>([], [2, 2], [3]))
}
