fn items(prefix: Str, count: Size) -> List<Target> {
  List.filled_by(count, i => :item("{prefix}{i}"))
}

test "the 20,000 ids that were removed last are remembered" {
  (first, second, third) = (items("a", 2), items("b", 19_998), items("c", 2))
  var removals = Removals {}
  for removed in [first, second] { removals.add(removed) }
  expect removals.ids == first + second

  removals.add(third)
  expect removals.ids == second + third

  full_trash = items("d", 20_000)
  removals.add(full_trash)
  expect removals.ids == full_trash
}
