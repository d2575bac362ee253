import ../rules/lung { largest, smallest }

test "there's a short name of its own for every rhythm that a fish could have" {
  all = List.filled_by(largest - smallest + 1, position => name_at(position))
  expect Set.of(all).size == all.size and not all.has("Strays")
  expect all.all(name => 4 <= name.size <= 12)
  expect [all[0], all[29], all[30], all[61]] == ["Sedge", "Tansy", "Sedge 2", "Amber 3"]
}

test "a rhythm keeps its first name, whatever else is named" {
  var names = Names()
  for rhythm in [30_000, 14_000, 30_000, 22_000, 14_000] { names.give([rhythm]) }
  expect [30_000, 14_000, 22_000].map(rhythm => names.of(:company(rhythm)))
    == ["Sedge", "Amber", "Rush"]
}
