test "a fish takes the rhythm of the largest company that it meets and that suits its lung" {
  census = Census([20_000, 20_000, 19_000, 21_000, 21_000, 21_000] + List.filled(10, 30_000))
  expect census.company_count() == 1
  expect census.best_for(20_000, 25_000, []) == 20_000
  expect census.best_for(20_000, 25_000, [19_000, 30_000]) == 20_000
  expect census.best_for(20_000, 25_000, [30_000, 21_000, 19_000]) == 21_000
}

test "it takes ten fish to make a company" {
  expect Census(List.filled(9, 20_000) + List.filled(10, 30_000)).company_count() == 1
}
