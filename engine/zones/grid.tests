test "each refusal prints as a sentence" {
  errors: List<CouplingError> = [
    :no_zones,
    :unknown_zone(1),
    :negative_limit(2),
    :closes_loop(3),
    :no_buyers(4),
    :no_sellers(5),
  ]
  expect errors.map(error => "{error}") == [
    "there are no zones",
    "line 1 names an unknown zone",
    "line 2 has a negative limit",
    "line 3 closes a loop",
    "zone 4 can reach no bid that buys",
    "no bid that sells can reach zone 5",
  ]
}
