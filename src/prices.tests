test "a price holds until the next change" {
  var prices = Prices.new()
  prices.set_from(2, 500)
  prices.set_from(3, 500)
  prices.set_from(5, 700)
  expect [0, 1, 2, 4, 5, 900].map(cycle => prices.at(cycle)) == [0, 0, 500, 500, 700, 700]
  expect prices.next_change(0) == 2 and prices.next_change(2) == 5
  expect prices.next_change(5) is none
}
