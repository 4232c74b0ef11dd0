const three_for_five = Deal { quantity: 3, reward: :pay(5) }
const second_half_price = Deal { quantity: 2, reward: :percent_off(50, 1) }

expect three_for_five.saving([1.99, 1.99, 2.49]) == 1.47

test "a deal that costs more than the regular price saves nothing" {
  expect three_for_five.saving([1.50, 1.50, 1.50]) == 0
}

test "money off stops at free" {
  expect Deal { quantity: 1, reward: :save(1) }.saving([0.79]) == 0.79
}

test "the cheaper unit is the reduced one, and half a cent goes to the shopper" {
  expect second_half_price.saving([1.99, 4.00]) == 1.00
  expect second_half_price.saving([4.00, 1.99]) == 1.00
}

test "a percentage of several units is rounded once" {
  expect Deal { quantity: 3, reward: :percent_off(10, 3) }.saving([1.04, 1.04, 1.04]) == 0.31
}
