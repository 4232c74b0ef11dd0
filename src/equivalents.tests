import ./books { Visit }
import ./fixtures { january, store_of }

// Returns A's merged price, and how many offers the shelf and the checkout have left.
fn merged_a(labels: [Str], rules: [Str]) -> (Price, Size, Size)? {
  pair = try merged(Pair(store_of(labels, rules), 0, Visit { date: january(8) }))
  (pair.shelf.regular, pair.shelf.offers.size, pair.checkout.offers.size)
}

test "offers past the price that both sides reach are kept" {
  labels = ["L1,A,$1.50", "L2,A,10% off,,2", "L3,A,bogo"]
  expect merged_a(labels, ["R1,A,25% off", "R3,A,bogo"]) == (1.50, 2, 1)
}

test "a deal that both sides have doesn't stand for a price tag" {
  expect merged_a(["L1,A,$1.80", "L2,A,10% off"], ["R2,A,10% off"]) is none
}

test "a limited offer doesn't stand for a price tag" {
  expect merged_a(["L1,A,$1.50"], ["R1,A,25% off,2"]) is none
}

test "a stacked discount doesn't stand for a price tag that it only meets by chance" {
  expect merged_a(["L1,A,$1.92", "L2,A,5% off,,2"], ["R2,A,4% off,,2"]) is none
  expect merged_a(["L1,A,$1.92", "X,A,20% off"], ["X,A,20% off", "R2,A,4% off,,2"]) is none
}
