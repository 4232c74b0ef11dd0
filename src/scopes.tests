import ./fixtures { january, store_of }

// Returns the scope around A.
fn scope_of(labels: [Str], rules: [Str]) -> Scope {
  store = store_of(labels, rules)
  around(store, Pairing(store), Period { first: january(1), last: january(9) }, Set.of([0]))
}

test "multi-buys and limits link products, on either side, and a plain discount doesn't" {
  expect scope_of(["L1,A;C,bogo", "L2,all,5% off"], ["R1,B;C,$1 off,2"]).products == [0, 1, 2]
}

test "a storewide discount doesn't bring in the days and cards of other aisles" {
  club = "X,all,5% off,,2,,member"
  scope = scope_of([club], [club, "R1,A,bogo,,,,,2027-01-03", "R2,B,bogo,,,,gold,2027-01-05"])
  expect scope == Scope { products: [0], days: [january(1), january(3)], cards: ["member"] }
}

test "a twin in another aisle brings in its own days and cards, and those of its products" {
  rules = ["R1,B,10% off,,,,gold,2027-01-03", "R2,B,$1.50,,,,,2027-01-05"]
  scope = scope_of(["L1,A;B,10% off"], rules)
  expect scope.days == [january(1), january(3), january(5)] and scope.cards == ["gold"]
}
