import ./fixtures { january, store_of }

// Judges the rules against "2 for $3" on A and B, for four of A on January 8.
fn verdict_on(rules: [Str]) -> Verdict {
  store = store_of(["L1,A;B,2 for $3", "L2,all,5% off"], rules)
  visit = Visit { date: january(8) }
  given = List.filled(4, store.shelf.item(0, visit))
  withheld = List.filled(4, store.checkout.item(0, visit))
  promise = Promise { offer: given[0].offers[0], given, withheld }
  pairing = Pairing(store)
  judge(Hearing { store, pairing, side: :checkout, promise, visit }, AnyRow {})
}

test "a rule that saves as much honors the label" {
  expect verdict_on([each("R1,A,25% off", "R1,A,buy 1 get 1 half price", "R1,A,bogo")])
    == :honored(0)
}

test "each kind of gap" {
  expect verdict_on(["R1,A,2/$3,,,,,2027-01-09"]) == :falls_short(0, :dates)
  expect verdict_on(["R1,A,2/$3,,,,member"]) == :falls_short(0, :card)
  expect verdict_on(["R1,B,2/$3"]) == :falls_short(0, :products)
  expect verdict_on(["R1,A,2/$3,1"]) == :falls_short(0, :limit)
  expect verdict_on(["R1,A,2/$3.50,1"]) == :falls_short(0, :amount)
}

test "the rule for this product is closer than the rule for another" {
  expect verdict_on(["R1,B,2/$3", "R2,A,2/$3,,,,member"]) == :falls_short(1, :card)
}

test "a rule that belongs to another label isn't blamed" {
  expect verdict_on(["R1,all,5% off"]) == :unmatched
}

test "a rule has different parts if the units don't fill them" {
  expect verdict_on([each("R1,A + B,2/$3", "R1,5 x A + A,6/$3")]) == :falls_short(0, :parts)
  expect verdict_on(["R1,A + A;B,2/$3"]) == :honored(0)
  expect verdict_on(["R1,A + A;B,2/$3,1"]) == :falls_short(0, :limit)
  expect verdict_on([each("R1,A + A,2/$3.50", "R1,2 x A + A,3/$5")]) == :falls_short(0, :amount)
  expect verdict_on(["R1,B + B;C,2/$3"]) == :falls_short(0, :products)
}
