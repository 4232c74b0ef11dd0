import random
import ./audit { audit_of, causes }
import ./cells
import ./checks { accounts_for, all_baskets, blames_only_faults }
import ./drawn
import ./efforts { Effort }
import ./fixtures { january, store_of }

// Judges the rules against "2 for $3" on A and B, for four of A on January 8.
fn verdict_on(rules: [Str]) -> Verdict {
  store = store_of(["L1,A;B,2 for $3", "L2,all,5% off"], rules)
  visit = Visit { date: january(8) }
  given = List.filled(4, store.shelf.item(0, visit))
  withheld = List.filled(4, store.checkout.item(0, visit))
  promise = Promise { offer: given[0].offers[0], given, withheld }
  pairing = Pairing(store)
  judge(Hearing { store, pairing, side: :checkout, promise, visit }, AnyRow {})
}

test "a rule that saves as much honors the label" {
  expect verdict_on([each("R1,A,25% off", "R1,A,buy 1 get 1 half price", "R1,A,bogo")])
    == :honored(0)
}

test "each kind of gap" {
  expect verdict_on(["R1,A,2/$3,,,,,2027-01-09"]) == :falls_short(0, :dates)
  expect verdict_on(["R1,A,2/$3,,,,member"]) == :falls_short(0, :card)
  expect verdict_on(["R1,B,2/$3"]) == :falls_short(0, :products)
  expect verdict_on(["R1,A,2/$3,1"]) == :falls_short(0, :limit)
  expect verdict_on(["R1,A,2/$3.50,1"]) == :falls_short(0, :amount)
}

test "the rule for this product is closer than the rule for another" {
  expect verdict_on(["R1,B,2/$3", "R2,A,2/$3,,,,member"]) == :falls_short(1, :card)
}

test "a rule that belongs to another label isn't blamed" {
  expect verdict_on(["R1,all,5% off"]) == :unmatched
}

test "a rule has different parts if the units don't fill them" {
  expect verdict_on([each("R1,A + B,2/$3", "R1,5 x A + A,6/$3")]) == :falls_short(0, :parts)
  expect verdict_on(["R1,A + A;B,2/$3"]) == :honored(0)
  expect verdict_on(["R1,A + A;B,2/$3,1"]) == :falls_short(0, :limit)
  expect verdict_on([each("R1,A + A,2/$3.50", "R1,2 x A + A,3/$5")]) == :falls_short(0, :amount)
  expect verdict_on(["R1,B + B;C,2/$3"]) == :falls_short(0, :products)
}

test "where each product has a rule of its own, the wrong one is blamed" {
  expect causes(["L1,A;B;C,now $1.50"], ["R1,A,now $1.50", "R2,B,now $1.50", "R3,C,now $1.60"])
    == [:falls_short(0, 2, :amount)]
}

test "offers that charge the same at the tag's price are paired" {
  tag = "T,A,$2.50"
  expect causes(["L1,A,3 for $3", "L2,A,2 for $4", tag], ["R2,A,buy 2 save $1", tag])
    == [:unmatched(0)]
}

test "after one slip, every finding names the row that has it" (seed: u64) {
  (store, slipped) = cells.slipped_store(seed, 1)
  row = slipped[0]
  for finding in audit_of(store, Effort { max_items: 6 }).findings {
    expect match finding.cause {
      :regular_price(_, shelf, checkout) => shelf.listing == row or checkout.listing == row
      :unmatched(offer) => offer == row
      :falls_short(offer, counterpart, _) => offer == row or counterpart == row
      :not_combined(offers, counterparts) => offers.has(row) or counterparts.has(row)
    }
  }
}

test "each of several faults is reported, and every finding names one" (seed: u64) {
  var rng = random.new(seed)
  rows = drawn.faulty_store(edit rng, rng.below(6), has_parts: each(false, true))
  store = rows.write(edit rng).load()
  audit = audit_of(store, Effort { max_items: 4 })
  expect blames_only_faults(audit, rows)
  baskets = all_baskets(4).filter(basket => basket.all(product => product < rows.prices.size))
  for shopper in drawn.all_shoppers() {
    for basket in baskets {
      expect accounts_for(audit, rows, store.compare(basket, drawn.visit_of(shopper)), shopper)
    }
  }
}
