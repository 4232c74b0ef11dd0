import ./books { Tag }
import ./fixtures { january, store_of }

const catalog_tag = Tag { price: 2 }

// Returns the cause and the first basket of each overcharge.
fn overcharges(labels: [Str], rules: [Str]) -> List<(Cause, List<ProductId>)> {
  store = store_of(labels, rules)
  visit = Visit { date: january(8) }
  var found = List<(Cause, List<ProductId>)>()
  for trial, _ in trials.plan(store, Pairing(store), store.catalog.ids(), visit) {
    for finding in investigate(store, Pairing(store), AnyRow {}, trial, visit, Effort {}).findings {
      if finding.cheaper == :shelf and not found.any(known => known.0 == finding.cause) {
        found.push((finding.cause, finding.sample.basket))
      }
    }
  }

  found
}

test "a flavor that's left out" {
  expect overcharges(["L1,A;B;C,3 for $5"], ["R1,A;B,3/$5"])
    == [(:falls_short(0, 0, :products), [0, 0, 2])]
}

test "flavors that don't mix" {
  expect overcharges(["L1,A;B,2 for $3"], ["R1,A,2/$3", "R2,B,2/$3"])
    == [(:falls_short(0, 0, :products), [0, 1])]
}

test "two faults in one rule get a basket each" {
  expect overcharges(["L1,A;B,now $1"], ["R1,A,now $1,2"])
    == [(:falls_short(0, 0, :products), [1]), (:falls_short(0, 0, :limit), [0, 0, 0])]
}

test "a wrong price tag doesn't taint a sound offer" {
  expect overcharges(["L1,A,$1.80", "L2,A;B,bogo"], ["R1,A;B,bogo"])
    == [(:regular_price(0, Tag { price: 1.80, listing: 0 }, catalog_tag), [0])]
}

test "a wrong price tag doesn't hide a missing offer" {
  expect overcharges(["L1,A,$1.80", "L2,A,bogo"], []) == [
    (:regular_price(0, Tag { price: 1.80, listing: 0 }, catalog_tag), [0]),
    (:unmatched(1), [0, 0]),
  ]
}

test "a missing offer doesn't taint the ones that overlap it" {
  sound = ["X1,all,3 for 2", "X2,all,10% off,,3"]
  expect overcharges(["L1,A,$0.25 off,,2", sound[0], sound[1]], sound) == [(:unmatched(0), [0])]
}

test "offers that only stack on the shelf" {
  expect overcharges(["L1,A,bogo", "L2,A,10% off,,2"], ["R1,A,10% off", "R2,A,bogo"])
    == [(:not_combined([0, 1], [1, 0]), [0, 0])]
}

test "two labels that share one rule's limit" {
  expect overcharges(["L1,A,$1 off,1", "L2,B,$1 off,1"], ["R1,A;B,$1 off,1"])
    == [(:not_combined([0, 1], [0]), [0, 1])]
}

test "a missing offer that a better one always beats costs nobody anything" {
  expect overcharges(["L1,A,half price", "L2,A,3 for 2"], ["R1,A,now $1"]).is_empty()
}

test "a limited discount only hides a wrong price tag in small baskets" {
  expect overcharges(["L1,A,$1.85"], ["R1,A,25% off,1"])
    == [(:regular_price(0, Tag { price: 1.85, listing: 0 }, catalog_tag), [0, 0, 0, 0])]
}

test "a lower price that shifts a saving away from a stacked offer is the cause" {
  sound = ["X1,B;D,2 for $3", "X2,B,25% off,,2"]
  expect overcharges(sound, [sound[0], sound[1], "R3,B,$1.85"])
    == [(:regular_price(1, catalog_tag, Tag { price: 1.85, listing: 2 }), [1, 3])]
}

test "one fault in a deal with parts doesn't hide another that has its own basket" {
  label = "L1,A + B;C;D,meal deal $3"
  expect overcharges([label], ["R1,A;C + B,meal deal $3.50"]) == [
    (:falls_short(0, 0, :amount), [0, 1]),
    (:falls_short(0, 0, :parts), [0, 2]),
    (:falls_short(0, 0, :products), [0, 3]),
  ]
  expect overcharges([label], ["R1,A + B;C,meal deal $3,,,,member"])
    == [(:falls_short(0, 0, :card), [0, 1]), (:falls_short(0, 0, :products), [0, 3])]
  expect overcharges(["L1,A;B,2 for $3"], ["R1,A + B,meal deal $3,1"])
    == [(:falls_short(0, 0, :parts), [0, 0]), (:falls_short(0, 0, :limit), [0, 0, 1, 1])]
}

test "a deal with parts that doesn't stack is reported once, and hides no other fault" {
  sales = ["X1,B,10% off", "X2,C,20% off"]
  labels = [sales[0], sales[1], "L1,A + B;C;D,buy 2 save $1,,2"]
  expect overcharges(labels, [sales[0], sales[1], "R1,A + B;C,buy 2 save $1"])
    == [(:not_combined([0, 2], [0, 2]), [0, 1]), (:falls_short(2, 2, :products), [0, 3])]
}
