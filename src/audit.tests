import random
import ./books { Visit }
import ./cells
import ./checks { all_baskets, products_named, rows_named }
import ./drawn
import ./fixtures { january, store_of }
import ./receipts { ProductId }

// Audits these days of January.
pub fn audit_of(
  store: Store,
  effort: Effort = Effort {},
  first_day: Int = 1,
  last_day: Int = 3,
) -> Audit {
  run(store, Period { first: january(first_day), last: january(last_day) }, effort)
}

pub fn causes(labels: [Str], rules: [Str]) -> List<Cause> {
  audit_of(store_of(labels, rules)).findings.map(finding => finding.cause)
}

test "offers that are worded differently but charge the same aren't flagged" {
  (labels, rules) = each(
    ("L1,A;B,buy one get one free", "R1,A;B,2 for $2"),
    ("L1,all,3 for 2", "R1,all,buy 2 get 1 free"),
    ("L1,A;D,half price", "R1,A,now $1|R2,D,$1.50 off"),
    ("L1,A,$1.50", "R1,A,25% off"),
    ("L1,A,2 for $3|L2,A,4 for $6", "R1,A,buy 1 get 1 half price"),
    ("L1,A,$0.50 off|L2,A,10% off,,2", "R1,A,now $1.35"),
    ("L1,A,bogo|L2,A,$0.30 off,,2", "R1,A,2 for $2|R2,A,$0.30 off,,2"),
  )
  expect audit_of(store_of(labels.split('|').list(), rules.split('|').list())).findings.is_empty()
}

test "the order of the rows doesn't decide who gets an odd cent" {
  rest = ["X2,A,buy 2 save $1.01,,2", "X3,A,10% off,,3,X0"]
  labels = ["X0,A,$0.35 off,1", "X1,A,$0.35 off,1", rest[0], rest[1]]
  store = store_of(labels, [labels[1], labels[0], rest[0], rest[1]])
  expect audit_of(store).findings.is_empty()
}

test "offers that only agree at one price are flagged by a mixed basket" {
  [finding] = audit_of(store_of(["L1,A;D,buy 2 save 50%"], ["R1,A;D,bogo"])).findings
    else panic("expected one")
  expect finding.sample.basket == [0, 3] and finding.sample.difference() == 0.50
}

test "a rule that needs a card and also ends early is reported for both" {
  store = store_of(["L1,A,bogo"], ["R1,A,bogo,,,,member,,2027-01-02"])
  expect audit_of(store).findings.map(finding => (finding.cause, finding.sample.visit.date))
    == [(:falls_short(0, 0, :card), january(1)), (:falls_short(0, 0, :dates), january(3))]
  expect audit_of(store, last_day: 2).findings.size == 1
}

test "two wrong price tags with the same price are both reported" {
  store = store_of(["L1,A,$1.85,,,,,,2027-01-01", "L2,A,$1.85,,,,,2027-01-02"], [])
  expect audit_of(store).findings.map(finding => rows_named(finding.cause)) == [[0], [1]]
}

test "each wrong price tag is reported, even if a limited sale hides them in small baskets" {
  sale = "X,A;B,now $1,2"
  found = causes(["L1,A,$1.85", "L2,B,$1.85", sale], [sale])
  expect found.map(cause => rows_named(cause)) == [[0], [1]]
}

test "each flavor's multi-buy that isn't in force is reported" {
  found = causes(["L1,A;B,bogo"], ["R1,A,bogo,,,,,,2026-12-31", "R2,B,bogo,,,,member"])
  expect found.has(:falls_short(0, 0, :dates)) and found.has(:falls_short(0, 1, :card))
}

test "overcharges come first, and the largest first" {
  findings = audit_of(store_of(["L1,A,5% off", "L2,B,10% off"], ["R1,C,$1 off"])).findings
  expect findings.map(finding => finding.sample.difference()) == [0.20, 0.10, 1.00]
}

test "an overcharge that takes two stacked multi-buys on different products" {
  offers = ["X1,all,bogo", "X2,A,2 for $3,1,2"]
  store = store_of(offers, [offers[0], offers[1], "R3,A,$1.85"])
  expect audit_of(store).findings.any(finding => finding.cheaper == :shelf)
}

test "if any basket differs on any visit, the audit finds one that differs that way" (seed: u64) {
  (store, _) = cells.slipped_store(seed, 2)
  reported = audit_of(store, Effort { max_items: 4 }).findings.map(finding => finding.cheaper)
  for day in 1..=3 {
    for visit in [Visit { date: january(day) }, Visit { date: january(day), card: "member" }] {
      for basket in all_baskets(4) {
        if store.compare(basket, visit).cheaper_side() is some(side) { expect reported.has(side) }
      }
    }
  }
}

test "every sample comes to its two totals when it's scanned again, backward" (seed: u64) {
  (store, _) = cells.slipped_store(seed, 5)
  for finding in audit_of(store, Effort { max_items: 6 }).findings {
    for side in Side.all {
      again = store.book(side).ring_up(finding.sample.basket.reversed(), finding.sample.visit)
      expect again.total() == finding.sample.receipt(side).total()
    }
  }
}

test "each flavor that has a fault is named, however many ring up alike" (seed: u64) {
  var rng = random.new(seed)
  offer = drawn.pick<Text>(edit rng, ["2 for $3", "3 for $5", "20% off"])
  var labels: List<Text> = ["X,A;B;C,{offer}"], rules = List<Text>(), sound = List<Text>()
  var wrong_tags = List<ProductId>(), wrong_offers = List<ProductId>()
  for product, sku in ["A", "B", "C"] {
    if rng.chance(0.3) {
      labels.push("T{sku},{sku},$1.85")
      wrong_tags.push(product)
    }

    if rng.chance(0.4) {
      sound.push(sku)
    } else {
      wrong_offers.push(product)
      terms = drawn.pick<Text>(edit rng, ["", ",,,,member", ",,,,,,2026-12-31"])
      if not terms.is_empty() { rules.push("R{sku},{sku},{offer}{terms}") }
    }
  }

  if not sound.is_empty() { rules.push("X,{sound.join(";")},{offer}") }

  // This hides every fault from a basket of one unit.
  sale = "S,A;B;C,now $0.50,1"
  store = store_of((labels + [sale]).map(row => row[..]), (rules + [sale]).map(row => row[..]))
  audit = audit_of(store, Effort { max_items: 6 }, last_day: 1)
  var tags = Set<ProductId>(), offers = Set<ProductId>()
  for finding in audit.findings {
    edit named = if finding.cause is :regular_price(_, _, _) { tags } else { offers }
    named.extend(products_named(store, finding))
  }

  expect tags == Set.of(wrong_tags) and offers.has_all(Set.of(wrong_offers))
}
