// Offers that have too many baskets to try them all: their samples find a fault, or the report says
// that they were only partly tried.
import random
import server/scenarios { CommandResult }
import ./audit { audit_of }
import ./books { Visit }
import ./checks { accounts_for, blames_only_faults }
import ./deals { Deal, Money }
import ./drawn { DrawnStore }
import ./efforts { Effort }
import ./faults { Fault }
import ./fixtures { files_of, january, pantry, store_of }
import ./main { nothing_found, run_audit, run_on, sample }
import ./model { Row }
import ./pricing
import ./receipts { Offer, ProductId }
import ./stores { RowId, Side, Store }

// Sampled mixes.

// Returns a label such as "5 for $5" on all of so many products, and their prices from $1.50 up.
fn dollar_deal(product_count: Size, quantity: Int) -> (Row, List<deals.Price>) {
  offer = Offer { id: 0, deal: Deal { quantity, reward: :pay(Money(quantity)) } }
  (
    Row { products: List.filled_by(product_count, product => product), terms: :offer(offer) },
    List.filled_by(product_count, at => Money.units(150 + 7 * at)),
  )
}

// Draws a large multi-buy on so many prices that its baskets have to be sampled, and may stack a
// discount on it.
fn wide_store(edit rng: random.Rng, fault: Fault) -> DrawnStore {
  quantity = rng.between(5, 12)
  (label, prices) = dollar_deal(rng.between(10, 14), quantity)
  var labels: List<Row> = [label]
  if rng.chance(0.5) {
    discount = Offer { id: 1, deal: Deal { quantity: 1, reward: :save(0.10) }, layer: 2 }
    labels.push(Row { ..label, terms: :offer(discount) })
  }

  odd_ones = rng.sample(label.products, rng.between(1, 3))
  faults.plant(prices, labels, fault, odd_ones, limit: 24 / quantity - 1)
}

test "sampled trials of up to 24 units find each kind of fault in a large multi-buy" (seed: u64) {
  set_time_limit(120s)

  var rng = random.new(seed)
  fault = drawn.pick(edit rng, faults.of_multibuys)
  audit = audit_of(wide_store(edit rng, fault).write(edit rng).load(), last_day: 1)
  expect audit.partly_tried.has(RowId { side: :shelf, id: 0 })
  [finding] = audit.findings else panic("expected one")
  expect finding.cheaper == :shelf
  expect fault.is_named_by(finding.cause)
  if fault == :limited { expect finding.sample.basket.size > 12 }
}

// Bulk offers.

test "a bulk offer that has no rule is reported" with scenarios {
  stdout = """
    Overcharge of $3.00: no rule matches label L1
      label     L1 (line 2) "30 for $12"
      basket    30 x RAMEN (Ramen), on 2027-01-08 with no card
      shelf     $12.00 = $15.00 - $3.00 (L1)
      checkout  $15.00

    Found 1 overcharge and 0 undercharges on 2027-01-08.

    """
  files = files_of(pantry, ["L1,RAMEN,30 for $12"], [])
  expect run_audit(files) == CommandResult { exit_code: 1, stdout }
}

test "a limit that only shows at 40 units is reported" with scenarios {
  stdout = """
    Overcharge of $5.00: rule R1 reaches its limit before label L1
      label     L1 (line 2) "10 for $10"
      rule      R1 (line 2) "10 for $10", limit 3
      basket    40 x SOUP (Soup), on 2027-01-08 with no card
      shelf     $40.00 = $60.00 - $20.00 (L1)
      checkout  $45.00 = $60.00 - $15.00 (R1)

    Found 1 overcharge and 0 undercharges on 2027-01-08.

    """
  files = files_of(pantry, ["L1,SOUP,10 for $10"], ["R1,SOUP,10 for $10,3"])
  expect run_audit(files) == CommandResult { exit_code: 1, stdout }
}

test "bulk offers that charge the same pass, with nothing left untried" with scenarios {
  files = files_of(pantry, ["L1,SOUP,buy 10 save $5,3"], ["R1,SOUP,10/$10,3"])
  expect run_audit(files) == CommandResult { stdout: nothing_found }
}

test "a bulk offer that stacks on a sale is tried to its full size" {
  sale = "X,A,10% off"
  audit = audit_of(store_of([sale, "L1,A,10 for $10,,2"], [sale, "R1,A,10 for $10,9,2"]))
  expect audit.findings.map(finding => (finding.cause, finding.sample.basket.size))
    == [(:falls_short(1, 1, :limit), 100)]
  expect audit.partly_tried.is_empty()
}

test "an offer's one use is tried, even if its limit is out of reach" {
  audit = audit_of(store_of(["L1,A,30 for $50,5"], []))
  expect audit.findings.map(finding => finding.sample.basket.size) == [30]
  expect audit.partly_tried.keys() == [RowId { side: :shelf, id: 0 }]
}

// Draws a multi-buy whose rule has the fault, which first shows at `size` units.
fn bulk_store(edit rng: random.Rng, fault: Fault, product_count: Size, size: Int) -> DrawnStore {
  divisors = List.filled_by(size - 1, at => at + 1).filter(divisor => size % divisor == 0)
  quantity = if fault == :limited { drawn.pick(edit rng, divisors) } else { size }
  (label, prices) = dollar_deal(product_count, quantity)
  odd_one = drawn.pick(edit rng, label.products)
  faults.plant(prices, [label], fault, [odd_one], limit: size / quantity - 1)
}

test "each kind of fault that takes 25 to 100 units is found at just that size" (seed: u64) {
  set_time_limit(120s)

  var rng = random.new(seed)
  fault = drawn.pick(edit rng, faults.of_multibuys)
  product_count = rng.between(if fault is :left_out | :split_in_two { 2 } else { 1 }, 3)
  size = drawn.pick(edit rng, [25, 100, rng.between(25, 100)])
  audit = audit_of(bulk_store(edit rng, fault, product_count, size).write(edit rng).load())
  [finding] = audit.findings else panic("expected one")
  expect finding.cheaper == :shelf and finding.sample.basket.size == size
  expect fault.is_named_by(finding.cause)

  // Only mixes are left out.
  expect audit.partly_tried.is_empty() == (product_count == 1)
}

// Saying what was cut short.

test "a limit beyond the largest basket is only partly tried" {
  (limit, max_items) = each((100, none), (24, some(24)), (30, some(30)))
  audit = audit_of(store_of(["L1,A,$1 off"], ["R1,A,$1 off,{limit}"]), Effort { max_items })
  expect audit.findings.is_empty()
    and audit.partly_tried.keys() == [RowId { side: :checkout, id: 0 }]
}

test "a sound offer on one product is named as cut short just if it takes over 100 units" {
  size = each(2..=110)
  audit = audit_of(store_of(["L1,A,{size} for ${size}"], ["R1,A,buy {size} save ${size}"]))
  expect audit.findings.is_empty() and audit.partly_tried.is_empty() == (size <= 100)
}

test "audit says so when it has too little work to price a basket" with scenarios {
  files = files_of(sample.products, ["L1,SOUP,bogo"], [])
  expect run_audit(files, "--max-work 1").stdout.lines() == [
    "Found 0 overcharges and 0 undercharges on 2027-01-08.",
    "Only some baskets were tried for label L1.",
  ]
  expect run_on(files, "audit p l r --max-work 2").exit_code == 1
}

// Two multi-buys share product 0, and only stack on the shelf. Each also has `others` products of
// its own, and only saves anything if one of its units is the product at `dear` among those.
fn overlapping_store(others: Size, dear: Size) -> DrawnStore {
  own = List.filled_by(
    others,
    at => deals.Price(if at == dear { Money(6) } else { Money.units(110 + at) }),
  )
  deal = Deal { quantity: 2, reward: :pay(7) }
  lower = Row {
    products: List.filled_by(others + 1, at => at),
    terms: :offer(Offer { id: 0, deal }),
  }

  products: List<ProductId> =
    List.filled_by(others + 1, at => if at == 0 { 0 } else { others + at })
  upper = Offer { id: 1, deal, layer: 2 }
  DrawnStore {
    prices: [deals.Price(2)] + own + own,
    labels: [lower, Row { products, terms: :offer(upper) }],
    rules: [lower, Row { products, terms: :offer(Offer { ..upper, excluded: [0] }) }],
  }
}

fn is_found_or_cut_short(others: Size, dear: Size) -> Bool {
  var rng = random.new(0)
  store = overlapping_store(others, dear).write(edit rng).load()
  visit = Visit { date: january(1) }
  expect store.compare([0, 1 + dear, 1 + others + dear], visit).cheaper_side() == :shelf

  audit = audit_of(store, Effort { max_baskets: 100_000 }, last_day: 1)
  not audit.findings.is_empty() or audit.partly_tried.has(RowId { side: :checkout, id: 1 })
}

test "an offer is named as cut short if a wider trial left out some of its neighbor's products" {
  expect is_found_or_cut_short(7, 6)
}

test "wherever the one product that shows a fault is, it's found or the report says it may not be" {
  others = each(1..9)
  expect is_found_or_cut_short(others, each(0, others / 2, others - 1))
}

fn is_quick(store: Store, basket: [ProductId], visit: Visit) -> Bool {
  Side.all.all(side => {
    items = basket.map(product => store.book(side).item(product, visit))
    _ = pricing.cheapest(items, max_work: 20_000) catch _ { return false }
    true
  })
}

test "at the default size, a basket that differs is reported or its offer is named as cut short" (
  seed: u64,
) {
  set_time_limit(120s)

  var rng = random.new(seed)
  rows = drawn.faulty_store(edit rng, 1, has_parts: each(false, true))
  store = rows.write(edit rng).load()
  audit = audit_of(store, Effort { max_work: 5000 }, first_day: 2, last_day: 2)
  expect blames_only_faults(audit, rows)
  for shopper in drawn.all_shoppers().filter(shopper => shopper.day == 2) {
    for _ in 0..10 {
      favorites = rows.draw_basket(edit rng, 2)
      basket = List.filled_by(rng.between(1, 24), _ => drawn.pick(edit rng, favorites))
      is_cut_short = audit.partly_tried.any(row => {
        basket.any(product => rows.rows(row.side)[row.id].applies(product, shopper))
      })

      if is_cut_short or not is_quick(store, basket, drawn.visit_of(shopper)) { continue }
      expect accounts_for(audit, rows, store.compare(basket, drawn.visit_of(shopper)), shopper)
    }
  }
}
