const bogo = Offer { id: 0, deal: Deal { quantity: 2, reward: :percent_off(100, 1) } }
const sale = Offer { id: 1, deal: Deal { quantity: 1, reward: :pay(1.50) } }

const coupon = Offer {
  id: 2,
  deal: Deal { quantity: 1, reward: :percent_off(10, 1) },
  layer: 2,
  excluded: [1],
}

fn receipt_of(prices: [Price]) -> Receipt {
  Receipt(prices.map(regular => Item { product: 0, regular, offers: [bogo, sale, coupon] }))
}

fn Receipt.using(self, offer: Offer, positions: [Size]) -> Receipt {
  @with_offer(offer, positions) else panic("the offer was refused")
}

test "a saving is shared by price, and a higher layer starts from what's left" {
  paired = receipt_of([3.00, 1.00]).using(bogo, [0, 1])
  expect paired.lines.map(line => line.price) == [2.25, 0.75]
  expect paired.using(coupon, [0]).total() == 2.77
}

test "a unit can't count twice in one layer" {
  paired = receipt_of([2.00, 2.00, 2.00]).using(bogo, [0, 1])
  expect paired.with_offer(bogo, [1, 2]) is none
  expect paired.with_offer(bogo, [2, 2]) is none
  expect paired.using(sale, [2]).total() == 3.50
}

test "an offer doesn't stack on one that it excludes" {
  expect receipt_of([2.00]).using(sale, [0]).with_offer(coupon, [0]) is none
}

test "an offer is refused once it has reached its limit" {
  limited = Offer { ..bogo, limit: 2 }
  fresh = Receipt(List.filled(6, Item { product: 0, regular: 2, offers: [limited] }))
  expect fresh.using(limited, [0, 1]).using(limited, [2, 3]).with_offer(limited, [4, 5]) is none
}

test "an offer needs its whole quantity, its own products and a saving" {
  expect receipt_of([2.00]).with_offer(bogo, [0]) is none
  expect receipt_of([2.00]).with_offer(Offer { ..sale, id: 9 }, [0]) is none
  expect receipt_of([1.50]).with_offer(sale, [0]) is none
}

test "an offer is unused while the dearest units that are left would save by it" {
  offers = [Offer { id: 0, deal: Deal { quantity: 2, reward: :pay(3) }, limit: 2 }]
  prices: List<Price> = [2, 1, 2, 2, 1, 2, 2, 2]
  fresh = Receipt(prices.map(regular => Item { product: 0, regular, offers }))
  once = fresh.using(offers[0], [0, 2])
  expect fresh.has_unused_offer() and once.has_unused_offer()
  expect not once.using(offers[0], [3, 5]).has_unused_offer()
  expect not Receipt(prices[..2].map(regular => Item { product: 0, regular, offers }))
    .has_unused_offer()
}

// Buy a main, and get a drink free.
const lunch = Offer {
  id: 0,
  deal: Deal { quantity: 2, reward: :percent_off_last(100, 1) },
  part_sizes: [1, 1],
}

// Each unit has a price, and the parts that it's in.
fn lunch_receipt(units: [(Price, List<Size>)]) -> Receipt {
  Receipt(units.map(((regular, parts)) => {
    Item { product: 0, regular, offers: [lunch], memberships: parts.map(part => (lunch.id, part)) }
  }))
}

test "a deal with parts needs a unit of its own in each part" {
  fresh = lunch_receipt([(1, [0]), (1, [0]), (3, [0, 1])])
  (positions, set) = each(([0, 1], [0, 1]), ([0, 2], [2, 0]), ([2, 2], [2, 2]), ([0, 1], [0, 2]))
  expect fresh.with_offer(lunch, positions.map(at => Size(at)), set.map(at => Size(at))) is none
  expect fresh.with_offer(lunch, [0, 2]) is none
}

test "the last part is reduced whatever it costs, and the whole set shares the saving" {
  receipt = lunch_receipt([(3, [1]), (1, [0])]).with_offer(lunch, [0, 1], [1, 0])
    else panic("that's a full set")
  expect receipt.lines.map(line => line.price) == [0.75, 0.25]
}

test "a deal with parts is only unused while a full set would save by it" {
  expect lunch_receipt([(3, [0, 1]), (0, [0])]).has_unused_offer()
  expect not lunch_receipt([(3, [0, 1]), (0, [1])]).has_unused_offer()
  expect not lunch_receipt([(3, [0]), (3, [0])]).has_unused_offer()
}
