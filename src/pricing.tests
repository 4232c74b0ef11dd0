import random
import server/scenarios { CommandResult }
import ./deals { Deal, Money, Quantity, Reward }
import ./drawn
import ./fixtures { files_of }
import ./main { run_on }
import ./model { Unit }

fn offer_of(id: ListingId, quantity: Quantity, reward: Reward) -> Offer {
  Offer { id, deal: Deal { quantity, reward } }
}

fn total_of(count: Size, regular: Price, offers: [Offer]) -> Money {
  cheapest(List.filled(count, Item { product: 0, regular, offers })).total()
}

expect cheapest([]).total() == 0

test "units left over from a multi-buy get the next best price" {
  offers = [offer_of(0, 3, :pay(5)), offer_of(1, 1, :save(0.10))]
  expect total_of(7, 1.99, offers) == 11.89
}

test "the largest saving isn't always part of the cheapest mix" {
  expect total_of(4, 2.00, [offer_of(0, 3, :pay(4.50)), offer_of(1, 2, :pay(3))]) == 6
}

test "a limited offer goes to the units that save most" {
  offers = [Offer { ..offer_of(0, 1, :percent_off(50, 1)), limit: 1 }]
  items = [Item { product: 0, regular: 2, offers }, Item { product: 1, regular: 6, offers }]
  expect cheapest(items).total() == 5
}

test "a smaller offer wins if only it stacks" {
  coupon = Offer { ..offer_of(2, 2, :save(1)), layer: 2, excluded: [0] }
  offers = [offer_of(0, 1, :save(0.60)), offer_of(1, 1, :save(0.20)), coupon]
  expect total_of(3, 2.00, offers) == 4.00
}

test "units that tie for an odd cent are tried in each order that differs" {
  keys: List<LineKey> = [
    (0, 2, [0]),
    (0, 2, [0]),
    (0, 2, [1]),
    (1, 2, [0]),
    (1, 2, [1]),
    (1, 3, [2]),
  ]
  var orders = List<Text>()
  each_choice(List.filled_by(6, at => (copy keys[at], Size(at))), 6, positions => {
    orders.push(positions.map(at => "{keys[at].2[0]}").join(""))
  })

  expect orders.join(" ") == "001012 001102 010012 010102 100012 100102"
}

test "a search that runs out of work gives no total" {
  items = List.filled(6, Item { product: 0, regular: 2, offers: [offer_of(0, 2, :pay(3))] })
  expect cheapest(items, max_work: 17) fails TooManyChoices {}
  expect cheapest(items, max_work: 18).total() == 9
}

// The offers come in order of layer.
fn random_offers(edit rng: random.Rng) -> List<Offer> {
  var offers = List<Offer>(), layer = 1
  for id in 0..rng.below(6) {
    quantity = 1 + rng.below(3)
    reward: Reward = match rng.below(3) {
      0 => :pay(Money.units(rng.below(250 * quantity)))
      1 => :save(Money.units(rng.below(150)))
      else => :percent_off(deals.Hundredths(5 * rng.below(21)), 1 + rng.below(quantity))
    }

    layer += rng.below(2)
    excluded: List<ListingId> = [rng.below(12)]
    offers.push(Offer {
      ..offer_of(id, quantity, reward),
      limit: Quantity.of(rng.below(6) - 3),
      layer,
      excluded,
    })
  }

  offers
}

fn units_of(items: [Item]) -> List<Unit> {
  items.map(item => Unit {
    product: item.product,
    cents: item.regular.units,
    offered: item.offers.map(offer => offer.id),
    memberships: item.memberships,
  })
}

// Takes the shortcut, which `cheapest` keeps for larger baskets.
fn shortcut_total(items: [Item]) -> Money {
  offers = usable_offers(items)
  search(with_sure_sales(items, offers), offers, default_max_work, proof_only(items)).total()
}

test "the shortcut doesn't give a sale that would cost more later" {
  sale = offer_of(0, 1, :save(0.10))
  pair = Offer { ..offer_of(1, 2, :pay(2)), layer: 2 }
  plain = Item { product: 0, regular: 2, offers: [sale, pair] }

  // The sale would rule the multi-buy out.
  rival = each(Offer { ..pair, excluded: [0] }, Offer { ..pair, layer: 1 })
  expect shortcut_total(List.filled(2, Item { ..plain, offers: [sale, rival] })) == 2

  // It would take the place of a better one, that has a limit.
  coupon = Offer { ..offer_of(2, 1, :pay(0)), limit: 2 }
  expect shortcut_total(List.filled(2, Item { ..plain, offers: [sale, pair, coupon] })) == 0

  // On the unit that ends up free, it would leave the other one a larger part of the $2.
  free = Offer { ..offer_of(2, 1, :pay(0)), layer: 3 }
  other = Item { product: 1, regular: 2, offers: [pair] }
  expect shortcut_total([Item { ..plain, offers: [sale, pair, free] }, other]) == 1
}

test "a sale that makes no difference is left off a small basket's receipt" {
  offers = [offer_of(0, 1, :save(0.10)), Offer { ..offer_of(1, 2, :pay(2)), layer: 2 }]
  expect cheapest(List.filled(2, Item { product: 0, regular: 2, offers })).offers() == [offers[1]]
}

test "the search finds the same total as trying everything" (seed: u64) {
  var rng = random.new(seed)
  for _ in 0..10 {
    offers = random_offers(edit rng)
    products = List.filled_by(3, product => Item {
      product,
      regular: Money.units(rng.below(5) * 83),
      offers: offers.filter(_ => rng.below(4) > 0),
    })

    items = List.filled_by(rng.below(6), _ => products[rng.below(3)])
    lowest = model.lowest_total(units_of(items), offers)
    expect cheapest(items).total().units == lowest
    expect shortcut_total(items).units == lowest
  }
}

// The rewards are for units that cost from $5 to $25.
fn wine_rewards(edit rng: random.Rng, quantity: Quantity) -> List<Reward> {
  percent = deals.Hundredths.units(rng.between(1, 100_00))
  [
    :pay(Money.units(rng.between(500, 1500) * quantity)),
    :save(Money.units(rng.between(1, 700) * quantity)),
    :percent_off(percent, quantity),
    :percent_off(percent, rng.between(1, quantity)),
  ]
}

test "any twelve units under a sale and a multi-buy on top get their lowest total quickly" {
  set_time_limit(120s)

  quantity = each(2..=12)
  kind = each(0..4)
  var rng = random.new(u64(4 * quantity + kind))
  sale = offer_of(0, 1, wine_rewards(edit rng, 1)[rng.below(4)])
  multibuy = Offer {
    ..offer_of(1, quantity, wine_rewards(edit rng, quantity)[kind]),
    limit: Quantity.of(rng.between(-4, 2)),
    layer: 2,
  }

  // Most baskets have twelve different products with both offers, which is the most work.
  is_plain = rng.chance(0.7)
  products = List.filled_by(12, product => Item {
    product,
    regular: Money.units(rng.between(500, 2500)),
    offers: [sale, multibuy].filter(_ => is_plain or rng.chance(0.9)),
  })

  items = products.map(item => if is_plain or rng.chance(0.8) { item } else { products[0] })

  // That's a twentieth of what `price` allows.
  expect cheapest(items, max_work: 1_000_000).total().units
    == model.lowest_stacked_total(units_of(items), sale, multibuy)
}

// Puts the item in one part of each of its offers, and in each other part by this chance.
fn in_parts(edit rng: random.Rng, take item: Item, overlap: F64) -> Item {
  for offer in copy item.offers {
    for part in 0..offer.part_sizes.size {
      if part == item.product % offer.part_sizes.size or rng.chance(overlap) {
        item.memberships.push((offer.id, part))
      }
    }
  }

  item
}

test "with parts too, the search finds the same total as trying everything" (seed: u64) {
  var rng = random.new(seed)
  for _ in 0..10 {
    offers = random_offers(edit rng).map(offer => if offer.deal.quantity > 1 and rng.chance(0.8) {
      drawn.with_parts(edit rng, offer)
    } else {
      offer
    })

    products = List.filled_by(3, product => {
      regular: Price = Money.units(rng.below(5) * 83)
      in_parts(
        edit rng,
        Item { product, regular, offers: offers.filter(_ => rng.below(6) > 0) },
        0.4,
      )
    })

    items = List.filled_by(rng.below(6), _ => products[rng.below(3)])
    lowest = model.lowest_total(units_of(items), offers)
    expect cheapest(items).total().units == lowest
    expect shortcut_total(items).units == lowest
  }
}

test "any twelve units under a deal with parts, alone or on a sale, get their lowest total" {
  set_time_limit(120s)

  quantity = each(2, 3, 4, 5, 6, 12)
  kind = each(0..4)
  var rng = random.new(u64(4 * quantity + kind))
  sale = offer_of(0, 1, wine_rewards(edit rng, 1)[rng.below(4)])
  deal = drawn.with_parts(edit rng, Offer {
    ..offer_of(1, quantity, wine_rewards(edit rng, quantity)[kind]),
    limit: Quantity.of(rng.between(-4, 2)),
    layer: 2,
  })

  // It's the most work if every product is in every part.
  overlap = if rng.chance(0.5) { 1.0 } else { 0.3 }
  offers: List<Offer> = if rng.chance(0.7) { [sale, deal] } else { [deal] }
  items = List.filled_by(12, product => {
    in_parts(
      edit rng,
      Item { product, regular: Money.units(rng.between(500, 2500)), offers },
      overlap,
    )
  })

  expect cheapest(items).total().units == model.lowest_stacked_total(units_of(items), sale, deal)
}

// Prices twelve different bottles, each a dollar dearer than the last.
fn price_wine(cheapest: Money) -> CommandResult {
  skus = List.filled_by(12, at => "W{(at + 1).zero_pad(2)}")
  rows = List.filled_by(12, at => "{skus[at]},Wine {skus[at][1..]},{cheapest + Money(at)},wine")
  files = files_of(
    "sku,name,price,groups\n{rows.join("\n")}",
    ["L1,wine,$1 off", "L2,wine,buy 6 save 10%,,2"],
    ["R1,wine,save $1", "R2,wine,buy 6 save 10%,,2"],
  )
  run_on(files, "price p l r {skus.join(" ")} --on 2027-01-08")
}

test "a mixed case of wine gets its lowest total" with scenarios {
  set_time_limit(120s)

  shelf = """
    Shelf
      W01    Wine 01   $10.80  = $13.00 - $1.00 (L1) - $1.20 (L2)
      W02    Wine 02   $11.70  = $14.00 - $1.00 (L1) - $1.30 (L2)
      W03    Wine 03   $12.60  = $15.00 - $1.00 (L1) - $1.40 (L2)
      W04    Wine 04   $13.50  = $16.00 - $1.00 (L1) - $1.50 (L2)
      W05    Wine 05   $14.40  = $17.00 - $1.00 (L1) - $1.60 (L2)
      W06    Wine 06   $15.30  = $18.00 - $1.00 (L1) - $1.70 (L2)
      W07    Wine 07   $16.20  = $19.00 - $1.00 (L1) - $1.80 (L2)
      W08    Wine 08   $17.10  = $20.00 - $1.00 (L1) - $1.90 (L2)
      W09    Wine 09   $18.00  = $21.00 - $1.00 (L1) - $2.00 (L2)
      W10    Wine 10   $18.90  = $22.00 - $1.00 (L1) - $2.10 (L2)
      W11    Wine 11   $19.80  = $23.00 - $1.00 (L1) - $2.20 (L2)
      W12    Wine 12   $20.70  = $24.00 - $1.00 (L1) - $2.30 (L2)
      Total           $189.00

    """
  checkout = shelf.replace("Shelf", "Checkout").replace("(L", "(R")
  expect price_wine(13.00) == CommandResult { stdout: shelf + checkout }
  outcome = price_wine(12.99)
  expect outcome.exit_code == 0 and outcome.stdout.count("$188.90\n") == 2
}
