// A slow, plain account of what a basket costs. It borrows the program's types and none of its
// code, so that a slip there can't change both.
import ./books { Terms }
import ./deals { Price, Quantity, Reward }
import ./receipts { ListingId, Membership, Offer, ProductId }

pub data Unit {
  product: Int,
  cents: Int,
  offered: List<ListingId>,
  memberships: List<Membership> = [],
  used: List<Offer> = [],
}

// The prices of a set come part by part.
fn saving_on(prices: [Int], reward: Reward) -> Int {
  match reward {
    :pay(amount) => max(prices.sum() - amount.units, 0)
    :save(amount) => min(prices.sum(), amount.units)
    :percent_off(percent, count) => (prices.sorted()[..count].sum() * percent.units + 5000) / 10_000
    :percent_off_last(percent, count) =>
      (prices.reversed()[..count].sum() * percent.units + 5000) / 10_000
  }
}

// Returns ways to line the group up part by part, with each unit in a part that has its product:
// one for each choice of the last part's units. `sizes` are those of its first few parts.
fn lineups(units: [Unit], group: [Int], offer: Offer, sizes: [Quantity]) -> List<List<Int>> {
  count = sizes.last() else return [copy group]
  earlier = sizes[..sizes.size - 1]
  var found = List<List<Int>>()
  for subset in 0..(1 << group.size) {
    last = members(subset, group.size).map(index => group[index])
    if last.size != count { continue }
    if not last.all(at => units[at].memberships.has((offer.id, earlier.size))) { continue }
    rest =
      lineups(units, group.filter(at => not last.has(at)), offer, earlier).first() else continue
    found.push(rest + last)

    // The order of the earlier parts' units changes nothing.
    if sizes.size < offer.part_sizes.size { break }
  }

  found
}

fn qualifies(unit: Unit, offer: Offer) -> Bool {
  unit.offered.has(offer.id) and unit.used.all(used => {
    used.layer != offer.layer
      and not used.excluded.has(offer.id)
      and not offer.excluded.has(used.id)
  })
}

// Shares the saving by price. Odd cents go to the largest remainders, then in catalog order, and
// then to the cheaper unit. Returns an outcome for each way to break the ties that are left.
fn after_use(units: [Unit], group: [Int], offer: Offer) -> List<List<Unit>> {
  prices = group.map(at => units[at].cents)
  saving = saving_on(prices, offer.deal.reward)
  if saving == 0 { return [] }
  whole = prices.sum()
  odd_cents = saving - prices.sum(price => saving * price / whole)
  ranks = units.map(unit => (-(saving * unit.cents % whole), unit.product, unit.cents))

  var outcomes = List<List<Unit>>(), seen = Set<List<(Int, Int, List<ListingId>)>>()
  for subset in 0..(1 << group.size) {
    lucky = members(subset, group.size).map(index => group[index])
    if lucky.size != odd_cents { continue }
    if group.any(at => not lucky.has(at) and lucky.any(other => ranks[at] < ranks[other])) {
      continue
    }

    var after = copy units
    for at in group {
      after[at].cents -= saving * units[at].cents / whole + (if lucky.has(at) { 1 } else { 0 })
      after[at].used.push(offer)
    }

    kinds = after.map(unit => (unit.product, unit.cents, unit.used.map(used => used.id))).sorted()
    if seen.add(kinds) { outcomes.push(after) }
  }

  outcomes
}

fn members(subset: Int, size: Size) -> List<Int> {
  List.filled_by(size, at => Int(at)).filter(at => ((subset >> at) & 1) == 1)
}

// Tries every subset of the units for every use of every offer, and returns the lowest total in
// cents. The offers are in order of layer. The uses of one offer share no units, so trying them in
// one order is enough.
pub fn lowest_total(units: [Unit], offers: [Offer], uses: Int = 0, from: Int = 0) -> Int {
  offer = offers.first() else return units.sum(unit => unit.cents)
  var best = lowest_total(units, offers[1..])
  if offer.limit is some(limit) and uses >= limit { return best }
  for subset in from..(1 << units.size) {
    group = members(subset, units.size)
    if group.size != offer.deal.quantity { continue }
    if not group.all(at => qualifies(units[at], offer)) { continue }
    for lineup in lineups(units, group, offer, offer.part_sizes) {
      for after in after_use(units, lineup, offer) {
        best = min(best, lowest_total(after, offers, uses + 1, subset))
      }
    }
  }

  best
}

// Returns what the group costs with one use of the multi-buy, after trying each of its units with
// and without the sale.
fn lowest_for_group(group: [Unit], sale: Offer, multibuy: Offer) -> Int {
  totals = List.filled_by(1 << group.size, on_sale => {
    var prices = group.map(unit => unit.cents)
    for at in members(on_sale, group.size) {
      if qualifies(group[at], sale) { prices[at] -= saving_on([prices[at]], sale.deal.reward) }
    }

    prices.sum() - saving_on(prices, multibuy.deal.reward)
  })

  totals.min() else never
}

// Like `lowest_total`, for just a single-unit sale with no limit and a multi-buy that stacks on it.
// It keeps the lowest total of each subset of the units, so it can take a dozen.
pub fn lowest_stacked_total(units: [Unit], sale: Offer, multibuy: Offer) -> Int {
  alone = units.map(unit => lowest_total([unit], [sale]))
  var lowest = List<Int>(), groups = List<(Int, Int)>()
  for subset in 0..(1 << units.size) {
    positions = members(subset, units.size)
    lowest.push(positions.sum(at => alone[at]))
    if positions.size != multibuy.deal.quantity { continue }
    if not positions.all(at => qualifies(units[at], multibuy)) { continue }
    totals = lineups(units, positions, multibuy, multibuy.part_sizes)
      .map(lineup => lowest_for_group(lineup.map(at => units[at]), sale, multibuy))
    if totals.min() is some(total) { groups.push((subset, total)) }
  }

  // Each round allows one more use. Larger subsets go first, so they build on the round before.
  for _ in 0..(multibuy.limit else units.size / multibuy.deal.quantity) {
    for subset in reverse 0..lowest.size {
      for (group, total) in groups {
        if (subset & group) != group { continue }
        lowest[subset] = min(lowest[subset], lowest[subset - group] + total)
      }
    }
  }

  lowest[lowest.size - 1]
}

// Days are those of January 2027.
pub data Shopper { day: Int, card: Text? = none }

// A label or a rule. An offer's id is the position of its row.
pub data Row {
  products: List<ProductId>,
  part_products: List<List<ProductId>> = [],
  terms: Terms,
  starts: Int? = none,
  ends: Int? = none,
  cards: List<Text> = [],
}

pub fn Row.applies(self, product: ProductId, shopper: Shopper) -> Bool {
  @products.has(product)
    and (@starts else 1) <= shopper.day <= (@ends else 31)
    and (@cards.is_empty() or @cards.any(card => shopper.card == card))
}

// Returns what the basket costs in cents, given the catalog's prices and one file's rows.
pub fn total(prices: [Price], rows: [Row], basket: [ProductId], shopper: Shopper) -> Int {
  units = basket.map(product => {
    var tags = List<Price>(), offered = List<ListingId>(), memberships = List<Membership>()
    for row in rows {
      if not row.applies(product, shopper) { continue }
      match row.terms {
        :regular_price(price) => tags.push(price)
        :offer(offer) => {
          offered.push(offer.id)
          for part, products in row.part_products {
            if products.has(product) { memberships.push((offer.id, part)) }
          }
        }
      }
    }

    Unit { product, cents: (tags.min() else prices[product]).units, offered, memberships }
  })

  offers = rows.filter_map(row => if row.terms is :offer(offer) { offer } else { none })
  lowest_total(units, offers.sorted_by(offer => offer.layer))
}
