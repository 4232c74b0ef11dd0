// Receipts, which record the offers that each unit counts toward. Only this module can reduce a
// price, so its rules hold whatever mix of offers a search proposes.
import ./assignment
import ./deals { Deal, Money, Price, Quantity }

part proofs/receipts

pub type ProductId = Size  // a position in the catalog
pub type ListingId = Size  // a position among the labels, or among the rules

pub data Offer {
  id: ListingId,
  deal: Deal,
  limit: Quantity? = none,  // uses in one basket
  layer: Quantity = 1,      // a higher layer stacks on the prices that lower ones leave
  excluded: List<ListingId> = [],
  part_sizes: List<Quantity> = [],  // in units. A set's places go part by part.
} where part_sizes.is_empty() or part_sizes.sum() == deal.quantity

pub fn Offer.has_parts(self) -> Bool { not @part_sizes.is_empty() }

pub fn Offer.excludes(self, other: Offer) -> Bool {
  @layer == other.layer or @excluded.has(other.id) or other.excluded.has(@id)
}

// Whether using this offer on one unit affects what another unit can get.
pub fn Offer.links_units(self) -> Bool { @deal.quantity > 1 or @limit is not none }

// An offer, and the position of one of its parts.
pub type Membership = (ListingId, Size)

// One unit of a product, with what the shelf or the checkout offers on it to one shopper on one
// day.
pub data Item {
  product: ProductId,
  regular: Price,
  offers: List<Offer>,
  memberships: List<Membership> = [],  // each part of those offers that has this product
}

// Whether that place in a set belongs to a part that has the item's product.
spec fn belongs_in(item: Item, offer: Offer, place: Int) -> Bool {
  offer.part_sizes.is_empty() or any part in 0..offer.part_sizes.size {
    item.memberships.has((offer.id, part))
      and offer.part_sizes[..part].sum()
        <= place
        < offer.part_sizes[..part].sum() + offer.part_sizes[part]
  }
}

pub fn Item.fits(self, offer: Offer, place: Size) -> Bool {
  claim result == belongs_in(self, offer, place)

  var first = 0
  for part, count in offer.part_sizes {
    if first <= place < first + count { return @memberships.has((offer.id, part)) }
    first += count
  }

  not offer.has_parts()
}

// One unit's share of what an offer saved.
pub data Discount { offer: Offer, amount: Price }

pub type Line {
  pub readonly item: Frozen<Item>,
  pub readonly discounts: List<Discount>,
  pub readonly price: Price,
}
  // No unit counts toward two offers that exclude each other, or toward one offer twice.
  claim every later in 0..@discounts.size {
    every earlier in 0..later {
      may_stack(@discounts[earlier].offer, @discounts[later].offer)
    }
  }
  // A unit only gets the offers that were made on it.
  claim every discount in @discounts { @item.offers.has(discount.offer) }
  // Every cent that comes off is accounted for.
  claim @price == @item.regular - @discounts.sum(discount => discount.amount)
  claim 0 <= @price <= @item.regular

spec fn may_stack(lower: Offer, upper: Offer) -> Bool {
  lower.layer < upper.layer
    and not lower.excluded.has(upper.id)
    and not upper.excluded.has(lower.id)
}

pub fn Line.new(take item: Item) -> Line {
  Line { price: item.regular, item: Frozen.of(item), discounts: [] }
}

pub fn Line.can_take(self, offer: Offer) -> Bool {
  @discounts.all(taken => taken.offer.layer < offer.layer and not taken.offer.excludes(offer))
    and @item.offers.has(offer)
}

fn Line.has_used(self, offer: Offer) -> Bool { @discounts.any(discount => discount.offer == offer) }

// Returns none if this unit can't count toward the offer.
pub fn Line.with_discount(self, offer: Offer, amount: Money) -> Line? {
  require 0 <= amount <= @price
  claim (result is not none) == @can_take(offer)
  claim if result is some(line) { gains(self, offer, line) and line.price == @price - amount }

  if not @can_take(offer) { return none }
  Line {
    item: @item,
    discounts: copy @discounts + [Discount { offer, amount }],
    price: @price - amount,
  }
}

// One use of an offer, on the lines at these positions. `set` has them in the order of their
// places.
spec data Use { offer: Offer, positions: List<Size>, set: List<Size>, before: List<Line> }

// There's a line for each unit.
pub type Receipt { pub readonly lines: List<Line>, history: ProofOnly<List<Use>> }
  // Every discount comes from a whole use of its offer, which took off just what it promises.
  claim is_earned(@lines, @history)
  // No offer is used past its limit.
  claim every offer: Offer {
    if offer.limit is some(limit) { units_given(@lines, offer) <= limit * offer.deal.quantity }
  }

spec fn units_given(lines: [Line], offer: Offer) -> Int {
  lines.count(line => any discount in line.discounts { discount.offer == offer })
}

// Whether these uses, one after another, lead from the regular prices to these lines.
spec fn is_earned(lines: [Line], history: [Use]) -> Bool {
  last = history.last() else return every line in lines { line.discounts.is_empty() }
  leads_to(last, lines) and is_earned(last.before, history[..history.size - 1])
}

// Whether the positions are those of just as many different units as the offer takes.
spec fn is_group(lines: [Line], offer: Offer, positions: [Size]) -> Bool {
  positions.size == offer.deal.quantity
    and (every at in positions { at < lines.size })
    and (every later in 0..positions.size {
      every earlier in 0..later { positions[earlier] != positions[later] }
    })
}

// Whether every place has a unit of its own, whose product is in that place's part.
spec fn is_full_set(lines: [Line], offer: Offer, set: [Size]) -> Bool {
  is_group(lines, offer, set)
    and every place in 0..set.size { belongs_in(lines[set[place]].item.value, offer, place) }
}

spec fn prices_at(lines: [Line], positions: [Size]) -> [Price] {
  positions.map(at => if at < lines.size { lines[at].price } else { 0 })
}

// Whether it's the same line, with one more discount, from this offer.
spec fn gains(before: Line, offer: Offer, after: Line) -> Bool {
  after.item == before.item
    and after.discounts.size == before.discounts.size + 1
    and after.discounts[..before.discounts.size] == before.discounts
    and after.discounts[before.discounts.size].offer == offer
}

// Whether the use turns the lines that it started from into these.
spec fn leads_to(use: Use, after: [Line]) -> Bool {
  if after.size != use.before.size or not is_group(use.before, use.offer, use.positions) {
    return false
  }

  if not is_full_set(use.before, use.offer, use.set) or not is_permutation(use.set, use.positions) {
    return false
  }

  was = prices_at(use.before, use.positions)
  now = prices_at(after, use.positions)
  whole = was.sum(price => price.units)
  saving = use.offer.deal.cents_due(prices_at(use.before, use.set))

  is_recorded = every at in 0..after.size {
    if use.positions.any(position => position == at) {
      gains(use.before[at], use.offer, after[at])
    } else {
      after[at] == use.before[at]
    }
  }

  // Each unit's share is within a cent of its part of the price.
  is_shared = every index in 0..was.size {
    -whole < (was[index].units - now[index].units) * whole - saving * was[index].units < whole
  }

  saving > 0 and now.sum(price => price.units) == whole - saving and is_recorded and is_shared
}

pub fn Receipt.new(items: [Item]) -> Receipt {
  claim result.is_for(items)

  Receipt { lines: items.map(item => Line(item)), history: proof_only([]) }
}

pub spec fn Receipt.is_for(self, items: [Item]) -> Bool {
  @lines.size == items.size and every at in 0..items.size { @lines[at].item.value == items[at] }
}

pub spec fn Receipt.cents(self) -> Int { @lines.sum(line => line.price.units) }

pub fn Receipt.total(self) -> Money {
  claim result.units == @cents()

  @lines.sum(line => line.price)
}

// Returns the offers that were used, lowest layer first.
pub fn Receipt.offers(self) -> List<Offer> {
  var offers = @lines.flat_map(line => line.discounts.map(discount => discount.offer))
  offers.sort_by(offer => (offer.layer, offer.id))
  offers.dedup()
  offers
}

fn Receipt.has_room_for(self, offer: Offer) -> Bool {
  limit = offer.limit else return true
  @lines.count(line => line.has_used(offer)) + offer.deal.quantity <= limit * offer.deal.quantity
}

// Whether `set` has the same lines as `positions`, each in a place that it fits.
fn Receipt.fills_parts(self, offer: Offer, positions: [Size], set: [Size]) -> Bool {
  claim if result { is_permutation(set, positions) }
  claim if result {
    every place, at in set {
      at < @lines.size and belongs_in(@lines[at].item.value, offer, place)
    }
  }

  for place, at in set {
    if not @lines[at].item.fits(offer, place) { return false }
  }

  set.sorted() == positions.sorted()
}

// Uses the offer once, on the lines at these positions. Returns none if they don't qualify, if it
// has reached its limit, or if it would save nothing. Odd cents go in the order of `positions`. If
// the offer has parts, `set` has to give the same positions in the order of their places.
//
// The saving is shared in proportion to the prices, even if the wording calls one unit free.
// Otherwise a stacked offer could tell "buy 1 get 1 free" from a "2 for" that charges the same.
pub fn Receipt.with_offer(
  take self,
  offer: Offer,
  positions: [Size],
  set: [Size] = [],
) -> Receipt? {
  claim if result is some(after) {
    after.lines.size == (old self).lines.size
      and every at in 0..after.lines.size { after.lines[at].item == (old self).lines[at].item }
  }

  if positions.size != offer.deal.quantity or not @has_room_for(offer) { return none }
  if offer.has_parts() and not @fills_parts(offer, positions, set) { return none }
  prices = positions.map(at => @lines[at].price)
  saving = if offer.has_parts() {
    offer.deal.saving(set.map(at => @lines[at].price))
  } else {
    offer.deal.saving(prices)
  }

  if saving == 0 { return none }
  shares = saving.split_by_weights(prices.map(price => price.units))
    else panic("units that cost nothing save nothing")

  spec before = @lines
  spec use = Use { offer, positions, set: if offer.has_parts() { set } else { positions }, before }
  spec history = @history + [use]
  var lines = take @lines
  for index, at in positions {
    invariant lines.size == before.size
    invariant every later in 0..index {
      every earlier in 0..later { positions[earlier] != positions[later] }
    }

    invariant every done in 0..index {
      gains(before[positions[done]], offer, lines[positions[done]])
        and lines[positions[done]].price == prices[done] - shares[done]
    }

    invariant every other in 0..lines.size {
      positions[..index].has(other) or lines[other] == before[other]
    }

    invariant every other: Offer {
      units_given(lines, other)
        <= units_given(before, other) + (if other == offer { index } else { 0 })
    }

    lines[at] = try lines[at].with_discount(offer, shares[index])
  }

  prove is_group(before, offer, positions)
  prove is_group(before, offer, use.set) by {
    if offer.has_parts() { reordering_keeps_group(before, offer, positions, set) }
  }

  prove is_full_set(before, offer, use.set) and is_permutation(use.set, positions)
  prove saving.units == offer.deal.cents_due(prices_at(before, use.set))
  prove prices_at(before, positions) == prices
  spec now = prices_at(lines, positions)
  spec whole = prices.sum(price => price.units)
  prove prices.map(price => price.units).sum() == whole
  prove every index in 0..prices.size {
    now[index].units == prices[index].units - shares[index].units
  }

  prove every index in 0..prices.size {
    -whole < shares[index].units * whole - saving.units * prices[index].units < whole
  }

  proof shares_add_up(prices, shares, now)
  prove now.sum(price => price.units) == whole - saving.units
  prove leads_to(use, lines)
  Receipt { lines, history: proof_only(history) }
}

spec fn is_open_to(line: Line, offer: Offer) -> Bool {
  line.item.offers.has(offer) and every taken in line.discounts { may_stack(taken.offer, offer) }
}

// Whether the offer could be used once more, on these units, and would save something.
spec fn is_missed(lines: [Line], offer: Offer, positions: [Size]) -> Bool {
  if offer.limit is some(limit) and units_given(lines, offer) > (limit - 1) * offer.deal.quantity {
    return false
  }

  is_full_set(lines, offer, positions)
    and (every at in positions { is_open_to(lines[at], offer) })
    and offer.deal.cents_due(prices_at(lines, positions)) > 0
}

pub spec fn Receipt.misses_no_offer(self) -> Bool {
  every offer: Offer {
    every positions: List<Size> { not is_missed(@lines, offer, positions) }
  }
}

// Returns none unless the line at this position is open to the offer, and fits that place.
fn stake_of(lines: [Line], offer: Offer, place: Size, at: Size) -> Size? {
  line = try lines.get(at)
  if not line.can_take(offer) or not line.item.fits(offer, place) { return none }
  offer.deal.stake(place, line.price)
}

// Whether some full set of the units that are open to the offer would save anything.
fn Receipt.has_saving_set(self, offer: Offer) -> Bool {
  claim every set: List<Size> {
    if is_missed(@lines, offer, set) { result }
  }

  stakes = assignment.best_total(
    offer.deal.quantity,
    @lines.size,
    (place, at) => stake_of(@lines, offer, place, at),
  )
  prove every set: List<Size> {
    if is_missed(@lines, offer, set) { offer.deal.saves_at(stakes) }
  } by {
    prove assignment.is_assignment(
      set,
      @lines.size,
      (place, at) => stake_of(@lines, offer, place, at),
    )
    saving_takes_stakes(offer.deal, prices_at(@lines, set), stakes)
  }

  offer.deal.saves_at(stakes)
}

// A deal without parts saves most on the dearest units, so only those have to be tried.
fn Receipt.could_still_use(self, offer: Offer) -> Bool {
  claim every positions: List<Size> {
    if is_missed(@lines, offer, positions) { result }
  }

  prices = @lines.filter(line => line.can_take(offer)).map(line => line.price).sorted()
  prove @lines.filter(line => line.can_take(offer))
    == @lines.filter(line => is_open_to(line, offer))
  prove every positions: List<Size> {
    if is_missed(@lines, offer, positions) {
      prices.size >= offer.deal.quantity
        and (offer.deal.reduces_last_part()
          or offer.deal.cents_due(prices[prices.size - offer.deal.quantity..]) > 0)
    }
  } by {
    dearest_save_most(@lines, offer, positions, prices)
  }

  if prices.size < offer.deal.quantity or not @has_room_for(offer) { return false }
  if offer.has_parts() or offer.deal.reduces_last_part() { return @has_saving_set(offer) }
  offer.deal.saving(prices[prices.size - offer.deal.quantity..]) > 0
}

// Whether the units that are left could get one more use of some offer.
pub fn Receipt.has_unused_offer(self) -> Bool {
  claim result or @misses_no_offer()

  var open = List<Offer>()
  for at, line in @lines {
    invariant every seen in @lines[..at] {
      every offer in seen.item.offers {
        if seen.can_take(offer) { open.has(offer) }
      }
    }

    for index, offer in line.item.offers {
      invariant every seen in @lines[..at] {
        every other in seen.item.offers {
          if seen.can_take(other) { open.has(other) }
        }
      }

      invariant every other in line.item.offers[..index] {
        if line.can_take(other) { open.has(other) }
      }

      if line.can_take(offer) { open.push_unique(offer) }
    }
  }

  found = open.any(offer => @could_still_use(offer))
  prove every offer: Offer {
    every positions: List<Size> {
      if is_missed(@lines, offer, positions) { found }
    }
  } by {
    prove is_open_to(@lines[positions[0]], offer)
  }

  found
}
