// Receipts, which record the offers that each unit counts toward. Only this module can reduce a
// price, so its rules hold whatever mix of offers a search proposes.
import ./deals { Deal, Money, Price, Quantity }

pub type ProductId = Size  // a position in the catalog
pub type ListingId = Size  // a position among the labels, or among the rules

pub data Offer {
  id: ListingId,
  deal: Deal,
  limit: Quantity? = none,  // uses in one basket
  layer: Quantity = 1,      // a higher layer stacks on the prices that lower ones leave
  excluded: List<ListingId> = [],
}

pub fn Offer.excludes(self, other: Offer) -> Bool {
  @layer == other.layer or @excluded.has(other.id) or other.excluded.has(@id)
}

// Whether using this offer on one unit affects what another unit can get.
pub fn Offer.links_units(self) -> Bool { @deal.quantity > 1 or @limit is not none }

// One unit of a product, with what the shelf or the checkout offers on it to one shopper on one
// day.
pub data Item { product: ProductId, regular: Price, offers: List<Offer> }

// One unit's share of what an offer saved.
pub data Discount { offer: Offer, amount: Price }

pub type Line {
  pub readonly item: Frozen<Item>,
  pub readonly discounts: List<Discount>,
  pub readonly price: Price,
}
  // No unit counts toward two offers that exclude each other, or toward one offer twice.
  claim every later in 0..@discounts.size {
    every earlier in 0..later {
      may_stack(@discounts[earlier].offer, @discounts[later].offer)
    }
  }
  // A unit only gets the offers that were made on it.
  claim every discount in @discounts { @item.offers.has(discount.offer) }
  // Every cent that comes off is accounted for.
  claim @price == @item.regular - @discounts.sum(discount => discount.amount)
  claim 0 <= @price <= @item.regular

spec fn may_stack(lower: Offer, upper: Offer) -> Bool {
  lower.layer < upper.layer
    and not lower.excluded.has(upper.id)
    and not upper.excluded.has(lower.id)
}

pub fn Line.new(take item: Item) -> Line {
  Line { price: item.regular, item: Frozen.of(item), discounts: [] }
}

pub fn Line.can_take(self, offer: Offer) -> Bool {
  @discounts.all(taken => taken.offer.layer < offer.layer and not taken.offer.excludes(offer))
    and @item.offers.has(offer)
}

// Returns none if this unit can't count toward the offer.
pub fn Line.with_discount(self, offer: Offer, amount: Money) -> Line? {
  require 0 <= amount <= @price
  claim (result is not none) == @can_take(offer)
  claim if result is some(line) { line.item == @item and line.price == @price - amount }

  if not @can_take(offer) { return none }
  Line {
    item: @item,
    discounts: copy @discounts + [Discount { offer, amount }],
    price: @price - amount,
  }
}

// There's a line for each unit.
pub data Receipt { lines: List<Line> }

pub fn Receipt.new(items: [Item]) -> Receipt {
  claim result.is_for(items)

  Receipt { lines: items.map(item => Line(item)) }
}

pub spec fn Receipt.is_for(self, items: [Item]) -> Bool {
  @lines.size == items.size and every at in 0..items.size { @lines[at].item.value == items[at] }
}

pub spec fn Receipt.cents(self) -> Int { @lines.sum(line => line.price.units) }

pub fn Receipt.total(self) -> Money {
  claim result.units == @cents()

  @lines.sum(line => line.price)
}

// Returns the offers that were used, lowest layer first.
pub fn Receipt.offers(self) -> List<Offer> {
  var offers = @lines.flat_map(line => line.discounts.map(discount => discount.offer))
  offers.sort_by(offer => (offer.layer, offer.id))
  offers.dedup()
  offers
}

// Uses the offer once, on the lines at these positions. Returns none if they don't qualify, or if
// it would save nothing.
//
// The saving is shared in proportion to the prices, even if the wording calls one unit free.
// Otherwise a stacked offer could tell "buy 1 get 1 free" from a "2 for" that charges the same.
pub fn Receipt.with_offer(self, offer: Offer, positions: [Size]) -> Receipt? {
  claim if result is some(after) {
    after.lines.size == @lines.size
      and every at in 0..@lines.size { after.lines[at].item == @lines[at].item }
  }

  if positions.size != offer.deal.quantity { return none }
  prices = positions.map(at => @lines[at].price)
  saving = offer.deal.saving(prices)
  if saving == 0 { return none }
  shares = saving.split_by_weights(prices.map(price => price.units))
    else panic("units that cost nothing save nothing")

  var lines = @lines
  for index, at in positions {
    lines[at] = try lines[at].with_discount(offer, shares[index])
  }

  Receipt { lines }
}
