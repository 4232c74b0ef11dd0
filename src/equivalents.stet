// Recognizes a price that the two sides reach in different ways, such as a tag of $1.50 on the
// shelf and 25% off $2 at the checkout. Neither is at fault if a basket that has the product
// differs for some other reason.
import ./deals { Price }
import ./pairs { Pair }
import ./pricing
import ./receipts { Discount, Item, Offer }

// Whether the other side has the same deal, or stacks a discount in the same layer.
fn has_counterpart(offer: Offer, other: Item) -> Bool {
  other.offers.any(theirs => {
    theirs.deal == offer.deal
      or (offer.layer > 1 and theirs.layer == offer.layer and not theirs.links_units())
  })
}

// Returns what a unit gets on its own from the offers that only its side has, as far as the first
// layer in which both sides have one.
fn own_discounts(item: Item, other: Item) -> List<Discount> {
  singles = item.offers.filter(offer => not offer.links_units())
  common = singles.filter(offer => has_counterpart(offer, other))
  offers = singles.filter(offer => {
    not common.has(offer) and common.all(shared => offer.layer <= shared.layer)
  })

  if offers.is_empty() { return [] }
  pricing.alone(Item { ..item, offers }).discounts
}

// Returns the item as it is, and then with each discount in turn taken into its regular price.
fn steps(item: Item, other: Item) -> List<Item> {
  var reduced = copy item, items: List<Item> = [item]
  for discount in own_discounts(item, other) {
    reduced.regular -= discount.amount
    reduced.offers.retain(offer => offer != discount.offer)
    items.push(reduced)
  }

  items
}

// Returns the pair with the lowest price that both sides reach as its regular price, and without
// the offers that led there. Returns none if that changes nothing.
pub fn merged(pair: Pair) -> Pair? {
  at_checkout = steps(pair.checkout, pair.shelf)
  for shelf in reverse steps(pair.shelf, pair.checkout) {
    checkout = at_checkout.first_where(item => item.regular == shelf.regular) else continue
    if shelf != pair.shelf or checkout != pair.checkout { return Pair { shelf, checkout } }
  }

  none
}
