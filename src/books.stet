// A price book is one side's account of what things cost: the shelf's labels, or the checkout's
// rules. Both sides are priced by the same code.
import time { Date }
import ./deals { Price, Quantity }
import ./pricing
import ./receipts { Item, Line, ListingId, Membership, Offer, ProductId, Receipt }

// The day of a purchase, and the loyalty card that the shopper shows, if any.
pub data Visit { date: Date, card: Text? = none }

pub type Terms = regular_price(Price) | offer(Offer)

// A label or a rule.
pub data Listing {
  name: Text,
  line_number: Size,
  wording: Text,
  terms: Terms,
  products: Set<ProductId>,
  part_products: List<Set<ProductId>> = [],  // those products by part, if its offer has parts
  starts: Date? = none,
  ends: Date? = none,
  cards: List<Text> = [],  // any one will do, and if there are none it's for everyone
}

pub fn Listing.runs_on(self, date: Date) -> Bool {
  (@starts else date) <= date and date <= (@ends else date)
}

pub fn Listing.accepts(self, card: Text?) -> Bool {
  @cards.is_empty() or (card is some(shown) and @cards.has(shown))
}

pub fn Listing.is_in_force(self, visit: Visit) -> Bool {
  @runs_on(visit.date) and @accepts(visit.card)
}

pub fn Listing.offer(self) -> read Offer? {
  if @terms is :offer(offer) { offer } else { none }
}

pub fn Listing.is_multibuy(self) -> Bool { @terms is :offer(offer) and offer.deal.quantity > 1 }

// Returns each part's count and products, in a form that's the same however they were written.
pub fn Listing.standard_parts(self) -> List<(Quantity, List<ProductId>)> {
  offer = @offer() else return []
  offer.deal.in_standard_order(
    List.filled_by(
      @part_products.size,
      part => (offer.part_sizes[part], @part_products[part].keys().sorted()),
    )
  )
}

pub fn Listing.has_parts(self) -> Bool { not @part_products.is_empty() }

// Whether it names the listing's offer, and one of its parts that has the product.
spec fn has_in_part(listing: Listing, product: ProductId, membership: Membership) -> Bool {
  listing.terms is :offer(offer)
    and offer.id == membership.0
    and membership.1 < listing.part_products.size
    and listing.part_products[membership.1].has(product)
}

fn Listing.memberships_of(self, product: ProductId) -> List<Membership> {
  claim every membership: Membership {
    result.has(membership) == has_in_part(self, product, membership)
  }

  :offer(offer) = @terms else return []
  var memberships = List<Membership>()
  for part, products in @part_products {
    if products.has(product) { memberships.push((offer.id, part)) }
  }

  memberships
}

spec fn is_due(listing: Listing, product: ProductId, visit: Visit) -> Bool {
  if listing.starts is some(first_day) and visit.date < first_day { return false }
  if listing.ends is some(last_day) and last_day < visit.date { return false }
  if listing.cards.size > 0 and not (visit.card is some(card) and listing.cards.has(card)) {
    return false
  }

  listing.products.has(product)
}

pub type Book {
  pub readonly listings: List<Listing>,
  pub readonly catalog_prices: List<Price>,
  listings_by_product: List<List<ListingId>>,
}
  claim every product, ids in @listings_by_product {
    every id in ids { id < @listings.size and @listings[id].products.has(product) }
  }
  // No listing is left out of the index.
  claim every product, ids in @listings_by_product {
    every id, listing in @listings {
      if listing.products.has(product) { ids.has(id) }
    }
  }

// Receipts only keep offers apart, so an exclusion of anything else would be ignored.
fn excludes_only_offers(listing: Listing, listings: [Listing]) -> Bool {
  offer = listing.offer() else return true
  offer.excluded.all(id => listings.get(id)?.terms is some(:offer(_)))
}

pub fn Book.new(take listings: List<Listing>, take catalog_prices: List<Price>) -> Book {
  require listings.all(listing => excludes_only_offers(listing, listings))

  // Items name the parts that they're in by their offers' ids.
  require every id, listing in listings {
    if listing.terms is :offer(offer) { offer.id == id }
  }

  claim identical(result.listings, old listings) and result.catalog_prices == old catalog_prices

  var listings_by_product = List.filled(catalog_prices.size, List<ListingId>())
  for id, listing in listings {
    for product in listing.products { listings_by_product[product].push(id) }
  }

  Book { listings, catalog_prices, listings_by_product }
}

// Returns the listings that name the product, whatever their dates and cards.
pub fn Book.covering(self, product: ProductId) -> [ListingId] { @listings_by_product[product] }

fn Book.in_force(self, product: ProductId, visit: Visit) -> List<ListingId> {
  claim every id in result {
    id < @listings.size and is_due(@listings[id], product, visit)
  }

  claim every id, listing in @listings {
    if is_due(listing, product, visit) { result.has(id) }
  }

  @covering(product).filter(id => @listings[id].is_in_force(visit))
}

// A regular price, and the listing that gives it unless it's the catalog's.
pub data Tag { price: Price, listing: ListingId? = none }

// Whether it's the lowest of the price tags that are due, or the catalog's price if none is.
pub spec fn Book.is_regular_price(self, price: Price, product: ProductId, visit: Visit) -> Bool {
  is_lowest = every listing in @listings {
    if listing.terms is :regular_price(listed) and is_due(listing, product, visit) {
      price <= listed
    }
  }

  is_listed = any listing in @listings {
    listing.terms == :regular_price(price) and is_due(listing, product, visit)
  }

  has_no_tag = every listing in @listings {
    not (listing.terms is :regular_price(_) and is_due(listing, product, visit))
  }

  (is_lowest and is_listed) or (has_no_tag and @catalog_prices.get(product) == price)
}

// Returns the lowest regular price that's listed, or else the catalog's price.
pub fn Book.regular_price(self, product: ProductId, visit: Visit) -> Tag {
  claim @is_regular_price(result.price, product, visit)

  var listed = List<(Price, ListingId)>()
  ids = @in_force(product, visit)
  for at, id in ids {
    invariant every entry in listed {
      ids.has(entry.1) and @listings[entry.1].terms == :regular_price(entry.0)
    }

    invariant every seen in ids[..at] {
      if @listings[seen].terms is :regular_price(price) { listed.has((price, seen)) }
    }

    if @listings[id].terms is :regular_price(price) { listed.push((price, id)) }
  }

  (price, id) = listed.min() else return Tag { price: @catalog_prices[product] }
  Tag { price, listing: id }
}

pub spec fn Book.grants(self, offer: Offer, product: ProductId, visit: Visit) -> Bool {
  any listing in @listings {
    listing.terms == :offer(offer) and is_due(listing, product, visit)
  }
}

// Whether the item has the right regular price, all the offers that are due on it, and no others.
pub spec fn Book.describes(self, item: Item, visit: Visit) -> Bool {
  @is_regular_price(item.regular, item.product, visit)
    and every offer in item.offers { @grants(offer, item.product, visit) }
    and every listing in @listings {
      if listing.terms is :offer(offer) and is_due(listing, item.product, visit) {
        item.offers.has(offer)
      }
    }
}

// Whether the item is in just those parts of the offers that are due on it which have its product.
pub spec fn Book.gives_parts(self, item: Item, visit: Visit) -> Bool {
  every membership: Membership {
    item.memberships.has(membership) == any listing in @listings {
      is_due(listing, item.product, visit) and has_in_part(listing, item.product, membership)
    }
  }
}

pub fn Book.item(self, product: ProductId, visit: Visit) -> Item {
  claim result.product == product
  claim @describes(result, visit) and @gives_parts(result, visit)

  var offers = List<Offer>(), memberships = List<Membership>()
  ids = @in_force(product, visit)
  for at, id in ids {
    invariant every membership: Membership {
      memberships.has(membership)
        == any seen in ids[..at] { has_in_part(@listings[seen], product, membership) }
    }

    :offer(offer) = @listings[id].terms else continue
    offers.push(offer)
    memberships.append(@listings[id].memberships_of(product))
  }

  Item { product, regular: @regular_price(product, visit).price, offers, memberships }
}

// Prices a basket, which has an entry for each unit.
pub fn Book.ring_up(self, basket: [ProductId], visit: Visit) -> Receipt {
  // Each unit is charged exactly once.
  claim if succeeds {
    result.lines.map(line => line.item.product) == basket.sorted()
  }

  // An offer is only given on its products, on its dates and with its card.
  claim if succeeds {
    every line in result.lines {
      every discount in line.discounts { @grants(discount.offer, line.item.product, visit) }
    }
  }

  // Each unit starts from its regular price, and has every offer that's due to choose from.
  claim if succeeds {
    every line in result.lines { @describes(line.item.value, visit) }
  }

  // A unit can only fill the parts that have its product, and can fill any of those.
  claim if succeeds {
    every line in result.lines { @gives_parts(line.item.value, visit) }
  }

  // No offer is held back: none could be used once more, on the units that are still open to it.
  claim if succeeds { result.misses_no_offer() }

  pricing.cheapest(basket.sorted().map(product => @item(product, visit)))
}

// Two orders of scanning give the same receipt, or are both refused.
pub fn scanning_order_is_ignored(book: Book, a: [ProductId], b: [ProductId], visit: Visit) -> Bool {
  proved require is_permutation(a, b)
  claim result

  first: List<Line>? = some(book.ring_up(a, visit).lines) catch pricing.TooManyChoices(_) { none }
  second: List<Line>? = some(book.ring_up(b, visit).lines) catch pricing.TooManyChoices(_) { none }
  first == second
}
