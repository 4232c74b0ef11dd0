// Pairs labels with rules by the products they cover. This only serves to explain a disagreement:
// whether there is one is decided by pricing baskets.
import ./books { Listing, Visit }
import ./deals { Deal, Price }
import ./receipts { ListingId, Offer, ProductId }
import ./stores { RowId, Side, Store }

// A label and a rule are twins if they share a product and a day, and save as much on each unit at
// one of its regular prices. If either has parts, they have to save as much on a full set.
pub type Pairing {
  twins: Map<RowId, Set<ListingId>>,
  overlaps: Map<(ListingId, ListingId), Int>,  // the products that a similar label and rule share
}

fn share_a_day(a: Listing, b: Listing) -> Bool { not ends_before(a, b) and not ends_before(b, a) }

fn ends_before(a: Listing, b: Listing) -> Bool {
  a.ends is some(last_day) and b.starts is some(first_day) and last_day < first_day
}

fn save_alike(a: Deal, b: Deal, price: Price) -> Bool {
  if a == b { return true }
  by_a = i128(a.saving(List.filled(a.quantity, price)).units)
  by_b = i128(b.saving(List.filled(b.quantity, price)).units)
  by_a > 0 and by_a * b.quantity == by_b * a.quantity
}

fn are_twins(label: Listing, rule: Listing, prices: [Price]) -> Bool {
  label.offer() is some(a)
    and rule.offer() is some(b)
    and not (a.has_parts() or b.has_parts())
    and share_a_day(label, rule)
    and prices.any(price => save_alike(a.deal, b.deal, price))
}

// Whether they could be the same offer, whatever their amounts.
fn are_similar(label: Listing, rule: Listing) -> Bool {
  label.offer() is some(a)
    and rule.offer() is some(b)
    and a.deal.quantity == b.deal.quantity
    and share_a_day(label, rule)
}

// Returns the product's price in the catalog, and then each other price that its tags give.
fn regular_prices(store: Store, product: ProductId) -> List<Price> {
  var prices: List<Price> = [store.catalog.products[product].price]
  for side in Side.all {
    book = store.book(side)
    for id in book.covering(product) {
      if book.listings[id].terms is :regular_price(price) { prices.push_unique(price) }
    }
  }

  prices
}

// Returns the prices of the dearest set that the listing's parts make from the other's products, or
// none if some part has none of those. A listing without parts has an empty set.
fn dearest_shared_set(listing: Listing, other: Listing, prices: [Price]) -> List<Price>? {
  var set = List<Price>()
  for part, count in (try listing.offer()).part_sizes {
    shared = listing.part_products[part].intersection(other.products)
    set.grow_by(count, try shared.map(product => prices[product]).max())
  }

  set
}

// Whether a similar label and rule, one of which has parts, save as much. Sharing a product isn't
// enough, since a store's meal deals often have the same drinks.
fn are_twin_sets(label: Listing, rule: Listing, prices: [Price]) -> Bool {
  (some(a), some(b)) = (label.offer(), rule.offer()) else return false
  on_shelf = dearest_shared_set(label, rule, prices) else return false
  at_checkout = dearest_shared_set(rule, label, prices) else return false
  by_a = a.deal.saving(if a.has_parts() { on_shelf } else { at_checkout })
  by_b = b.deal.saving(if b.has_parts() { at_checkout } else { on_shelf })
  a.deal == b.deal or (by_a > 0 and by_a == by_b)
}

fn Pairing.add(edit self, label: ListingId, rule: ListingId) {
  @twins.get_or_insert(RowId { side: :shelf, id: label }, Set()).add(rule)
  @twins.get_or_insert(RowId { side: :checkout, id: rule }, Set()).add(label)
}

pub fn Pairing.new(store: Store) -> Pairing {
  var pairing = Pairing { twins: Map(), overlaps: Map() }

  // A set's products could have their regular prices in too many combinations to try. So sets are
  // compared at the catalog's prices, and once more at `tagged`. That has the last of each
  // product's prices, which is a tag's if any tag differs from the catalog.
  var tagged = List<Price>()
  for id in 0..store.catalog.products.size {
    prices = regular_prices(store, id)
    tagged.push(prices[prices.size - 1])
    for label in store.shelf.covering(id) {
      for rule in store.checkout.covering(id) {
        if are_similar(store.shelf.listings[label], store.checkout.listings[rule]) {
          pairing.overlaps.increment((label, rule))
        }

        if are_twins(store.shelf.listings[label], store.checkout.listings[rule], prices) {
          pairing.add(label, rule)
        }
      }
    }
  }

  for (label, rule) in pairing.overlaps.keys() {
    a = store.shelf.listings[label]
    b = store.checkout.listings[rule]
    if not (a.has_parts() or b.has_parts()) { continue }
    if are_twin_sets(a, b, store.shelf.catalog_prices) or are_twin_sets(a, b, tagged) {
      pairing.add(label, rule)
    }
  }

  pairing
}

// Whether this listing of `side` is a twin of that one on the other side.
pub fn Pairing.has(self, side: Side, id: ListingId, other: ListingId) -> Bool {
  @twins.get(RowId { side, id }) is some(twins) and twins.has(other)
}

// Whether this listing of `side` looks like that one on the other side, at any amount, and covers
// nothing that it doesn't.
pub fn Pairing.is_part(self, store: Store, side: Side, id: ListingId, whole: ListingId) -> Bool {
  label_and_rule = if side == :shelf { (id, whole) } else { (whole, id) }
  @overlaps.get(label_and_rule) == store.book(side).listings[id].products.size
}

pub fn Pairing.twins_of(self, side: Side, id: ListingId) -> List<ListingId> {
  if @twins.get(RowId { side, id }) is some(twins) { twins.keys() } else { [] }
}

// Returns the offers that `side` makes on any of these products with no twin in force. One of them
// may be the other side's offer with the wrong amount.
pub fn Pairing.unpaired(
  self,
  store: Store,
  side: Side,
  products: [ProductId],
  visit: Visit,
) -> List<ListingId> {
  book = store.book(side)
  others = store.book(side.other()).listings
  var ids = Set<ListingId>()
  for product in products { ids.extend(book.covering(product)) }

  ids.keys().filter(id => {
    book.listings[id].offer() is not none
      and book.listings[id].is_in_force(visit)
      and not @twins_of(side, id).any(twin => others[twin].is_in_force(visit))
  })
}

pub fn offer_in(listing: Listing) -> read Offer {
  listing.offer() else panic("only offers are paired")
}
