// The part of a store that was surveyed, and the labels and rules that lie outside it.
import ./books { Book, Listing, Visit }
import ./findings { Finding }
import ./pairs { Pair, are_mirrored }
import ./receipts { ProductId }
import ./stores { RowId, Side, Store }
import ./trials { Trial }

pub type Survey {
  pub readonly products: Set<ProductId>,
  pub readonly set_aside: Set<RowId>,
  pub readonly narrowed: Store,  // the store as it would be without those rows
  cards: List<Text>,             // that the kept rows name
}

spec fn covers_any(listing: Listing, surveyed: Set<ProductId>) -> Bool {
  any product in surveyed { listing.products.has(product) }
}

// Whether each row that covers a surveyed product is kept whole, and no other has any product.
spec fn is_narrowing(narrowed: Book, book: Book, surveyed: Set<ProductId>) -> Bool {
  narrowed.catalog_prices == book.catalog_prices
    and narrowed.listings.size == book.listings.size
    and every id, listing in book.listings {
      if covers_any(listing, surveyed) {
        narrowed.listings[id] == listing
      } else {
        narrowed.listings[id].products.is_empty()
      }
    }
}

fn is_outside(listing: Listing, surveyed: Set<ProductId>) -> Bool {
  claim result == not covers_any(listing, surveyed)

  listing.products.all(product => not surveyed.has(product))
}

// Returns a row that has no effect. It keeps its place, so that ids mean the same in both stores.
fn blank(listing: Listing) -> Listing {
  Listing {
    name: listing.name,
    line_number: listing.line_number,
    wording: listing.wording,
    terms: listing.terms,
    products: Set(),
  }
}

fn narrow(book: Book, surveyed: Set<ProductId>) -> Book {
  claim is_narrowing(result, book, surveyed)

  listings = book.listings.map(listing => if is_outside(listing, surveyed) {
    blank(listing)
  } else {
    copy listing
  })

  Book(listings, book.catalog_prices)
}

pub fn Survey.new(store: Store, take products: Set<ProductId>) -> Survey {
  claim is_narrowing(result.narrowed.shelf, store.shelf, old products)
  claim is_narrowing(result.narrowed.checkout, store.checkout, old products)

  var set_aside = Set<RowId>()
  for side in Side.all {
    for id, listing in store.book(side).listings {
      if is_outside(listing, products) { set_aside.add(RowId { side, id }) }
    }
  }

  narrowed = Store {
    catalog: store.catalog,
    shelf: narrow(store.shelf, products),
    checkout: narrow(store.checkout, products),
  }

  Survey { products, set_aside, cards: narrowed.cards(), narrowed }
}

// Returns the visit as the kept rows see it, which is with no card if they don't name its own.
pub fn Survey.narrow_visit(self, visit: Visit) -> Visit {
  if visit.card is some(card) and @cards.has(card) { visit } else { Visit { date: visit.date } }
}

// Whether a row that's set aside shares a product with one that's kept.
pub fn Survey.has_overlap(self, store: Store) -> Bool {
  @set_aside.any(row => {
    store.listing(row).products
      .any(product => Side.all.any(kept => not @narrowed.book(kept).covering(product).is_empty()))
  })
}

// Whether the whole audit may show an overcharge on surveyed products that the narrowed one, with
// these visits, doesn't. Cards count because they're tried in the order that the rows name them.
pub fn Survey.may_lose(self, store: Store, visits: [Visit]) -> Bool {
  (@has_overlap(store) or store.cards().filter(card => @cards.has(card)) != @cards)
    and visits.any(visit => @may_differ(@products.map(product => Pair(store, product, visit))))
}

// Whether any basket of the surveyed products among these could differ.
pub fn Survey.may_differ(self, pairs: [Pair]) -> Bool {
  not are_mirrored(pairs.filter(pair => @products.has(pair.shelf.product)))
}

// Whether it's an overcharge on a basket of surveyed products.
pub fn Survey.includes(self, finding: Finding) -> Bool {
  finding.cheaper == :shelf and finding.sample.basket.all(product => @products.has(product))
}

// Whether the finding has this overcharge's purchase, or a surveyed one with the same cause.
pub fn Survey.shows(self, finding: Finding, owed: Finding) -> Bool {
  is_same =
    finding.sample.basket == owed.sample.basket and finding.sample.visit == owed.sample.visit
  (is_same or finding.cause == owed.cause) and @includes(finding)
}

// Whether a trial of the whole store bears on the survey. `rows` are the offers that it was
// planned for, of which a product's trial alone has none.
pub fn Survey.needs(self, trial: Trial, rows: [RowId]) -> Bool {
  rows.is_empty()
    or rows.any(row => not @set_aside.has(row))
    or trial.pairs.any(pair => @products.has(pair.shelf.product))
}

// Whether a finding in the whole store is about rows that were kept, and not an offer that's set
// aside.
pub fn Survey.reports(self, finding: Finding) -> Bool {
  match finding.cause {
    :regular_price(product, _, _) => {
      visit = finding.sample.visit
      @narrowed.shelf.regular_price(product, visit).price
        != @narrowed.checkout.regular_price(product, visit).price
    }
    :unmatched(offer) | :falls_short(offer, _, _) =>
      not @set_aside.has(RowId { side: finding.cheaper, id: offer })
    :not_combined(_, _) => true  // A stack that has such an offer is never blamed.
  }
}
