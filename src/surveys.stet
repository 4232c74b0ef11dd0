// The part of a store that was surveyed, and the labels and rules that lie outside it.
// survey_audit.stet audits it.
import ./books { Book, Listing }
import ./receipts { ProductId }
import ./stores { RowId, Side, Store }

pub type Survey {
  pub readonly products: Set<ProductId>,
  pub readonly set_aside: Set<RowId>,
  pub readonly narrowed: Store,    // the store as it would be without those rows
  pub readonly cards: List<Text>,  // that the kept rows name
}

spec fn covers_any(listing: Listing, surveyed: Set<ProductId>) -> Bool {
  any product in surveyed { listing.products.has(product) }
}

// Whether each row that covers a surveyed product is kept whole, and no other has any product.
spec fn is_narrowing(narrowed: Book, book: Book, surveyed: Set<ProductId>) -> Bool {
  narrowed.catalog_prices == book.catalog_prices
    and narrowed.listings.size == book.listings.size
    and every id, listing in book.listings {
      if covers_any(listing, surveyed) {
        narrowed.listings[id] == listing
      } else {
        narrowed.listings[id].products.is_empty()
      }
    }
}

fn is_outside(listing: Listing, surveyed: Set<ProductId>) -> Bool {
  claim result == not covers_any(listing, surveyed)

  listing.products.all(product => not surveyed.has(product))
}

// Returns a row that has no effect. It keeps its place, so that ids mean the same in both stores.
fn blank(listing: Listing) -> Listing {
  Listing {
    name: listing.name,
    line_number: listing.line_number,
    wording: listing.wording,
    terms: listing.terms,
    products: Set(),
  }
}

fn narrow(book: Book, surveyed: Set<ProductId>) -> Book {
  claim is_narrowing(result, book, surveyed)

  listings = book.listings.map(listing => if is_outside(listing, surveyed) {
    blank(listing)
  } else {
    copy listing
  })

  Book(listings, book.catalog_prices)
}

pub fn Survey.new(store: Store, take products: Set<ProductId>) -> Survey {
  claim is_narrowing(result.narrowed.shelf, store.shelf, old products)
  claim is_narrowing(result.narrowed.checkout, store.checkout, old products)

  var set_aside = Set<RowId>()
  for side in Side.all {
    for id, listing in store.book(side).listings {
      if is_outside(listing, products) { set_aside.add(RowId { side, id }) }
    }
  }

  narrowed = Store {
    catalog: store.catalog,
    shelf: narrow(store.shelf, products),
    checkout: narrow(store.checkout, products),
  }

  Survey { products, set_aside, cards: narrowed.cards(), narrowed }
}
