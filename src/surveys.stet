// The part of a store that was surveyed, and the labels and rules that lie outside it.
import ./books { Book, Listing }
import ./receipts { ListingId, ProductId }
import ./stores { Side, Store }

pub type Survey {
  pub readonly products: Set<ProductId>,
  pub readonly set_aside: Set<(Side, ListingId)>,
  pub readonly narrowed: Store,  // the store as it would be without those rows
}

fn is_outside(listing: Listing, surveyed: Set<ProductId>) -> Bool {
  listing.products.all(product => not surveyed.has(product))
}

// Returns a row that has no effect. It keeps its place, so that ids mean the same in both stores.
fn blank(listing: Listing) -> Listing {
  Listing {
    name: listing.name,
    line_number: listing.line_number,
    wording: listing.wording,
    terms: listing.terms,
    products: Set(),
  }
}

fn narrow(book: Book, surveyed: Set<ProductId>) -> Book {
  listings = book.listings.map(listing => if is_outside(listing, surveyed) {
    blank(listing)
  } else {
    copy listing
  })

  Book(listings, book.catalog_prices)
}

pub fn Survey.new(store: Store, take products: Set<ProductId>) -> Survey {
  var set_aside = Set<(Side, ListingId)>()
  for side in Side.all {
    for id, listing in store.book(side).listings {
      if is_outside(listing, products) { set_aside.add((side, id)) }
    }
  }

  narrowed = Store {
    catalog: store.catalog,
    shelf: narrow(store.shelf, products),
    checkout: narrow(store.checkout, products),
  }

  Survey { products, set_aside, narrowed }
}
