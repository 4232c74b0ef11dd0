// Chooses the products and the visits to try.
import time { Date }
import ./books { Visit }
import ./pairing { Pairing }
import ./receipts { ProductId }
import ./stores { RowId, Side, Store }

pub data Period { first: Date, last: Date } where first <= last

pub data Scope {
  products: List<ProductId>,  // in catalog order
  days: List<Date>,           // in order
  cards: List<Text>,
}

pub fn Scope.visits(self) -> List<Visit> {
  @days.flat_map(date => [Visit { date }] + @cards.map(card => Visit { date, card }))
}

// Returns the period's first day, and each later one on which one of the rows has just begun or
// ended.
fn days_of_change(store: Store, period: Period, rows: [RowId]) -> List<Date> {
  var days = Set.of([period.first])
  for row in rows {
    listing = store.listing(row)
    if listing.starts is some(day) { days.add(day) }
    if listing.ends?.plus_days(1) is some(day) { days.add(day) }
  }

  days.keys().filter(day => period.first <= day and day <= period.last).sorted()
}

pub fn whole(store: Store, period: Period) -> Scope {
  rows = Side.all.flat_map(side => {
    List.filled_by(store.book(side).listings.size, id => RowId { side, id })
  })

  Scope {
    products: store.catalog.ids(),
    days: days_of_change(store, period, rows),
    cards: store.cards(),
  }
}

// Returns the products, and all that multi-buys and limited offers link them to.
// No other product shares a trial with any of these, or sways one.
fn linked_products(store: Store, products: Set<ProductId>) -> Set<ProductId> {
  var linked = copy products, pending = products.keys(), followed = Set<RowId>()
  while pending.pop() is some(product) {
    for side in Side.all {
      book = store.book(side)
      for id in book.covering(product) {
        offer = book.listings[id].offer() else continue
        if not offer.links_units() or not followed.add(RowId { side, id }) { continue }
        for other in book.listings[id].products {
          if linked.add(other) { pending.push(other) }
        }
      }
    }
  }

  linked
}

fn rows_covering(store: Store, products: Set<ProductId>) -> List<RowId> {
  var rows = Set<RowId>()
  for product in products {
    for side in Side.all {
      for id in store.book(side).covering(product) { rows.add(RowId { side, id }) }
    }
  }

  rows.keys()
}

// Returns the rows that price these products or can sway who's blamed for them. A twin may be
// blamed for leaving a product out, and whether it is depends on the rows of its own products.
fn rows_bearing_on(store: Store, pairing: Pairing, products: Set<ProductId>) -> List<RowId> {
  var twins = Set<RowId>(), nearby = copy products
  for row in rows_covering(store, products) {
    twins.extend(pairing.twins_of(row.side, row.id).map(id => RowId { side: row.side.other(), id }))
  }

  for twin in twins {
    covered = store.listing(twin).products
    if not covered.has_all(products) { nearby.add_all(covered) }
  }

  rows_covering(store, nearby)
}

// Returns the part of the whole scope that has every trial of these products. On each visit that it
// leaves out, they'd find just what they did on an earlier one.
pub fn around(store: Store, pairing: Pairing, period: Period, products: Set<ProductId>) -> Scope {
  linked = linked_products(store, products)
  rows = rows_bearing_on(store, pairing, linked)
  cards = Set.of(rows.flat_map(row => store.listing(row).cards))
  Scope {
    products: linked.keys().sorted(),
    days: days_of_change(store, period, rows),
    cards: store.cards().filter(card => cards.has(card)),
  }
}
