// Reads a survey of shelf labels or an export of checkout rules, which have the same columns.
import time { Date }
import unicode { name_key }
import ./books { Book, Listing, Terms }
import ./catalog { Catalog }
import ./receipts { ListingId, Offer, ProductId }
import ./sheets { InvalidSheet, Row }
import ./wording

const a_date = "a date such as 2027-01-31"
const a_quantity = "a whole number from 1 to 1000000"

fn each_row(text: Str, visit: fn(Row) fails InvalidSheet) {
  sheets.each_row(
    text,
    ["id", "products", "offer"],
    ["starts", "ends", "loyalty", "limit", "layer", "excludes"],
    visit,
  )
}

fn named_products(row: Row, names: Str, catalog: Catalog) -> Set<ProductId> {
  var products = Set<ProductId>()
  for name in sheets.entries(names) {
    products.extend(
      catalog.find_all(name) else fail row.mistake("no SKU or group is named \"{name}\"")
    )
  }

  products
}

// Reads a cell such as "yogurt; kefir except YOG-PEACH; YOG-LIME".
fn parse_products(row: Row, catalog: Catalog) -> Set<ProductId> {
  cell = row.required("products")
  (included, excepted) = cell.cut_text(" except ")
  products = named_products(row, included, catalog)
    .difference(named_products(row, excepted else "", catalog))
  if products.is_empty() { fail row.mistake("it covers no products") }
  products
}

// Some exports have a yes-or-no flag under `loyalty`.
fn means_everyone(word: Str) -> Bool { word is "no" | "none" | "n" | "false" | "all" }
fn means_some_card(word: Str) -> Bool { word is "y" | "yes" | "true" }

fn parse_cards(row: Row) -> List<Text> {
  words = sheets.entries(name_key(row.cell("loyalty")))
  flag = words.first_where(word => means_everyone(word) or means_some_card(word)) else return words
  if words.size > 1 {
    fail row.mistake("loyalty lists \"{flag}\", which isn't a card: write only the cards' names")
  }

  if means_everyone(flag) { return [] }
  fail row.mistake("loyalty is \"{flag}\", which doesn't say which card: write the card's name")
}

fn parse_terms(row: Row, id: ListingId, ids: Map<Text, ListingId>) -> Terms {
  words = row.required("offer")
  meaning = wording.parse(words) else fail row.mistake(
    "can't understand \"{words}\": write it like $1.99, now $1.49, 20% off, 3 for $5 or buy 1 get 1 free"
  )

  limit = row.optional("limit", a_quantity, wording.parse_quantity)
  layer = row.optional("layer", a_quantity, wording.parse_quantity)
  var excluded = List<ListingId>()
  for name in sheets.entries(row.cell("excludes")) {
    excluded.push(
      ids.get(name_key(name))
        else fail row.mistake("it excludes \"{name}\", which isn't an id in this file")
    )
  }

  match meaning {
    :deal(deal) => :offer(Offer { id, deal, limit, layer: layer else 1, excluded })
    :regular_price(price) if limit is none and layer is none and excluded.is_empty() =>
      :regular_price(price)
    :regular_price(price) => fail row.mistake(
      "a regular price has no limit, layer or excludes: for a sale, write \"now ${price}\""
    )
  }
}

// The ids are read first, since a row may exclude one that's further down.
fn parse_ids(text: Str) -> Map<Text, ListingId> {
  var ids = Map<Text, ListingId>()
  each_row(text, row => {
    name = row.required("id")
    if ids.has(name_key(name)) { fail row.mistake("the id \"{name}\" is used twice") }
    ids[name_key(name)] = ids.size
  })

  ids
}

fn check_exclusions(listing: Listing, listings: [Listing]) {
  offer = listing.offer() else return
  for id in offer.excluded {
    :regular_price(price) = listings[id].terms else continue
    fail InvalidSheet {
      line_number: listing.line_number,
      message: "it excludes \"{listings[id].name}\", which is a regular price: for a sale, write that one as \"now ${price}\"",
    }
  }
}

pub fn parse(text: Str, catalog: Catalog) -> Book {
  ids = parse_ids(text)
  var listings = List<Listing>()
  each_row(text, row => {
    starts = row.optional("starts", a_date, cell => Date.read(cell))
    ends = row.optional("ends", a_date, cell => Date.read(cell))
    if (starts, ends) is (some(first), some(last)) and last < first {
      fail row.mistake("it ends before it starts")
    }

    listings.push(Listing {
      name: row.cell("id"),
      line_number: row.line_number(),
      wording: row.cell("offer"),
      terms: parse_terms(row, listings.size, ids),
      products: parse_products(row, catalog),
      starts,
      ends,
      cards: parse_cards(row),
    })
  })

  for listing in listings { check_exclusions(listing, listings) }

  // allow(slow-guard): it runs once for each file.
  Book(listings, catalog.products.map(product => product.price))
}
