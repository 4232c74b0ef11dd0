// Reads a survey of shelf labels or an export of checkout rules, which have the same columns.
import time { Date }
import unicode { name_key }
import ./books { Book, Listing, Terms }
import ./catalog { Catalog }
import ./deals { Quantity }
import ./receipts { ListingId, Offer, ProductId }
import ./sheets { InvalidSheet, Row }
import ./wording

const a_date = "a date such as 2027-01-31"
const a_quantity = "a whole number from 1 to 1000000"

fn each_row(text: Str, visit: fn(Row) fails InvalidSheet) {
  sheets.each_row(
    text,
    ["id", "products", "offer"],
    ["starts", "ends", "loyalty", "limit", "layer", "excludes"],
    visit,
  )
}

// What's wrong with a list of products.
pub data InvalidList { message: Text }

fn named_products(names: Str, catalog: Catalog) -> Set<ProductId> {
  var products = Set<ProductId>()
  for name in sheets.entries(names) {
    products.extend(catalog.find_all(name)
      else fail InvalidList { message: "no SKU or group is named \"{name}\"" })
  }

  products
}

// Reads a list such as "yogurt; kefir except YOG-PEACH; YOG-LIME".
fn parse_list(list: Str, catalog: Catalog) -> Set<ProductId> {
  (included, excepted) = list.cut_text(" except ")
  products = named_products(included, catalog).difference(named_products(excepted else "", catalog))
  if products.is_empty() { fail InvalidList { message: "it covers no products" } }
  products
}

fn parse_products(row: Row, list: Str, catalog: Catalog) -> Set<ProductId> {
  parse_list(list, catalog) catch invalid { fail row.mistake(invalid.message) }
}

// Reads a list that's written like a `products` cell without parts.
pub fn parse_plain_list(text: Str, catalog: Catalog) -> Set<ProductId> {
  list = unicode.trim(text)
  if has_parts(list, catalog) {
    fail InvalidList { message: "it can't have parts: write it like dairy; bakery except CAKE" }
  }

  parse_list(list, catalog)
}

// A plus that's within the name of a SKU or a group doesn't join parts.
fn has_parts(cell: Str, catalog: Catalog) -> Bool {
  if not cell.contains(" + ") { return false }
  (included, excepted) = cell.cut_text(" except ")
  names = sheets.entries(included) + sheets.entries(excepted else "")
  names.any(name => name.has('+') and catalog.find_all(name) is none)
}

// Splits a part such as "2 x side" into its count and its list.
fn counted(part: Str) -> (Quantity, Text) {
  if part.words().list() is [number, "x" | "X", _, ..]
      and wording.parse_quantity(number.lower_ascii()) is some(count) {
    return (count, part.trim_start()[number.size..].trim_start()[1..])
  }

  (1, part)
}

// Returns the parts of a cell such as "PIZZA + 2 x side", and none for a plain list.
fn split_parts(cell: Str, catalog: Catalog) -> List<(Quantity, Text)> {
  if has_parts(cell, catalog) { cell.split_text(" + ").map(part => counted(part)) } else { [] }
}

// Some exports have a yes-or-no flag under `loyalty`.
fn means_everyone(word: Str) -> Bool { word is "no" | "none" | "n" | "false" | "all" }
fn means_some_card(word: Str) -> Bool { word is "y" | "yes" | "true" }

fn parse_cards(row: Row) -> List<Text> {
  words = sheets.entries(name_key(row.cell("loyalty")))
  flag = words.first_where(word => means_everyone(word) or means_some_card(word)) else return words
  if words.size > 1 {
    fail row.mistake("loyalty lists \"{flag}\", which isn't a card: write only the cards' names")
  }

  if means_everyone(flag) { return [] }
  fail row.mistake("loyalty is \"{flag}\", which doesn't say which card: write the card's name")
}

// Says how to mend a wording that doesn't go with these parts.
fn wording_mistake(words: Str, part_sizes: [Quantity]) -> Text {
  if part_sizes.last() is some(last) {
    units = part_sizes.sum()
    return "\"{words}\" doesn't fit these parts: write it like meal deal $5, {units} for $5 or buy {units - last} get {last} free"
  }

  // A meal deal can only be read with parts, and any will do to tell whether this is one.
  if wording.parse(words, part_sizes: [1, 1]) is not none {
    return "\"{words}\" needs parts: write the products like main + snack + drink"
  }

  "can't understand \"{words}\": write it like $1.99, now $1.49, 20% off, 3 for $5 or buy 1 get 1 free"
}

fn parse_terms(
  row: Row,
  id: ListingId,
  ids: Map<Text, ListingId>,
  part_sizes: [Quantity],
) -> Terms {
  words = row.required("offer")
  meaning =
    wording.parse(words, part_sizes) else fail row.mistake(wording_mistake(words, part_sizes))
  limit = row.optional("limit", a_quantity, wording.parse_quantity)
  layer = row.optional("layer", a_quantity, wording.parse_quantity)
  var excluded = List<ListingId>()
  for name in sheets.entries(row.cell("excludes")) {
    excluded.push(
      ids.get(name_key(name))
        else fail row.mistake("it excludes \"{name}\", which isn't an id in this file")
    )
  }

  match meaning {
    :deal(deal) => :offer(Offer { id, deal, limit, layer: layer else 1, excluded, part_sizes })
    :regular_price(price) if limit is none and layer is none and excluded.is_empty() =>
      :regular_price(price)
    :regular_price(price) => fail row.mistake(
      "a regular price has no limit, layer or excludes: for a sale, write \"now ${price}\""
    )
  }
}

// The ids are read first, since a row may exclude one that's further down.
fn parse_ids(text: Str) -> Map<Text, ListingId> {
  var ids = Map<Text, ListingId>()
  each_row(text, row => {
    name = row.required("id")
    if ids.has(name_key(name)) { fail row.mistake("the id \"{name}\" is used twice") }
    ids[name_key(name)] = ids.size
  })

  ids
}

fn check_exclusions(listing: Listing, listings: [Listing]) {
  offer = listing.offer() else return
  for id in offer.excluded {
    :regular_price(price) = listings[id].terms else continue
    fail InvalidSheet {
      line_number: listing.line_number,
      message: "it excludes \"{listings[id].name}\", which is a regular price: for a sale, write that one as \"now ${price}\"",
    }
  }
}

pub fn parse(text: Str, catalog: Catalog) -> Book {
  ids = parse_ids(text)
  var listings = List<Listing>()
  each_row(text, row => {
    starts = row.optional("starts", a_date, cell => Date.read(cell))
    ends = row.optional("ends", a_date, cell => Date.read(cell))
    if (starts, ends) is (some(first), some(last)) and last < first {
      fail row.mistake("it ends before it starts")
    }

    written = split_parts(row.cell("products"), catalog)
    part_products = written.map(((_, list)) => parse_products(row, list, catalog))
    terms = parse_terms(row, listings.size, ids, written.map(((count, _)) => count))
    products = if part_products.is_empty() {
      parse_products(row, row.required("products"), catalog)
    } else {
      Set.of(part_products.flat_map(part => part.keys()))
    }

    listings.push(Listing {
      name: row.cell("id"),
      line_number: row.line_number(),
      wording: row.cell("offer"),
      terms,
      products,
      part_products,
      starts,
      ends,
      cards: parse_cards(row),
    })
  })

  for listing in listings { check_exclusions(listing, listings) }

  // allow(slow-guard): it runs once for each file.
  Book(listings, catalog.products.map(product => product.price))
}
