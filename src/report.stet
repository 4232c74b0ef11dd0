// Puts receipts and findings into words.
import printf
import unicode
import ./audit { Audit }
import ./books { Listing, Visit }
import ./deals { Money }
import ./findings { Finding }
import ./receipts { Line, ListingId, ProductId, Receipt }
import ./scopes { Period }
import ./stores { RowId, Side, Store }

// Returns how the lines' total came about, as in "= $5.97 - $0.97 (L1)", or "" at regular prices.
fn working(store: Store, side: Side, lines: [Line]) -> Text {
  var savings = Map<ListingId, Money>()
  for line in lines {
    for discount in line.discounts {
      savings.get_or_insert(discount.offer.id, 0) += discount.amount
    }
  }

  if savings.is_empty() { return "" }
  var text = "= ${lines.sum(line => line.item.regular)}"
  for id, saving in savings {
    text.add(" - ${saving} ({store.book(side).listings[id].name})")
  }

  text
}

// Returns a table with a row for each unit.
pub fn itemized(store: Store, side: Side, receipt: Receipt) -> Text {
  var rows = List<List<Text>>()
  for line in receipt.lines {
    product = store.catalog.products[line.item.product]
    rows.push(["", product.sku, product.name, "${line.price}", working(store, side, [line])])
  }

  rows.push(["", "Total", "", "${receipt.total()}"])
  "{side.title}\n{unicode.format_table(rows, [:left, :left, :left, :right])}"
}

// Returns a phrase such as "labels L1, L2".
fn names(store: Store, side: Side, ids: [ListingId]) -> Text {
  plural = if ids.size == 1 { "" } else { "s" }
  "{side.noun}{plural} {abridged(ids.map(id => store.book(side).listings[id].name))}"
}

const max_listed = 10

fn abridged(entries: [Text]) -> Text {
  rest = if entries.size > max_listed { " and {entries.size - max_listed} more" } else { "" }
  entries.first_items(max_listed).join(", ") + rest
}

fn headline(store: Store, finding: Finding) -> Text {
  cheaper = finding.cheaper
  dearer = cheaper.other()
  visit = finding.sample.visit
  match finding.cause {
    :regular_price(product, shelf, checkout) => "{store.catalog.products[product].sku} is marked ${shelf.price} but scans at ${checkout.price}"
    :unmatched(offer) => "no {dearer.noun} matches {names(store, cheaper, [offer])}"
    :not_combined(offers, _) =>
      "the {dearer.name} doesn't give {names(store, cheaper, offers)} in full when they're combined"
    :falls_short(offer, counterpart, gap) => {
      fault = match gap {
        :products => {
          skus = finding.left_out.map(product => store.catalog.products[product].sku)
          "leaves out {abridged(skus)}"
        }
        :dates => "doesn't run on {visit.date}"
        :card => "needs the {store.book(dearer).listings[counterpart].cards.join(" or ")} card"
        :parts => "has different parts from {names(store, cheaper, [offer])}"
        :limit => "reaches its limit before {names(store, cheaper, [offer])}"
        :amount => "takes off less than {names(store, cheaper, [offer])}"
      }

      "{names(store, dearer, [counterpart])} {fault}"
    }
  }
}

// Returns the side's labels or rules that the finding is about.
fn involved(finding: Finding, side: Side) -> List<ListingId> {
  is_cheaper = side == finding.cheaper
  match finding.cause {
    :regular_price(_, shelf, checkout) => {
      tag = if side == :shelf { shelf } else { checkout }
      if tag.listing is some(id) { [id] } else { [] }
    }
    :unmatched(offer) => if is_cheaper { [offer] } else { [] }
    :falls_short(offer, counterpart, _) => if is_cheaper { [offer] } else { [counterpart] }
    :not_combined(offers, counterparts) => if is_cheaper { offers } else { counterparts }
  }
}

fn terms_of(store: Store, hidden: Set<RowId>, side: Side, listing: Listing) -> Text {
  var text = "{listing.name} (line {listing.line_number}) \"{listing.wording}\""
  if listing.starts is some(day) { text.add(", from {day}") }
  if listing.ends is some(day) { text.add(", through {day}") }
  if not listing.cards.is_empty() { text.add(", {listing.cards.join(" or ")} card") }
  offer = listing.offer() else return text
  if offer.limit is some(limit) { text.add(", limit {limit}") }
  if offer.layer > 1 { text.add(", layer {offer.layer}") }
  excluded = offer.excluded.filter(id => not hidden.has(RowId { side, id }))
  if not excluded.is_empty() { text.add(", not with {names(store, side, excluded)}") }
  text
}

fn purchase(store: Store, basket: [ProductId], visit: Visit) -> Text {
  contents = basket.sorted().group_by(id => id).map((id, units) => {
    product = store.catalog.products[id]
    "{units.size} x {product.sku}"
      + (if product.name.is_empty() { "" } else { " ({product.name})" })
  })

  card = if visit.card is some(name) { "the {name} card" } else { "no card" }
  "{contents.join(" + ")}, on {visit.date} with {card}"
}

// It doesn't list the rows that are `hidden`, though they show in the working of a total.
fn describe(store: Store, hidden: Set<RowId>, finding: Finding) -> Text {
  sample = finding.sample
  var rows = List<List<Text>>()
  for side in Side.all {
    for id in involved(finding, side) {
      if hidden.has(RowId { side, id }) { continue }
      rows.push(["", side.noun, terms_of(store, hidden, side, store.book(side).listings[id])])
    }
  }

  rows.push(["", "basket", purchase(store, sample.basket, sample.visit)])
  for side in Side.all {
    receipt = sample.receipt(side)
    rows.push([
      "",
      side.name,
      "${receipt.total()} {working(store, side, receipt.lines)}".trim_end(),
    ])
  }

  kind = if finding.cheaper == :shelf { "Overcharge" } else { "Undercharge" }
  title = printf.replace_control_chars(headline(store, finding))
  "{kind} of ${sample.difference()}: {title}\n{unicode.format_table(rows, [])}"
}

// `set_aside` is none unless just part of the store was audited.
pub fn of_audit(store: Store, period: Period, audited: Audit, set_aside: Set<RowId>?) -> Text {
  hidden = set_aside else Set<RowId>()
  var text = ""
  for finding in audited.findings { text.add("{describe(store, hidden, finding)}\n") }

  over = audited.findings.count(finding => finding.cheaper == :shelf)
  under = audited.findings.size - over
  days = if period.first == period.last {
    "on {period.first}"
  } else {
    "from {period.first} through {period.last}"
  }

  text.add("Found {over.with_noun("overcharge", "overcharges")} ")
  text.add("and {under.with_noun("undercharge", "undercharges")} {days}.\n")
  if set_aside is some(rows) {
    counts = Side.all.map(side => rows.count(row => row.side == side).with_noun(side.noun))
    text.add("Set aside {counts.join(" and ")} outside the survey.\n")
  }

  for side in Side.all {
    ids = audited.partly_tried.keys().filter(row => row.side == side).map(row => row.id).sorted()
    if ids.is_empty() { continue }
    text.add(
      "Only some baskets were tried for {printf.replace_control_chars(names(store, side, ids))}.\n"
    )
  }

  text
}
