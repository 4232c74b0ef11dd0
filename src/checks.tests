// Checks that an audit blames the rows that are at fault, apart from the code that blames them.
import ./audit { Audit }
import ./blame { Cause }
import ./drawn { DrawnStore }
import ./findings { Finding }
import ./model { Shopper }
import ./receipts { ListingId, ProductId }
import ./stores { Comparison, Side, Store }

// Every basket of up to `room` units, of the products from `first` on.
pub fn all_baskets(room: Int, first: ProductId = 0) -> List<List<ProductId>> {
  var baskets: List<List<ProductId>> = [[]]
  if room == 0 { return baskets }
  for product in first..4 {
    baskets.append(all_baskets(room - 1, product).map(rest => rest + [product]))
  }

  baskets
}

// Returns the positions of the labels and rules that the report lists for this cause.
pub fn rows_named(cause: Cause) -> List<ListingId> {
  match cause {
    :regular_price(_, shelf, checkout) => [shelf, checkout].filter_map(tag => tag.listing)
    :unmatched(offer) => [offer]
    :falls_short(offer, counterpart, _) => [offer, counterpart]
    :not_combined(offers, counterparts) => offers + counterparts
  }
}

// Returns the rows that differ between the files, and that bear on this purchase in either.
fn suspects(rows: DrawnStore, basket: [ProductId], shopper: Shopper) -> List<ListingId> {
  List.filled_by(rows.labels.size, id => ListingId(id)).filter(id => {
    rows.labels[id] != rows.rules[id]
      and Side.all.any(side => basket.any(product => rows.rows(side)[id].applies(product, shopper)))
  })
}

// Whether the audit blames a row that's at fault in this purchase, if it's overcharged or
// undercharged. A finding about any other row doesn't count.
pub fn accounts_for(
  audit: Audit,
  rows: DrawnStore,
  purchase: Comparison,
  shopper: Shopper,
) -> Bool {
  cheaper = purchase.cheaper_side() else return true
  faulty = suspects(rows, purchase.basket, shopper)
  audit.findings.any(finding => {
    finding.cheaper == cheaper and rows_named(finding.cause).any(id => faulty.has(id))
  })
}

// The row that's said to fall short has to be at fault itself.
pub fn blames_only_faults(audit: Audit, rows: DrawnStore) -> Bool {
  audit.findings.all(finding => {
    blamed = if finding.cause is :falls_short(_, counterpart, _) {
      [counterpart]
    } else {
      rows_named(finding.cause)
    }

    blamed.any(id => rows.labels[id] != rows.rules[id])
  })
}

// Returns the products that someone who acts on the finding would put right.
pub fn products_named(store: Store, finding: Finding) -> List<ProductId> {
  match finding.cause {
    :regular_price(product, _, _) => [product]
    :unmatched(label) => store.shelf.listings[label].products.keys()
    :falls_short(_, _, :products) => finding.left_out
    :falls_short(_, rule, _) => store.checkout.listings[rule].products.keys()
    :not_combined(_, _) => []
  }
}
