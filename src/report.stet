// Puts receipts and findings into words.
import unicode
import ./deals { Money }
import ./receipts { Line, ListingId, Receipt }
import ./stores { Side, Store }

// Returns how the lines' total came about, as in "= $5.97 - $0.97 (L1)", or "" at regular prices.
fn working(store: Store, side: Side, lines: [Line]) -> Text {
  var savings = Map<ListingId, Money>()
  for line in lines {
    for discount in line.discounts {
      savings.get_or_insert(discount.offer.id, 0) += discount.amount
    }
  }

  if savings.is_empty() { return "" }
  var text = "= ${lines.sum(line => line.item.regular)}"
  for id, saving in savings {
    text.add(" - ${saving} ({store.book(side).listings[id].name})")
  }

  text
}

// Returns a table with a row for each unit.
pub fn itemized(store: Store, side: Side, receipt: Receipt) -> Text {
  var rows = List<List<Text>>()
  for line in receipt.lines {
    product = store.catalog.products[line.item.product]
    rows.push(["", product.sku, product.name, "${line.price}", working(store, side, [line])])
  }

  rows.push(["", "Total", "", "${receipt.total()}"])
  "{side.title}\n{unicode.format_table(rows, [:left, :left, :left, :right])}"
}
