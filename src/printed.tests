// Reads what the commands print for a drawn store, and checks its amounts against the model.
import ./deals { Money }
import ./drawn { DrawnStore }
import ./fixtures { Files, january }
import ./main { run_on }
import ./model { Shopper }
import ./receipts { ProductId }
import ./stores { Side }

// Reads an amount that's written in dollars and whole cents.
fn money_of(word: Str) -> Money {
  amount = Money.read(word.trim_prefix("$")) else panic("{word} isn't an amount")
  expect word == "${amount.units / 100}.{(amount.units % 100).zero_pad(2)}"
  amount
}

// Reads words such as "$5.00 = $5.97 - $0.97 (L1)", checks the arithmetic and returns the $5.00.
fn worked_amount(words: [Str]) -> Money {
  amounts = words.filter(word => word.starts_with("$")).map(word => money_of(word))
  if amounts.size > 1 { expect amounts[0] == amounts[1] - amounts[2..].sum() }
  amounts[0]
}

// Returns what follows the heading on the one row that has it.
pub fn row_in(text: Str, heading: Str) -> Text {
  [row] = text.lines().filter(line => line.words().first() == heading)
    else panic("expected one {heading} in {text}")
  row.trim().trim_prefix(heading).trim()
}

fn number_in(word: Str) -> Size {
  Size.of(word.to_int() else -1) else panic("{word} isn't a number")
}

// Reads a row such as "2 x P0 + 1 x P3, on 2027-01-02 with the gold card".
pub fn purchase_in(row: Str) -> (List<ProductId>, Shopper) {
  (contents, some(occasion)) = row.cut_text(", on 2027-01-") else panic("no date in {row}")
  var basket = List<ProductId>()
  for entry in contents.split('+') {
    [count, "x", sku] = entry.words().list() else panic("can't read {entry}")
    basket.grow_by(number_in(count), number_in(sku.trim_prefix("P")))
  }

  shopper = match occasion.words().list() {
    [day, "with", "no", "card"] => Shopper { day: number_in(day) }
    [day, "with", "the", card, "card"] => Shopper { day: number_in(day), card }
    else => panic("can't read {occasion}")
  }

  (basket, shopper)
}

pub fn findings_in(report: Str) -> List<Text> {
  parts = report.split_text("\n\n").map(part => Text(part))
  copy parts[..parts.size - 1]
}

pub fn has_real_totals(rows: DrawnStore, finding: Str) -> Bool {
  (basket, shopper) = purchase_in(row_in(finding, "basket"))
  Side.all.all(side => {
    worked_amount(row_in(finding, side.name).words().list()) == rows.total(side, basket, shopper)
  })
}

// Rings up the basket with the price command, and checks all the amounts that it prints.
pub fn check_price(rows: DrawnStore, files: Files, basket: [ProductId], shopper: Shopper) {
  skus = basket.map(product => "P{product}")
  card = shopper.card.map(name => "--card {name}") else ""
  outcome = run_on(files, "price p l r --on {january(shopper.day)} {card} {skus.join(" ")}")
  (shelf, some(checkout)) = outcome.stdout.cut_text("Checkout\n") else panic("{outcome.stderr}")
  totals = Side.all.map(side => rows.total(side, basket, shopper))
  for at, receipt in [shelf, checkout] {
    units = receipt.lines().filter(line => line.starts_with("  P")).map(line => line.words().list())
    expect units.map(words => Text(words[0])) == skus.sorted()
    expect units.sum(words => worked_amount(words)) == totals[at]
    expect money_of(row_in(receipt, "Total")) == totals[at]
  }

  expect outcome.exit_code == if totals[0] == totals[1] { 0 } else { 1 }
}

// Checks one finding of a report, and returns by how much its basket is overcharged.
pub fn check_finding(rows: DrawnStore, files: Files, finding: Str) -> Money {
  (basket, shopper) = purchase_in(row_in(finding, "basket"))
  shelf = worked_amount(row_in(finding, "shelf").words().list())
  checkout = worked_amount(row_in(finding, "checkout").words().list())
  expect shelf == rows.total(:shelf, basket, shopper)
  expect checkout == rows.total(:checkout, basket, shopper)
  expect shelf != checkout
  expect finding.starts_with(
    if shelf < checkout {
      "Overcharge of ${checkout - shelf}: "
    } else {
      "Undercharge of ${shelf - checkout}: "
    }
  )

  check_price(rows, files, basket.reversed(), shopper)
  checkout - shelf
}
