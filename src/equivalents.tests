import random
import server/scenarios { CommandResult }
import ./audit { audit_of, causes }
import ./books { Visit }
import ./deals { Money }
import ./drawn
import ./efforts { Effort }
import ./fixtures { files_of, four_products, january, store_of }
import ./main { run_audit }

// Returns A's merged price, and how many offers the shelf and the checkout have left.
fn merged_a(labels: [Str], rules: [Str]) -> (Price, Size, Size)? {
  pair = try merged(Pair(store_of(labels, rules), 0, Visit { date: january(8) }))
  (pair.shelf.regular, pair.shelf.offers.size, pair.checkout.offers.size)
}

test "offers past the price that both sides reach are kept" {
  labels = ["L1,A,$1.50", "L2,A,10% off,,2", "L3,A,bogo"]
  expect merged_a(labels, ["R1,A,25% off", "R3,A,bogo"]) == (1.50, 2, 1)
}

test "a deal that both sides have doesn't stand for a price tag" {
  expect merged_a(["L1,A,$1.80", "L2,A,10% off"], ["R2,A,10% off"]) is none
}

test "a limited offer doesn't stand for a price tag" {
  expect merged_a(["L1,A,$1.50"], ["R1,A,25% off,2"]) is none
}

test "a stacked discount doesn't stand for a price tag that it only meets by chance" {
  expect merged_a(["L1,A,$1.92", "L2,A,5% off,,2"], ["R2,A,4% off,,2"]) is none
  expect merged_a(["L1,A,$1.92", "X,A,20% off"], ["X,A,20% off", "R2,A,4% off,,2"]) is none
}

test "a sale that's worded differently isn't blamed for a multi-buy's fault" {
  expect causes(["L1,A;B,3 for $4", "L2,A,$1.50"], ["R1,A,3 for $4", "R2,A,25% off"])
    == [:falls_short(0, 0, :products)]
  expect causes(["L1,A,bogo,,2", "L2,A,25% off"], ["R2,A,$1.50"]) == [:unmatched(0)]
  expect causes(["L1,A,bogo,,3", "L2,A,now $1.35"], ["R2,A,$0.50 off", "R3,A,10% off,,2"])
    == [:unmatched(0)]
}

test "a sale that stands for a price tag shows in the total, but isn't blamed" with scenarios {
  labels = ["L1,A; B,3 for $4", "L2,A,$1.50"]
  files = files_of(four_products, labels, ["R1,A,3 for $4", "R2,A,25% off"])
  stdout = """
    Overcharge of $1.00: rule R1 leaves out B
      label     L1 (line 2) "3 for $4"
      rule      R1 (line 2) "3 for $4"
      basket    2 x A + 1 x B, on 2027-01-08 with no card
      shelf     $4.00 = $5.00 - $1.00 (L1)
      checkout  $5.00 = $6.00 - $1.00 (R2)

    Found 1 overcharge and 0 undercharges on 2027-01-08.

    """
  expect run_audit(files) == CommandResult { exit_code: 1, stdout }
}

test "a sale that happens to save as much doesn't pass for a missing offer" {
  labels = ["L1,A,15% off,,3", "L2,A,$1.90", "L3,A,$0.30 off"]
  expect causes(labels, ["R1,A,$0.10 off", "R2,A,$0.30 off,,2"]) == [:unmatched(0)]
  expect causes(["L1,A,15% off,,3", "L2,A,$1.70"], ["R1,A,$0.30 off"]) == [:unmatched(0)]
}

test "a price tag is still blamed if only it lets a multi-buy stack" {
  expect causes(["L1,A,$1.50", "X,A,bogo"], ["R1,A,25% off", "X,A,bogo"])
    is [:regular_price(0, _, _)]
}

// Draws one of the ways to sell the product for a fifth less than its regular price.
pub fn sale_rows(edit rng: random.Rng, sku: Str, regular: Money) -> List<Text> {
  saving = Money.units(regular.units / 5)
  ways: List<List<Text>> = [
    ["${regular - saving}"],
    ["now ${regular - saving}"],
    ["${saving} off"],
    ["20% off"],
    ["$0.10 off", "${saving - 0.10} off,,2"],
    ["${regular - 0.10}", "${saving - 0.10} off"],
  ]
  way = drawn.pick(edit rng, ways)
  List.filled_by(way.size, at => "{sku}{at},{sku},{way[at]}")
}

test "however each side words its sales, only the offer that's at fault is named" (seed: u64) {
  var rng = random.new(seed)
  (offer, smaller) = drawn.pick<(Text, Text)>(edit rng, [
    ("bogo", "buy 1 get 1 half price"),
    ("3 for $4", "3 for $4.50"),
    ("15% off", "7% off"),
  ])
  faulty = drawn.pick<Text>(edit rng, [
    "",
    "X,all,{smaller},,3",
    "X,all except B,{offer},,3",
    "X,all,{offer},1,3",
    "X,all,{offer},,3,,member",
  ])
  var labels: List<Text> = ["X,all,{offer},,3"], rules: List<Text> = [faulty]
  for (sku, in_catalog) in [("A", Money(2)), ("B", Money(2)), ("D", Money(3))] {
    regular = if rng.chance(0.5) { in_catalog } else { in_catalog + 0.50 }
    labels.append(sale_rows(edit rng, sku, regular) + ["T{sku},{sku},${regular}"])
    rules.append(sale_rows(edit rng, sku, regular) + ["T{sku},{sku},${regular}"])
  }

  store = store_of(labels.map(row => row[..]), rules.map(row => row[..]))
  [finding] = audit_of(store, Effort { max_items: 6 }).findings else panic("expected one")
  expect match finding.cause {
    // A smaller offer may happen to save as much as one of the sales, and be paired with that.
    :unmatched(0) => faulty.is_empty() or faulty.contains(smaller)
    :falls_short(0, 0, _) => not faulty.is_empty()
    else => false
  }
}
