// A survey's lists are in survey_audit.tests.
import random
import server/scenarios { CommandResult }
import ./audit { audit_of }
import ./checks { products_named }
import ./deals { Money }
import ./drawn
import ./equivalents { sale_rows }
import ./fixtures { files_of, four_products, store_of }
import ./main { run_audit, run_on, sample }
import ./survey_audit { survey_of }

test "audit names each product that's left out, unless another rule has it" with scenarios {
  files = files_of(
    sample.products,
    ["L1,yogurt; SOUP,10% off"],
    ["R1,YOG-PLAIN,10% off", "R2,YOG-BERRY,10% off"],
  )
  expect run_on(files, "audit p l r").stdout.lines()[0]
    == "Overcharge of $0.20: rule R1 leaves out YOG-PEACH, SOUP"
}

test "a product that's charged right isn't listed as left out" with scenarios {
  files = files_of(
    sample.products,
    ["L1,yogurt,now $1.50"],
    ["R1,YOG-PLAIN,now $1.50", "R2,YOG-BERRY,$1.50"],
  )
  expect run_on(files, "audit p l r").stdout.lines()[0]
    == "Overcharge of $0.49: rule R1 leaves out YOG-PEACH"
}

test "every flavor that doesn't mix is listed as left out" {
  store = store_of(["L1,A;B;C,3 for $5"], ["R1,A,3/$5", "R2,B,3/$5", "R3,C,3/$5"])
  audit = audit_of(store)
  expect audit.findings[0].cause == :falls_short(0, 0, :products)
  expect audit.findings[0].left_out == [1, 2]
}

test "a flavor is listed as left out even if it wouldn't show in the sample's place" {
  sale = "S,A;B;C,now $0.50,1"
  store = store_of(["L1,A;B;C,20% off", "L2,B,$1.85", sale], ["R1,A,20% off", sale])
  audit = audit_of(store)
  expect audit.findings.any(finding => products_named(store, finding) == [1, 2])
}

test "a period's list has a product that's only overcharged on its later days" with scenarios {
  sales = ["X2,B,half price,,,,,,2027-01-10", "X3,D,half price"]
  stdout = """
    Overcharge of $0.50: rule R1 leaves out B, C
      label     L1 (line 2) "25% off"
      rule      R1 (line 2) "25% off"
      basket    1 x C, on 2027-01-08 with no card
      shelf     $1.50 = $2.00 - $0.50 (L1)
      checkout  $2.00

    Found 1 overcharge and 0 undercharges from 2027-01-08 through 2027-01-31.

    """
  labels = ["L1,A;B;C;D,25% off", sales[0], sales[1]]
  files = files_of(four_products, labels, ["R1,A,25% off", sales[0], sales[1]])
  expect run_audit(files, "--through 2027-01-31") == CommandResult { exit_code: 1, stdout }
}

test "the list has a product that's only overcharged with another card" with scenarios {
  sale = "X2,B,half price,,,,silver"
  stdout = """
    Overcharge of $0.50: rule R1 leaves out B, C
      label     L1 (line 2) "25% off", silver or gold card
      rule      R1 (line 2) "25% off", silver or gold card
      basket    1 x C, on 2027-01-08 with the silver card
      shelf     $1.50 = $2.00 - $0.50 (L1)
      checkout  $2.00

    Found 1 overcharge and 0 undercharges on 2027-01-08.

    """
  labels = ["L1,A;B;C,25% off,,,,silver;gold", sale]
  files = files_of(four_products, labels, ["R1,A,25% off,,,,silver;gold", sale])
  expect run_audit(files) == CommandResult { exit_code: 1, stdout }
}

test "an undercharge has a list too, and a long list is abridged" with scenarios {
  soups = List.filled_by(14, at => "S{(at + 1).zero_pad(2)},,2.00,soup")
  files = files_of(
    "sku,name,price,groups\n{soups.join("\n")}",
    ["L1,S01,25% off", "L2,S02,half price,,,,,,2027-01-10", "L3,S03,half price"],
    ["R1,soup,25% off", "R2,S02,half price,,,,,,2027-01-10", "R3,S03,half price"],
  )
  stdout = """
    Undercharge of $0.50: label L1 leaves out S02, S04, S05, S06, S07, S08, S09, S10, S11, S12 and 2 more
      label     L1 (line 2) "25% off"
      rule      R1 (line 2) "25% off"
      basket    1 x S04, on 2027-01-08 with no card
      shelf     $2.00
      checkout  $1.50 = $2.00 - $0.50 (R1)

    Found 0 overcharges and 1 undercharge from 2027-01-08 through 2027-01-31.

    """
  expect run_audit(files, "--through 2027-01-31") == CommandResult { exit_code: 1, stdout }
}

test "just the products that are overcharged are listed as left out" (seed: u64) {
  var rng = random.new(seed)
  var rules: List<Text> = ["X,A,20% off"], missing = List<ProductId>()
  for at, (sku, regular) in [("B", Money(2)), ("C", Money(2)), ("D", Money(3))] {
    if rng.chance(0.5) {
      missing.push(at + 1)
    } else {
      rules.append(sale_rows(edit rng, sku, regular))
    }
  }

  store = store_of(["X,all,20% off"], rules.map(row => row[..]))
  audit = audit_of(store)
  expect audit.findings.all(finding => finding.cause is :falls_short(_, _, :products))
  expect audit.findings.flat_map(finding => finding.left_out) == missing
}

test "a product is listed as left out if it's charged wrong on any day, with any card" (seed: u64) {
  var rng = random.new(seed)
  cards = drawn.pick<Text>(edit rng, ["", "silver;gold"])
  var sales = List<Text>()
  for sku in ["B", "C", "D"] {
    card = drawn.pick<Text>(edit rng, ["", "", "silver", "gold"])
    dates = drawn.pick<Text>(edit rng, [",", ",2027-01-01", "2027-01-02,", "2027-01-02,2027-01-02"])
    if rng.chance(0.7) { sales.push("S{sku},{sku},half price,,,,{card},{dates}") }
  }

  sheets = ["all", "A"].map(products => ["X,{products},25% off,,,,{cards}"] + sales)
  (labels, rules) = each((sheets[0], sheets[1]), (sheets[1], sheets[0]))
  store = store_of(labels.map(row => row[..]), rules.map(row => row[..]))
  wrong = List<ProductId>.filled_by(4, product => product).filter(product => {
    drawn.all_shoppers()
      .any(shopper => store.compare([product], drawn.visit_of(shopper)).cheaper_side() is not none)
  })

  // A survey of A sets the sales aside, but they still count in the prices.
  audit = if each(false, true) { survey_of(store, [0]) } else { audit_of(store) }
  expect audit.findings.flat_map(finding => finding.left_out) == wrong
}
