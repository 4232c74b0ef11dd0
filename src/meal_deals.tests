// Deals with parts, from the files to the report. Each module's own tests cover its share of them.
import random
import server/scenarios { CommandResult }
import ./audit { audit_of, causes }
import ./deals { Deal, Money }
import ./drawn { DrawnStore }
import ./efforts { Effort }
import ./faults { Fault }
import ./fixtures { files_of, store_of }
import ./main { refusal, run_audit, run_on }
import ./model { Row }
import ./receipts { Offer, ProductId }
import ./stores { RowId }

// Pricing a set.

test "a product that's in two parts goes where the total is lowest" with scenarios {
  products = """
    sku,name,price,groups
    SAND,Sandwich,4.00,main
    WRAP,Wrap,4.50,main
    CHIPS,Chips,1.50,snack
    COLA,Cola,2.00,drink
    SMOOTHIE,Smoothie,3.00,snack; drink
    """
  labels = ["L1,main + snack + drink,meal deal $5"]
  rules = ["R1,main; snack; drink,3 for $5"]
  stdout = """
    Shelf
      SAND      Sandwich  $4.00
      WRAP      Wrap      $2.50  = $4.50 - $2.00 (L1)
      CHIPS     Chips     $0.83  = $1.50 - $0.67 (L1)
      SMOOTHIE  Smoothie  $1.67  = $3.00 - $1.33 (L1)
      Total               $9.00
    Checkout
      SAND      Sandwich  $1.74  = $4.00 - $2.26 (R1)
      WRAP      Wrap      $1.96  = $4.50 - $2.54 (R1)
      CHIPS     Chips     $1.50
      SMOOTHIE  Smoothie  $1.30  = $3.00 - $1.70 (R1)
      Total               $6.50

    """
  files = files_of(products, labels, rules)
  expect run_on(files, "price p l r SMOOTHIE SAND CHIPS WRAP --on 2027-01-08")
    == CommandResult { exit_code: 1, stdout }
}

test "a discount stacks on each unit's share of a set" with scenarios {
  products = """
    sku,name,price,groups
    CHEESE,Cheese pizza,7.00,pizza
    MEAT,Meat pizza,8.00,pizza
    SALAD,Salad,3.00,side
    WINGS,Wings,5.00,side
    """
  labels = ["L1,pizza + 2 x side,meal deal $11", "L2,pizza,10% off,,2,,member"]
  rules = ["R1,2 x side + pizza,buy 2 get 1 50% off", "R2,pizza,10% off,,2,,member"]
  stdout = """
    Shelf
      CHEESE  Cheese pizza   $6.30  = $7.00 - $0.70 (L2)
      MEAT    Meat pizza     $4.95  = $8.00 - $2.50 (L1) - $0.55 (L2)
      SALAD   Salad          $2.06  = $3.00 - $0.94 (L1)
      WINGS   Wings          $3.44  = $5.00 - $1.56 (L1)
      Total                 $16.75
    Checkout
      CHEESE  Cheese pizza   $6.30  = $7.00 - $0.70 (R2)
      MEAT    Meat pizza     $5.40  = $8.00 - $2.00 (R1) - $0.60 (R2)
      SALAD   Salad          $2.25  = $3.00 - $0.75 (R1)
      WINGS   Wings          $3.75  = $5.00 - $1.25 (R1)
      Total                 $17.70

    """
  files = files_of(products, labels, rules)
  expect run_on(files, "price p l r CHEESE MEAT SALAD WINGS --on 2027-01-08 --card member")
    == CommandResult { exit_code: 1, stdout }
}

test "a wording for fewer units than the parts take is refused" with scenarios {
  products = "sku,name,price\nSAND,Sandwich,4.00\nCHIPS,Chips,1.50\nCOLA,Cola,2.00"
  labels = ["L1,SAND + CHIPS + COLA,meal deal $5"]
  rules = ["R1,SAND + CHIPS + COLA,2 for $5"]
  files = files_of(products, labels, rules)
  expect run_audit(files) == refusal(
    `r:2: "2 for $5" doesn't fit these parts: write it like meal deal $5, 3 for $5 or buy 2 get 1 free`
  )
}

// Finding a fault, and who's blamed for it.

test "deals that charge the same pass, however their parts are ordered" with scenarios {
  products = """
    sku,name,price,groups
    PASTA,Pasta,1.50,
    SAUCE,Sauce,3.00,
    SOAP,Soap,3.00,Health + Beauty
    """
  labels = ["L1,PASTA + SAUCE,buy 1 get 1 free", "L2,Health + Beauty,$1 off"]
  rules = ["R1,SAUCE + PASTA,2 for $1.50", "R2,SOAP,now $2"]
  stdout = """
    Found 0 overcharges and 0 undercharges on 2027-01-08.

    """
  files = files_of(products, labels, rules)
  expect run_audit(files) == CommandResult { exit_code: 0, stdout }
}

test "a meal deal's rule leaves out a drink, and another has a limit" with scenarios {
  products = """
    sku,name,price,groups
    SAND,Sandwich,4.00,main
    CHIPS,Chips,1.50,snack
    COLA,Cola,2.00,drink
    JUICE,Juice,2.50,drink
    PIZZA,Pizza,7.00,
    BREAD,Garlic bread,2.00,
    """
  labels = ["L1,main + snack + drink,Meal deal $5", "L2,PIZZA + 2 x BREAD,meal deal $10"]
  rules = ["R1,main + snack + drink except JUICE,3 for $5", "R2,PIZZA + 2 x BREAD,buy 3 save $1,1"]
  stdout = """
    Overcharge of $3.00: rule R1 leaves out JUICE
      label     L1 (line 2) "Meal deal $5"
      rule      R1 (line 2) "3 for $5"
      basket    1 x SAND (Sandwich) + 1 x CHIPS (Chips) + 1 x JUICE (Juice), on 2027-01-08 with no card
      shelf     $5.00 = $8.00 - $3.00 (L1)
      checkout  $8.00

    Overcharge of $1.00: rule R2 reaches its limit before label L2
      label     L2 (line 3) "meal deal $10"
      rule      R2 (line 3) "buy 3 save $1", limit 1
      basket    2 x PIZZA (Pizza) + 4 x BREAD (Garlic bread), on 2027-01-08 with no card
      shelf     $20.00 = $22.00 - $2.00 (L2)
      checkout  $21.00 = $22.00 - $1.00 (R2)

    Found 2 overcharges and 0 undercharges on 2027-01-08.

    """
  files = files_of(products, labels, rules)
  expect run_audit(files) == CommandResult { exit_code: 1, stdout }
}

test "a smoothie that's keyed as a snack is reported both ways" with scenarios {
  products = """
    sku,name,price
    SAND,Sandwich,4.00
    CHIPS,Chips,1.50
    COLA,Cola,2.00
    SMOOTHIE,Smoothie,3.00
    """
  labels = ["L1,SAND + CHIPS + COLA; SMOOTHIE,meal deal $5"]
  rules = ["R1,SAND + CHIPS; SMOOTHIE + COLA,meal deal $5"]
  stdout = """
    Overcharge of $3.50: rule R1 has different parts from label L1
      label     L1 (line 2) "meal deal $5"
      rule      R1 (line 2) "meal deal $5"
      basket    1 x SAND (Sandwich) + 1 x CHIPS (Chips) + 1 x SMOOTHIE (Smoothie), on 2027-01-08 with no card
      shelf     $5.00 = $8.50 - $3.50 (L1)
      checkout  $8.50

    Undercharge of $4.00: label L1 has different parts from rule R1
      label     L1 (line 2) "meal deal $5"
      rule      R1 (line 2) "meal deal $5"
      basket    1 x SAND (Sandwich) + 1 x COLA (Cola) + 1 x SMOOTHIE (Smoothie), on 2027-01-08 with no card
      shelf     $9.00
      checkout  $5.00 = $9.00 - $4.00 (R1)

    Found 1 overcharge and 1 undercharge on 2027-01-08.

    """
  files = files_of(products, labels, rules)
  expect run_audit(files) == CommandResult { exit_code: 1, stdout }
}

test "a plain multi-buy at the checkout undercharges for a meal deal" with scenarios {
  products = """
    sku,name,price
    SAND,Sandwich,4.00
    COLA,Cola,2.00
    """
  labels = ["L1,SAND + COLA,meal deal $5"]
  rules = ["R1,SAND; COLA,2 for $5"]
  stdout = """
    Undercharge of $3.00: label L1 has different parts from rule R1
      label     L1 (line 2) "meal deal $5"
      rule      R1 (line 2) "2 for $5"
      basket    2 x SAND (Sandwich), on 2027-01-08 with no card
      shelf     $8.00
      checkout  $5.00 = $8.00 - $3.00 (R1)

    Found 0 overcharges and 1 undercharge on 2027-01-08.

    """
  files = files_of(products, labels, rules)
  expect run_audit(files) == CommandResult { exit_code: 1, stdout }
}

test "a deal with parts that agrees with its own label isn't blamed for another" {
  expect causes(["L1,A;D,2 for $3", "X,A + D,2 for $3"], ["X,D + A,2 for $3"]) == [:unmatched(0)]
}

test "a deal with parts that's worded differently is still paired once it has ended" {
  expect causes(["L1,A + D,bogo"], ["R1,D + A,meal deal $2,,,,,,2027-01-02"])
    == [:falls_short(0, 0, :dates)]
}

test "a rule that's keyed at another meal deal's price is blamed for its own label" {
  other = "X,B + D,meal deal $4"
  expect causes(["L1,A + D,meal deal $3", other], ["R1,A + D,meal deal $4", other])
    == [:falls_short(0, 0, :amount)]
}

// Limits and sampled sets.

test "a limit on sets is found up to 100 units, or as far as --max-items" {
  (limit, max_items, sizes) =
    each<(Int, Int?, List<Size>)>((49, none, [100]), (50, none, []), (50, 102, [102]), (5, 11, []))
  store = store_of(["L1,A + D,meal deal $4"], ["R1,A + D,meal deal $4,{limit}"])
  audit = audit_of(store, Effort { max_items })
  expect audit.findings.map(finding => finding.sample.basket.size) == sizes
  expect audit.findings.all(finding => finding.cause == :falls_short(0, 0, :limit))
  expect audit.partly_tried.has(RowId { side: :checkout, id: 0 })
}

test "a better price with a limit on sets is an overcharge in the end" {
  expect causes(["L1,A + D,meal deal $4.50"], ["R1,A + D,meal deal $3,1"])
    == [:falls_short(0, 0, :limit), :falls_short(0, 0, :amount)]
}

test "a deal with parts that stacks on a sale is tried to its full size" {
  sale = "X,all,10% off"
  store = store_of([sale, "L1,A + D,meal deal $4,,2"], [sale, "R1,A + D,meal deal $4,49,2"])
  expect audit_of(store).findings.map(finding => (finding.cause, finding.sample.basket.size))
    == [(:falls_short(1, 1, :limit), 100)]
}

test "a product that's left out is found even if the dearest is on sale" {
  sale = "X,D,now $1"
  store = store_of(["L1,A;D + B;C,meal deal $3.50", sale], ["R1,A;D + B,meal deal $3.50", sale])
  audit = audit_of(store, Effort { max_baskets: 1 }, last_day: 1)
  expect audit.findings.map(finding => finding.sample.basket) == [[0, 2]]
}

test "a cheap water that the rule leaves out is found among many prices" with scenarios {
  mains = List.filled_by(12, at => "M{(at + 1).zero_pad(2)},,{Money.units(210 + 10 * at)},main")
  snacks = List.filled_by(12, at => "S{(at + 1).zero_pad(2)},,{Money.units(60 + 5 * at)},snack")
  drinks = List.filled_by(11, at => "D{(at + 1).zero_pad(2)},,{Money.units(110 + 10 * at)},drink")
  products = "sku,name,price,groups\n{(mains + snacks + ["WATER,,0.70,drink"] + drinks).join("\n")}"
  labels = ["L1,main + snack + drink,meal deal $5"]
  rules = ["R1,main + snack + drink except WATER,3 for $5"]
  stdout = """
    Overcharge of $0.05: rule R1 leaves out WATER
      label     L1 (line 2) "meal deal $5"
      rule      R1 (line 2) "3 for $5"
      basket    1 x M12 + 1 x S12 + 1 x WATER, on 2027-01-08 with no card
      shelf     $5.00 = $5.05 - $0.05 (L1)
      checkout  $5.05

    Found 1 overcharge and 0 undercharges on 2027-01-08.
    Only some baskets were tried for label L1.
    Only some baskets were tried for rule R1.

    """
  files = files_of(products, labels, rules)
  expect run_audit(files) == CommandResult { exit_code: 1, stdout }
}

// Draws a deal whose parts have so many prices that its baskets have to be sampled. The cheapest
// products only save anything beside the dearest. Also returns the product that the fault is about.
fn meal_store(edit rng: random.Rng, fault: Fault) -> (DrawnStore, ProductId) {
  counts = List.filled_by(rng.between(3, 4), _ => deals.Quantity(rng.between(1, 2)))
  parts = List.filled_by(counts.size, part => List.filled_by(8, at => ProductId(8 * part + at)))
  prices =
    List.filled_by(8 * parts.size, product => deals.Price(Money.units(100 + 10 * (product % 8))))
  quantity = counts.sum()
  offer = Offer {
    id: 0,
    deal: Deal { quantity, reward: :pay(Money.units(170 * quantity - 71)) },
    part_sizes: counts,
  }

  label = Row {
    products: parts.flat_map(part => copy part),
    part_products: parts,
    terms: :offer(offer),
  }

  odd_one = drawn.pick(edit rng, label.products)
  limit = rng.between(1, 100 / quantity - 1)
  (faults.plant(prices, [label], fault, [odd_one], limit), odd_one)
}

test "sampled sets find each kind of fault in a large deal with parts" (seed: u64) {
  set_time_limit(120s)

  var rng = random.new(seed)
  fault = drawn.pick(edit rng, faults.of_sets)
  (rows, odd_one) = meal_store(edit rng, fault)
  audit = audit_of(rows.write(edit rng).load(), last_day: 1)
  expect audit.partly_tried.has(RowId { side: :shelf, id: 0 })
  expect audit.findings.all(finding => fault.is_named_by(finding.cause))
  expect audit.findings.map(finding => finding.cheaper) == match fault {
    :in_wrong_part => [:shelf, :checkout]
    :plain => [:checkout]
    else => [:shelf]
  }

  if fault is :left_out | :in_wrong_part {
    expect audit.findings.all(finding => finding.sample.basket.has(odd_one))
  }
}
