// These follow the steps of `run`. drawn_surveys.tests tries the same promises on drawn stores.
import server/scenarios { CommandResult }
import ./audit { audit_of }
import ./deals { Money }
import ./fixtures { aisles, files_of, four_products, january, store_of }
import ./main { nothing_found, run_audit }

// Surveys these products on the first three days of January.
pub fn survey_of(store: Store, products: [ProductId], effort: Effort = Effort {}) -> Audit {
  period = Period { first: january(1), last: january(3) }
  run(store, period, effort, Survey(store, Set.of(products)))
}

fn causes_and_baskets(audit: Audit) -> List<(Cause, List<ProductId>)> {
  audit.findings.map(finding => (finding.cause, copy finding.sample.basket))
}

// Step 1: the kept rows alone.

test "a row that's set aside isn't named as partly tried" with scenarios {
  labels = ["L1,YOG,3 for $5"]
  rules = ["R1,home,3 for $6", "R2,YOG,buy 3 save $1"]
  stdout = """
    Found 0 overcharges and 0 undercharges on 2027-01-08.
    Set aside 0 labels and 1 rule outside the survey.
    Only some baskets were tried for label L1.
    Only some baskets were tried for rule R2.

    """
  files = files_of(aisles, labels, rules)
  expect run_audit(files, "--surveyed dairy --max-items 2")
    == CommandResult { exit_code: 3, stdout }
}

test "a row that's set aside adds no exclusion and no card to the report" with scenarios {
  rules = ["R1,SOAP,$1 off,,,,gold", "R2,YOG,10% off,,,R1;R3,silver;gold", "R3,MILK,5% off,,2"]
  files = files_of(aisles, ["L3,MILK,5% off,,2"], rules)
  lines = run_audit(files, "--surveyed dairy").stdout.lines()
  expect lines[1..3] == [
    `  rule      R2 (line 3) "10% off", silver or gold card, not with rule R3`,
    "  basket    1 x YOG (Yogurt), on 2027-01-08 with the silver card",
  ]
}

test "a stack outside the survey doesn't hide one inside it" {
  shared = ["X0,A;B,bogo", "X1,A,$0.10 off"]
  store = store_of(shared + ["X2,all,10% off,,2"], [shared[0], shared[1], "X2,all,10% off"])
  expect survey_of(store, [1]).findings.map(finding => finding.cause)
    == [:not_combined([0, 2], [0, 2])]
}

// Step 2: real totals.

test "a basket outside the survey is shown with the total that the checkout really charges"
    with scenarios {
  rules = ["R1,YOG,half price", "R2,SOAP,10% off"]
  stdout = """
    Overcharge of $1.20: rule R1 leaves out SOAP
      label     L1 (line 2) "half price"
      rule      R1 (line 2) "half price"
      basket    1 x SOAP (Soap), on 2027-01-08 with no card
      shelf     $1.50 = $3.00 - $1.50 (L1)
      checkout  $2.70 = $3.00 - $0.30 (R2)

    Found 1 overcharge and 0 undercharges on 2027-01-08.
    Set aside 0 labels and 1 rule outside the survey.

    """
  files = files_of(aisles, ["L1,YOG;SOAP,half price"], rules)
  expect run_audit(files, "--surveyed dairy") == CommandResult { exit_code: 1, stdout }
}

test "a label isn't flagged if a rule outside the survey charges the same" with scenarios {
  offer = each("half price", "$1.25", "now $1")
  stdout = "{nothing_found}Set aside 0 labels and 1 rule outside the survey.\n"
  files = files_of(aisles, ["L1,YOG;SOAP,{offer}"], ["R1,YOG,{offer}", "R2,SOAP,{offer}"])
  expect run_audit(files, "--surveyed dairy") == CommandResult { stdout }
}

test "a price tag that's set aside counts in a total, but isn't listed" with scenarios {
  stdout = """
    Overcharge of $0.25: SOAP is marked $1.50 but scans at $1.75
      label     L1 (line 2) "$1.50"
      basket    1 x SOAP (Soap), on 2027-01-08 with no card
      shelf     $1.50
      checkout  $1.75

    Found 1 overcharge and 0 undercharges on 2027-01-08.
    Set aside 0 labels and 1 rule outside the survey.

    """
  files = files_of(aisles, ["L1,MILK;SOAP,$1.50"], ["R1,SOAP,$1.75"])
  expect run_audit(files, "--surveyed dairy") == CommandResult { exit_code: 1, stdout }
}

// Step 3: the kept rows, tried again beside all the others.

test "a surveyed product's overcharge is found though a sound one elsewhere looks just like it" {
  store = store_of(["L1,A;B,bogo"], ["R1,A,bogo"])
  expect causes_and_baskets(survey_of(store, [1])) == [(:unmatched(0), [0, 1])]
}

test "a wrong tag elsewhere is only reported for a row that's kept" {
  store = store_of(["L1,A;B,$1.50"], ["R1,A,$1.50", "R2,B,$1.75", "R3,C,$2.25"])
  [finding] = survey_of(store, [0]).findings else panic("expected one")
  expect finding.sample.basket == [1] and finding.sample.difference() == 0.25
}

test "an offer that's tried again is reported, even on the basket of a wrong price" {
  store = store_of(["L1,all,10% off", "L2,B;C;D,$1.50"], ["R1,A,25% off"])
  found = survey_of(store, [3]).findings.map(finding => finding.cause)
  expect found.has(:unmatched(0))
}

test "a label that's set aside only excuses a kept rule if a kept label has the same terms" {
  labels = ["L1,A;B,25% off", "L2,A,25% off,,,,member"]
  rules = ["R1,A;B,25% off,,,,member", "R2,A,5% off"]
  expect survey_of(store_of(labels, rules), [1]).findings.map(finding => finding.cause)
    == [:falls_short(0, 0, :card)]

  sound = store_of([labels[0], labels[1], "L3,B,25% off,,,,member"], rules)
  expect survey_of(sound, [1]).findings.map(finding => finding.cause) == [:unmatched(0)]
}

test "a survey still says that no label matches a rule where the whole audit does" {
  sale = "X,A,half price"
  labels = ["L1,A;B,25% off,,2,,,2027-01-09", sale]
  store = store_of(labels, ["R1,A,25% off,,2,,,2027-01-09", "R2,A;B,25% off,,2", sale])
  expect causes_and_baskets(survey_of(store, [1])) == causes_and_baskets(audit_of(store))
  expect audit_of(store).findings.any(finding => finding.cause == :unmatched(1))
}

// R4 charges C right, so the kept rows' finding on C is dropped, and A is tried again beside L2.
test "a stack isn't blamed if one of its offers is set aside" {
  store = store_of(
    ["L1,A;B,10% off,,2", "L2,A,25% off", "L3,C;D,half price"],
    ["R1,A;B,10% off", "R2,A,25% off", "R3,D,half price", "R4,C,now $1"],
  )
  expect audit_of(store).findings.map(finding => finding.cause) is [:not_combined([1, 0], _)]
  expect survey_of(store, [1, 3]).findings.is_empty()
}

// Without R3, A stands for C, which is then no longer sampled beside its neighbor D.
test "a sampled survey finds the overcharge that the whole audit does" {
  store =
    store_of(["L1,all,3 for $5"], ["R1,A;B;C,3 for $5", "R2,B;D,3 for $5", "R3,A,3 for $5.50"])
  effort = Effort { max_baskets: 1 }
  whole = audit_of(store, effort)
  expect causes_and_baskets(whole) == [(:falls_short(0, 0, :products), [2, 2, 3])]
  expect causes_and_baskets(survey_of(store, [1, 2, 3], effort)) == causes_and_baskets(whole)
}

test "a sampled survey finds it even if its basket has a product from another aisle" {
  store =
    store_of(["L1,all,3 for $5"], ["R1,A,2 for $3.50", "R2,B;D,3 for $5", "R3,A;B;C,3 for $5"])
  expect causes_and_baskets(survey_of(store, [1, 3], Effort { max_baskets: 1 }))
    == [(:falls_short(0, 2, :products), [2, 2, 3])]
}

test "a sampled survey reports a basket once, though the whole audit blames another row for it" {
  store = store_of(["L1,A,bogo", "L2,B,3 for $5"], ["R1,A;B,3 for $5"])
  audit = survey_of(store, [0], Effort { max_items: 2 })
  expect causes_and_baskets(audit) == [(:falls_short(0, 0, :amount), [0, 0])]
}

test "a sampled survey adds nothing for a product alone, since each one was tried" {
  sound = "X,B,25% off,,2,,gold"
  store = store_of(["L1,A;B,now $1.50,2,,,silver", sound], ["R1,A;B,now $1.50,2,,,gold", sound])
  audit = survey_of(store, [0], Effort { max_items: 1 })
  expect audit.findings.filter(finding => finding.cheaper == :shelf).map(finding => finding.cause)
    == [:falls_short(0, 0, :card)]
}

// Step 4: the whole audit's overcharges on surveyed products.

const bun_and_yogurt = "sku,name,price\nBUN,Bun,2.00\nYOG,Yogurt,2.00\n"

test "a survey names the kept rule that needs a card, on a basket of its own products"
    with scenarios {
  labels = ["L1,BUN;YOG,bogo", "L2,BUN,bogo,,,,member"]
  rules = ["R1,BUN;YOG,bogo,,,,member", "R2,BUN,$0.50 off"]
  stdout = """
    Overcharge of $2.00: rule R1 needs the member card
      label     L1 (line 2) "bogo"
      rule      R1 (line 2) "bogo", member card
      basket    2 x YOG (Yogurt), on 2027-01-08 with no card
      shelf     $2.00 = $4.00 - $2.00 (L1)
      checkout  $4.00

    Found 1 overcharge and 0 undercharges on 2027-01-08.
    Set aside 1 label and 1 rule outside the survey.

    """
  files = files_of(bun_and_yogurt, labels, rules)
  expect run_audit(files, "--surveyed YOG") == CommandResult { exit_code: 1, stdout }
}

test "a survey keeps an overcharge that the whole audit blames on a rule outside it"
    with scenarios {
  rules = ["R1,YOG,10% off", "R2,BUN,2 for $3,,,,,,2026-12-31"]
  stdout = """
    Overcharge of $1.00: no rule matches label L1
      label     L1 (line 2) "2 for $3"
      basket    2 x BUN (Bun), on 2027-01-08 with no card
      shelf     $3.00 = $4.00 - $1.00 (L1)
      checkout  $4.00

    Overcharge of $0.60: rule R1 takes off less than label L1
      label     L1 (line 2) "2 for $3"
      rule      R1 (line 2) "10% off"
      basket    2 x YOG (Yogurt), on 2027-01-08 with no card
      shelf     $3.00 = $4.00 - $1.00 (L1)
      checkout  $3.60 = $4.00 - $0.40 (R1)

    Undercharge of $0.20: label L1 takes off less than rule R1
      label     L1 (line 2) "2 for $3"
      rule      R1 (line 2) "10% off"
      basket    1 x YOG (Yogurt), on 2027-01-08 with no card
      shelf     $2.00
      checkout  $1.80 = $2.00 - $0.20 (R1)

    Found 2 overcharges and 1 undercharge on 2027-01-08.
    Set aside 0 labels and 1 rule outside the survey.

    """
  files = files_of(bun_and_yogurt, ["L1,BUN;YOG,2 for $3"], rules)
  expect run_audit(files, "--surveyed YOG") == CommandResult { exit_code: 1, stdout }
}

test "a survey shows both faults of a sampled label" with scenarios {
  flavors = List.filled_by(20, at => "F{10 + at},,{Money.units(210 + at)},all;f")
  others = ["A", "B", "C", "D"].map(sku => "{sku},,2,all")
  products = "sku,name,price,groups\nE,,2,all\n{(flavors + others).join("\n")}"
  rules = ["R1,f;A;B;C,3 for $5", "R2,f;B;D,3 for $5", "R3,A,3 for $5.50", "R4,E;f,3 for $5,1"]
  files = files_of(products, ["L1,all,3 for $5"], rules)
  stdout = """
    Overcharge of $1.00: rule R4 reaches its limit before label L1
      label     L1 (line 2) "3 for $5"
      rule      R4 (line 5) "3 for $5", limit 1
      basket    6 x E, on 2027-01-08 with no card
      shelf     $10.00 = $12.00 - $2.00 (L1)
      checkout  $11.00 = $12.00 - $1.00 (R4)

    Overcharge of $1.00: rule R4 leaves out A, B, C, D
      label     L1 (line 2) "3 for $5"
      rule      R4 (line 5) "3 for $5", limit 1
      basket    2 x C + 1 x D, on 2027-01-08 with no card
      shelf     $5.00 = $6.00 - $1.00 (L1)
      checkout  $6.00

    Found 2 overcharges and 0 undercharges on 2027-01-08.
    Set aside 0 labels and 1 rule outside the survey.
    Only some baskets were tried for label L1.
    Only some baskets were tried for rules R1, R2, R4.

    """
  expect run_audit(files, "--surveyed 'all except A'") == CommandResult { exit_code: 1, stdout }
}

test "a survey keeps its basket from another aisle just if the whole audit has one too" {
  labels = ["L1,A;B,25% off", "L2,A,5% off"]
  expect causes_and_baskets(survey_of(store_of(labels, []), [1])) == [(:unmatched(0), [0])]

  // Here the whole audit blames the rule for A and B in two ways.
  store = store_of(labels[..1], ["R1,A,25% off,,,,member"])
  expect causes_and_baskets(survey_of(store, [1])) == [(:unmatched(0), [1])]
}

test "a survey shows the basket that the whole audit gets by trying another card first" {
  sale = "X,A;C,half price,,,,gold"
  labels = ["L0,D,$1 off,,,,gold", "L1,A;B,25% off,,,,silver;gold", sale]
  expect causes_and_baskets(survey_of(store_of(labels, [sale]), [1, 2])) == [(:unmatched(1), [1])]
}

// Step 5: the lists of left-out products.

test "a product that a rule outside the survey charges right isn't listed as left out"
    with scenarios {
  files = files_of(aisles, ["L1,YOG;home,half price"], ["R1,YOG,half price", "R2,FOIL,now $1.20"])
  outcome = run_audit(files, "--surveyed dairy")
  expect outcome.stdout.lines()[0] == "Overcharge of $1.50: rule R1 leaves out SOAP"
}

test "a survey's list and its basket both go by the prices in other aisles" with scenarios {
  rules = ["R1,YOG,half price", "R2,SOAP,10% off", "R3,FOIL,now $1.20"]
  files = files_of(aisles, ["L1,YOG; home,half price"], rules)
  stdout = """
    Overcharge of $1.20: rule R1 leaves out SOAP
      label     L1 (line 2) "half price"
      rule      R1 (line 2) "half price"
      basket    1 x SOAP (Soap), on 2027-01-08 with no card
      shelf     $1.50 = $3.00 - $1.50 (L1)
      checkout  $2.70 = $3.00 - $0.30 (R2)

    Found 1 overcharge and 0 undercharges on 2027-01-08.
    Set aside 0 labels and 2 rules outside the survey.

    """
  expect run_audit(files, "--surveyed dairy") == CommandResult { exit_code: 1, stdout }
}

test "a survey lists a product that's overcharged once a rule outside it has ended" with scenarios {
  rules = ["R1,A,25% off", "R2,C,now $1.50,,,,,,2027-01-10"]
  files = files_of(four_products, ["L1,A; B; C,25% off"], rules)
  stdout = """
    Overcharge of $0.50: rule R1 leaves out B, C
      label     L1 (line 2) "25% off"
      rule      R1 (line 2) "25% off"
      basket    1 x B, on 2027-01-08 with no card
      shelf     $1.50 = $2.00 - $0.50 (L1)
      checkout  $2.00

    Found 1 overcharge and 0 undercharges from 2027-01-08 through 2027-01-31.
    Set aside 0 labels and 1 rule outside the survey.

    """
  expect run_audit(files, "--through 2027-01-31 --surveyed A")
    == CommandResult { exit_code: 1, stdout }
}

test "a survey lists a product for a later day, though that day's smallest basket is really right" {
  sale = "X,A;C,$0.50 off,1,,,,2027-01-03"
  shared = [sale, "Y,C,half price,,,,,,2027-01-02"]
  store = store_of(
    ["L1,all,20% off", shared[0], shared[1]],
    ["R1,D,20% off", "R2,B,20% off", shared[0], shared[1]],
  )
  audit = survey_of(store, [2, 3])
  expect audit.findings[0].cause == :falls_short(0, 0, :products)
  expect audit.findings[0].left_out == [0, 2]
}

test "a card that's set aside doesn't list a product that has a finding of its own" {
  shared = ["X,A,$1.80", "Y,A,5% off,,,,silver"]
  store = store_of(
    ["L1,A;B;C,$0.50 off", shared[0], shared[1]],
    ["R1,B,$0.50 off", "R2,C,$0.50 off,,,,gold", shared[0], shared[1]],
  )
  audit = survey_of(store, [1, 2])
  finding = audit.findings.first_where(found => found.cause == :falls_short(0, 0, :products))
    else panic("expected one")
  expect finding.left_out == [0]
}

test "an overcharge that's put back keeps the list of the finding that it replaces" {
  rules = [
    "R1,B,25% off,1,,,silver,2027-01-02",
    "R2,C,25% off,,,,,,2027-01-01",
    "R3,A;C,25% off,,,,,,2027-01-01",
  ]
  finding = survey_of(store_of(["L1,all,25% off"], rules), [2, 3]).findings[0]
  expect finding.sample.basket == [3] and finding.left_out == [1, 3]
}
