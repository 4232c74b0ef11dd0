// Which rows `--surveyed` sets aside. How the rest are audited is in survey_audit.tests.
import random
import server/scenarios { CommandResult }
import ./drawn
import ./fixtures { aisles, files_of }
import ./main { refusal, run_audit, run_on }

test "promotions in other aisles are set aside, and one in the survey still needs a label"
    with scenarios {
  labels = ["L1,YOG,3 for $5"]
  rules = ["R1,SOAP,$1 off", "R2,YOG,3 for $5.50", "R3,drink,2 for $3", "R4,BRIE,25% off"]
  stdout = """
    Overcharge of $0.50: rule R2 takes off less than label L1
      label     L1 (line 2) "3 for $5"
      rule      R2 (line 3) "3 for $5.50"
      basket    3 x YOG (Yogurt), on 2027-01-08 with no card
      shelf     $5.00 = $6.00 - $1.00 (L1)
      checkout  $5.50 = $6.00 - $0.50 (R2)

    Undercharge of $1.00: no label matches rule R4
      rule      R4 (line 5) "25% off"
      basket    1 x BRIE (Brie), on 2027-01-08 with no card
      shelf     $4.00
      checkout  $3.00 = $4.00 - $1.00 (R4)

    Found 1 overcharge and 1 undercharge on 2027-01-08.
    Set aside 0 labels and 2 rules outside the survey.

    """
  files = files_of(aisles, labels, rules)
  expect run_audit(files, "--surveyed dairy") == CommandResult { exit_code: 1, stdout }
}

test "a clean survey exits with 0, whatever is wrong elsewhere" with scenarios {
  labels = ["L1,CAKE,half price", "L2,LOAF,now $2", "L3,MILK,BOGO"]
  rules = ["R1,LOAF,50c off", "R2,MILK,2 for $1.50", "R3,CAKE,$6.50"]
  stdout = """
    Found 0 overcharges and 0 undercharges on 2027-01-08.
    Set aside 1 label and 1 rule outside the survey.

    """
  files = files_of(aisles, labels, rules)
  expect run_audit(files, "--surveyed 'Dairy; bakery except cake'")
    == CommandResult { exit_code: 0, stdout }
}

test "a row that covers one surveyed product is audited on all of its products" with scenarios {
  labels = ["L1,lunch + YOG + drink,meal deal $5"]
  rules = ["R1,lunch + YOG + drink except JUICE,meal deal $5"]
  stdout = """
    Overcharge of $2.70: rule R1 leaves out JUICE
      label     L1 (line 2) "meal deal $5"
      rule      R1 (line 2) "meal deal $5"
      basket    1 x YOG (Yogurt) + 1 x WRAP (Wrap) + 1 x JUICE (Juice), on 2027-01-08 with no card
      shelf     $5.00 = $7.70 - $2.70 (L1)
      checkout  $7.70

    Found 1 overcharge and 0 undercharges on 2027-01-08.
    Set aside 0 labels and 0 rules outside the survey.

    """
  files = files_of(aisles, labels, rules)
  expect run_audit(files, "--surveyed YOG") == CommandResult { exit_code: 1, stdout }
}

test "rows are set aside whatever their dates, and so are price tags" with scenarios {
  labels = ["L1,MILK,$1.40"]
  rules = [
    "R1,FOIL,$2.60", "R2,SOAP,BOGO,,,,,2026-11-01,2026-11-30", "R3,BRIE,$4.25,,,,,2027-01-10",
  ]
  stdout = """
    Overcharge of $0.25: BRIE is marked $4.00 but scans at $4.25
      rule      R3 (line 4) "$4.25", from 2027-01-10
      basket    1 x BRIE (Brie), on 2027-01-10 with no card
      shelf     $4.00
      checkout  $4.25

    Overcharge of $0.10: MILK is marked $1.40 but scans at $1.50
      label     L1 (line 2) "$1.40"
      basket    1 x MILK (Milk), on 2027-01-08 with no card
      shelf     $1.40
      checkout  $1.50

    Found 2 overcharges and 0 undercharges from 2027-01-08 through 2027-01-14.
    Set aside 0 labels and 2 rules outside the survey.

    """
  files = files_of(aisles, labels, rules)
  expect run_audit(files, "--surveyed dairy --through 2027-01-14")
    == CommandResult { exit_code: 1, stdout }
}

test "a bad list is refused, and so is a bad row outside the survey" with scenarios {
  labels = ["L1,YOG,3 for $5"]
  files = files_of(aisles, labels, ["R1,YOG,3/$5"])
  expect run_audit(files, "--surveyed diary")
    == refusal(`--surveyed: no SKU or group is named "diary"`)
  for empty in ["dairy except MILK; YOG; BRIE", ""] {
    expect run_audit(files, "--surveyed '{empty}'") == refusal("--surveyed: it covers no products")
  }

  expect run_audit(files, "--surveyed 'dairy + bakery'")
    == refusal("--surveyed: it can't have parts: write it like dairy; bakery except CAKE")
  bad_row = files_of(aisles, labels, ["R1,YOG,3/$5", "R2,SOAP,great value"])
  outcome = run_audit(bad_row, "--surveyed dairy")
  expect outcome.exit_code == 2 and outcome.stderr.starts_with("shelfcheck: r:3: can't understand")
  expect run_on(files, "price p l l YOG --surveyed dairy").exit_code == 2
}

const five_aisles = """
  sku,name,price,groups
  YOG,Yogurt,2.00,dairy
  BUN,Bun,2.00,bakery
  CAKE,Cake,2.00,bakery
  COLA,Cola,2.00,drinks
  SOAP,Soap,2.00,home
  """

test "every --surveyed counts, and each has its own except" with scenarios {
  labels = ["L1,dairy,10% off", "L2,BUN,20% off", "L3,CAKE,half price", "L4,drinks,25% off"]
  lists = "--surveyed dairy --surveyed 'bakery except CAKE' --surveyed drinks"
  stdout = """
    Overcharge of $0.50: no rule matches label L4
      label     L4 (line 5) "25% off"
      basket    1 x COLA (Cola), on 2027-01-08 with no card
      shelf     $1.50 = $2.00 - $0.50 (L4)
      checkout  $2.00

    Overcharge of $0.30: rule R1 takes off less than label L2
      label     L2 (line 3) "20% off"
      rule      R1 (line 2) "5% off"
      basket    1 x BUN (Bun), on 2027-01-08 with no card
      shelf     $1.60 = $2.00 - $0.40 (L2)
      checkout  $1.90 = $2.00 - $0.10 (R1)

    Overcharge of $0.20: no rule matches label L1
      label     L1 (line 2) "10% off"
      basket    1 x YOG (Yogurt), on 2027-01-08 with no card
      shelf     $1.80 = $2.00 - $0.20 (L1)
      checkout  $2.00

    Found 3 overcharges and 0 undercharges on 2027-01-08.
    Set aside 1 label and 1 rule outside the survey.

    """
  files = files_of(five_aisles, labels, ["R1,BUN,5% off", "R2,SOAP,$1 off"])
  expect run_audit(files, lists) == CommandResult { exit_code: 1, stdout }
  expect run_audit(files, "--surveyed diary --surveyed bakery")
    == refusal(`--surveyed: no SKU or group is named "diary"`)
}

// Lists for --surveyed, each with the products that it covers. One that covers none is refused.
const surveyed_lists: List<(Text, List<Text>)> = [
  ("dairy", ["YOG"]),
  ("bakery except CAKE", ["BUN"]),
  ("CAKE; drinks", ["CAKE", "COLA"]),
  ("bakery; dairy except YOG; BUN", ["CAKE"]),
  ("dairy except YOG", []),
  ("diary", []),
  ("dairy + bakery", []),
]

test "however many lists are given, just the products that one of them covers are audited" (
  seed: u64,
) with scenarios {
  var rng = random.new(seed)
  lists = List.filled_by(rng.between(1, 4), _ => drawn.pick(edit rng, surveyed_lists))
  skus = ["YOG", "BUN", "CAKE", "COLA", "SOAP"]
  labels = skus.map(sku => "L{sku},{sku},10% off")
  files = files_of(five_aisles, labels.map(row => row[..]), [])
  options = lists.map(((list, _)) => "--surveyed '{list}'")
  outcome = run_audit(files, options.join(" "))
  if lists.find_where(((_, covered)) => covered.is_empty()) is some(at) {
    expect outcome.exit_code == 2 and outcome == run_on(files, "audit p l r {options[at]}")
    return
  }

  for sku in skus {
    expect outcome.stdout.contains("1 x {sku}") == lists.any(((_, covered)) => covered.has(sku))
  }
}
