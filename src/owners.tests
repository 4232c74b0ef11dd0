import random
import server/scenarios { CommandResult }
import ./audit { audit_of, causes }
import ./cells { Cells, Choices, store_from }
import ./efforts { Effort }
import ./fixtures { files_of, four_products }
import ./main { run_audit }

test "a rule that agrees with its own label isn't blamed for another" {
  sound = each(
    "X,all,10% off,,2,,member",
    "X,B;C,10% off",
    "X,A;B,10% off,,,,,2027-01-02",
    "X,A;B,10% off,1",
  )
  expect causes(["L1,A;B,10% off", sound], [sound]) == [:unmatched(0)]
  expect causes(["L1,A;B,10% off", sound], ["R1,A;B,5% off", sound])
    == [:falls_short(0, 0, :amount)]
}

test "two offers of one amount that only stack on the shelf each still have their rule" {
  labels = ["L1,A,10% off", "X,all,10% off,,2,,member"]
  expect causes(labels, ["R1,A,10% off", "X,all,10% off,,,,member"]) is [:not_combined([0, 1], _)]
}

test "offers that don't stack at the checkout are each listed with their own rule" with scenarios {
  labels = [
    "L1,OATS,$0.50 off",
    "L2,OATS,10% off,,2,,member",
    "L3,TEA,10% off",
    "L4,TEA,10% off,,2,,member",
  ]
  rules = [
    "R1,OATS,50c off",
    "R2,OATS,10% off,,2,R1,member",
    "R3,TEA,10% off",
    "R4,TEA,10% off,,,,member",
  ]
  files = files_of("sku,name,price\nOATS,Oats,4.00\nTEA,Tea,2.00\n", labels, rules)
  stdout = """
    Overcharge of $0.35: the checkout doesn't give labels L1, L2 in full when they're combined
      label     L1 (line 2) "$0.50 off"
      label     L2 (line 3) "10% off", member card, layer 2
      rule      R1 (line 2) "50c off"
      rule      R2 (line 3) "10% off", member card, layer 2, not with rule R1
      basket    1 x OATS (Oats), on 2027-01-08 with the member card
      shelf     $3.15 = $4.00 - $0.50 (L1) - $0.35 (L2)
      checkout  $3.50 = $4.00 - $0.50 (R1)

    Overcharge of $0.18: the checkout doesn't give labels L3, L4 in full when they're combined
      label     L3 (line 4) "10% off"
      label     L4 (line 5) "10% off", member card, layer 2
      rule      R3 (line 4) "10% off"
      rule      R4 (line 5) "10% off", member card
      basket    1 x TEA (Tea), on 2027-01-08 with the member card
      shelf     $1.62 = $2.00 - $0.20 (L3) - $0.18 (L4)
      checkout  $1.80 = $2.00 - $0.20 (R3)

    Found 2 overcharges and 0 undercharges on 2027-01-08.

    """
  expect run_audit(files) == CommandResult { exit_code: 1, stdout }
}

test "another label's rule doesn't pass for one that needs a card, has a limit or is missing" {
  labels = ["X,A,half price,2", "L2,A,bogo"]
  expect causes(labels, [labels[0], "R2,A,bogo,,,,member"]) == [:falls_short(1, 1, :card)]
  expect causes(labels, [labels[0]]) == [:unmatched(1)]

  sound = "X,A,10% off,,2,,member"
  expect causes(["L1,A,10% off", sound], ["R1,A,10% off,4", sound]) == [:falls_short(0, 0, :limit)]
}

test "a limited rule that saves as much doesn't pass for one that has ended" with scenarios {
  labels = ["L1,A,half price,2", "L2,A,bogo"]
  rules = ["R1,A,half price,2", "R2,A,bogo,,,,,,2026-12-31"]
  stdout = """
    Overcharge of $1.00: rule R2 doesn't run on 2027-01-08
      label     L2 (line 3) "bogo"
      rule      R2 (line 3) "bogo", through 2026-12-31
      basket    3 x A, on 2027-01-08 with no card
      shelf     $3.00 = $6.00 - $1.00 (L1) - $2.00 (L2)
      checkout  $4.00 = $6.00 - $2.00 (R1)

    Found 1 overcharge and 0 undercharges on 2027-01-08.

    """
  files = files_of(four_products, labels, rules)
  expect run_audit(files) == CommandResult { exit_code: 1, stdout }
}

test "a limited rule that saves as much doesn't pass for one that's missing" with scenarios {
  files = files_of(four_products, ["L1,A,half price,2", "L2,A,bogo"], ["R1,A,half price,2"])
  stdout = """
    Overcharge of $1.00: no rule matches label L2
      label     L2 (line 3) "bogo"
      basket    3 x A, on 2027-01-08 with no card
      shelf     $3.00 = $6.00 - $1.00 (L1) - $2.00 (L2)
      checkout  $4.00 = $6.00 - $2.00 (R1)

    Found 1 overcharge and 0 undercharges on 2027-01-08.

    """
  expect run_audit(files) == CommandResult { exit_code: 1, stdout }
}

test "of two stacked rules of one amount, the one with a limit is blamed" with scenarios {
  labels = ["L1,A,10% off", "L2,A,10% off,,2"]
  rules = ["R1,A,10% off,4", "R2,A,10% off,,2"]
  stdout = """
    Overcharge of $0.18: rule R1 reaches its limit before label L1
      label     L1 (line 2) "10% off"
      rule      R1 (line 2) "10% off", limit 4
      basket    5 x A, on 2027-01-08 with no card
      shelf     $8.10 = $10.00 - $1.00 (L1) - $0.90 (L2)
      checkout  $8.28 = $10.00 - $0.80 (R1) - $0.92 (R2)

    Found 1 overcharge and 0 undercharges on 2027-01-08.

    """
  files = files_of(four_products, labels, rules)
  expect run_audit(files) == CommandResult { exit_code: 1, stdout }
}

// Most of these offers save as much as each other, so one rule can pass for another.
const alike: Choices = Map.of_pairs([
  (:products, ["A", "A", "A;B", "all"]),
  (:offer, ["half price", "bogo", "$1 off", "2 for $2", "10% off", "10% off"]),
  (:limit, ["", "", "1", "2"]),
  (:layer, ["", "", "2", "3"]),
  (:excludes, ["", "", "", "", "X0"]),
  (:loyalty, ["", "", "", "member"]),
])

type Slip = ended | card | limit | products | amount | missing | layer

// Gives the last row the slip.
fn with_slip(edit rng: random.Rng, take rows: List<Cells>, slip: Slip) -> List<Cells> {
  edit last = rows[rows.size - 1]
  match slip {
    :ended => last[:ends] = "2026-12-31"
    :card => last[:loyalty] = "gold"
    :limit => last[:limit] = "{rng.between(1, 3)}"
    :products => last[:products] = "B"
    :amount => last[:offer] = "7% off"
    :layer => last[:layer] = "{rng.between(1, 3)}"
    :missing => _ = rows.pop()
  }

  rows
}

test "among offers of one amount, the faulty row is named, and only a layer's as combined" (
  seed: u64,
) {
  set_time_limit(120s)

  var rng = random.new(seed)
  slip = each(Slip.all)
  sound = cells.draw_rows(edit rng, alike, rng.between(2, 4))
  slipped = with_slip(edit rng, sound, slip)
  faulty = sound.size - 1
  store = if rng.chance(0.7) { store_from(sound, slipped) } else { store_from(slipped, sound) }
  for finding in audit_of(store, Effort { max_items: 4 }, last_day: 1).findings {
    expect match finding.cause {
      :unmatched(offer) => offer == faulty
      :falls_short(_, counterpart, _) => counterpart == faulty
      :not_combined(_, counterparts) => slip == :layer and counterparts.has(faulty)
      :regular_price(_, _, _) => false
    }
  }
}
