import ./fixtures { store_of }
import ./trials

// Whether each trial that's planned for the store is mirrored.
fn mirrors(labels: [Str], rules: [Str]) -> Bool {
  trials.plan_of(store_of(labels, rules)).all((trial, _) => are_mirrored(trial.pairs))
}

test "sides mirror each other only if all their terms are the same" {
  labels = ["L1,A;B,bogo", "L2,A,10% off,,2"]
  expect mirrors(labels, ["R1,A,save 10%,,2", "R2,B;A,2 for 1"])
  extra = each("R3,B,$2.01", "R3,B,5% off")
  expect not mirrors(labels, ["R1,A,save 10%,,2", "R2,B;A,2 for 1", extra])
  changed = each(
    "R1,A,11% off,,2",
    "R1,B,10% off,,2",
    "R1,A,10% off,9,2",
    "R1,A,10% off",
    "R1,A,10% off,,2,R2",
  )
  expect not mirrors(labels, [changed, "R2,B;A,2 for 1"])
}

test "parts mirror each other in any order, unless the last one is reduced" {
  (label, rule, is_same) = each(
    ("A;B + 2 x D,meal deal $5", "2 x D + B;A,3 for $5", true),
    ("A + B + D,buy 2 get 1 free", "B + A + D,buy 2 get 1 free", true),
    ("A + D,bogo", "D + A,bogo", false),
    ("A + D,bogo", "A + D,2 for 1", false),
    ("A + 2 x D,meal deal $5", "2 x A + D,meal deal $5", false),
    ("A + B;D,meal deal $3", "A;B + D,meal deal $3", false),
    ("A + D,meal deal $3", "A;D,2 for $3", false),
  )
  expect mirrors(["L1,{label}"], ["R1,{rule}"]) == is_same
}
