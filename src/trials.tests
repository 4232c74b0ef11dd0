import ./fixtures { january, store_of }

pub fn plan_of(store: Store) -> Plan {
  plan(store, Pairing(store), store.catalog.ids(), Visit { date: january(1) })
}

// Returns the products and size of each trial, after the four of single products.
fn mixed_trials(labels: [Str], rules: [Str]) -> Text {
  trials = plan_of(store_of(labels, rules)).keys()
  trials[4..]
    .map(trial => "{trial.pairs.map(pair => pair.shelf.product)} x {trial.max_size}")
    .join("; ")
}

test "offers on the same products share a trial, with one product of each kind" {
  expect mixed_trials(["L1,all,3 for $5"], ["R1,all,3 for 2"]) == "[0, 3] x 3"
}

test "a product that one side leaves out is a kind of its own" {
  expect mixed_trials(["L1,A;B;C,3 for $5"], ["R1,A;B,3 for $5"]) == "[0, 2] x 3; [0] x 3"
}

test "a trial goes one use past a limit" {
  expect mixed_trials(["L1,A,3 for $3"], ["R1,A,now $1,4"]) == "[0] x 3; [0] x 7"
}

test "multi-buys that stack are also tried together" {
  expect mixed_trials(["L1,A;B,bogo", "L2,B;D,3 for $5,,2"], [])
    == "[0, 1] x 2; [0, 1, 3] x 5; [1, 3] x 3"
}

test "limits on the same product add up" {
  expect mixed_trials([], ["R1,A,now $1,2", "R2,A,$1 off,2"]) == "[0] x 3; [0] x 5"
}
