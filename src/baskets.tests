import ./fixtures { store_of }
import ./trials { plan_of }

fn baskets_of(effort: Effort, too_hard: [Str] = []) -> (Text, Bool) {
  store = store_of(["L1,all,3 for $5"], ["R1,A,$1 off"])
  trial = plan_of(store).keys()[4]
  var baskets = List<Text>()
  is_complete = each_basket(trial, effort, basket => {
    name = basket.map(at => "{at}").join("")
    baskets.push(name)
    not too_hard.has(name)
  })

  (baskets.join(" "), is_complete)
}

test "every basket is tried, smallest first" {
  expect baskets_of(Effort { max_baskets: 19 })
    == ("0 1 2 00 01 02 11 12 22 000 001 002 011 012 022 111 112 122 222", true)
}

test "a trial that's cut down says so" {
  expect baskets_of(Effort { max_baskets: 18 })
    == ("0 1 2 00 01 02 11 12 22 000 111 222 001 112", false)
  expect baskets_of(Effort { max_items: 2 }) == ("0 1 2 00 01 02 11 12 22", false)
}

test "after a basket that can't be priced, samples go on until each meets another" {
  expect baskets_of(Effort {}, ["02"])
    == ("0 1 2 00 01 02 00 11 22 01 12 000 111 222 001 112", false)
  expect baskets_of(Effort {}, ["00", "12"]) == ("0 1 2 00 00 11 22 01 12 111 222 001", false)
}

test "past 24 units, only the products of a bulk offer are sampled" {
  store = store_of(["L1,A,26 for $40", "L2,A;B,bogo,,2"], [])
  [trial] = plan_of(store).keys().filter(trial => trial.max_size == 28) else panic("expected one")
  var large = List<(Size, Int)>()
  is_complete = each_basket(trial, Effort {}, basket => {
    if basket.size > 24 { large.push((basket.size, basket.count(at => at == 1))) }
    true
  })

  expect not is_complete
  expect large == [(25, 0), (25, 1), (26, 0), (26, 1), (27, 0), (27, 1), (28, 0), (28, 1)]
}

// Returns the samples of L1's trial that are made of sets, as SKUs. A sale on C and a tag on
// B make each product a kind of its own.
fn set_samples_of(label: Str, effort: Effort = Effort {}) -> Text {
  trial = plan_of(store_of([label, "T,B,$2.50", "S,C,$0.10 off"], [])).keys()[4]
  set_samples(trial, effort)
    .values()
    .flat_map(baskets => baskets.map(basket => basket.map(at => "ABCD"[at..at + 1]).join("")))
    .join(" ")
}

test "each product of each part is sampled with the dearest in the other places" {
  expect set_samples_of("L1,A;B + 2 x C;D,meal deal $5") == "ADD BDD BCD"
}

test "a sampled set is repeated to one use past a limit, as far as the effort allows" {
  label = "L1,A;B + C;D,meal deal $3,2"
  expect set_samples_of(label) == "AD BD BC AAADDD BBBDDD BBBCCC"
  expect set_samples_of(label, Effort { max_items: 5 }) == "AD BD BC"
  expect set_samples_of(label, Effort { max_items: 1 }) == ""
}
