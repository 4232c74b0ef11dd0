import random

// `worths` has a row for each place.
fn total_of(worths: [List<Size?>]) -> Int {
  best_total(worths.size, worths[0].size, (place, unit) => worths[place][unit])
}

test "a unit gives up its best place if nothing else can fill another" {
  expect total_of([[9, 2], [5, none]]) == 7
}

test "one unit can't fill two places" {
  expect total_of([[9, none, none], [9, none, none], [9, 9, 9]]) < 0
}

// Tries every way to fill the places that come after those which have the `taken` units.
fn slow_total(worths: [List<Size?>], taken: [Size] = []) -> Int? {
  row = worths.get(taken.size) else return 0
  var totals = List<Int>()
  for unit, worth in row {
    if taken.has(unit) { continue }
    amount = worth else continue
    if slow_total(worths, taken + [unit]) is some(rest) { totals.push(amount + rest) }
  }

  totals.max()
}

test "the total is the one that trying everything finds" (seed: u64) {
  var rng = random.new(seed)
  for _ in 0..20 {
    places = rng.between(1, 5)
    units = rng.between(places, 6)
    spread = if rng.chance(0.5) { 2 } else { 1000 }
    worths = List.filled_by(
      places,
      _ => List.filled_by(
        units,
        _ => Size.of(if rng.chance(0.5) { rng.below(spread) } else { -1 }),
      ),
    )
    expect Size.of(total_of(worths)) == slow_total(worths).map(total => Size(total))
  }
}
