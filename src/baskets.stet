// Walks through a trial's baskets from small to large, and samples them once there are too many.
import ./deals { Price }
import ./efforts { Effort }
import ./pairs { Pair, Part, offers_on, parts_of, positions_by_offer }
import ./pricing
import ./stores { Side }
import ./trials { Trial }

// Returns the size that the product's own offers call for, as far as the effort allows.
fn largest_sample(pair: Pair, effort: Effort) -> Int {
  offers = offers_on([pair]).filter(((_, offer)) => offer.links_units())
  min(trials.size_for(offers, [pair]), effort.max_sampled_items(offers.map(((_, offer)) => offer)))
}

// Returns a full set for each product of each part, with the dearest products in its other places.
fn sets_of(parts: [Part], price_of: fn(Size) -> Price) -> List<List<Size>> {
  var dearest = List<Size>()
  for (count, products) in parts {
    dearest.grow_by(count, products.max_by(at => price_of(at)) else return [])
  }

  var sets = List<List<Size>>(), place = 0
  for (count, products) in parts {
    for product in products {
      var set = copy dearest
      set[place] = product
      sets.push(set.sorted())
    }

    place += count
  }

  sets
}

// Returns such sets for each deal with parts that takes at most `max_size` units. A sale may leave
// the dearest product too cheap for the deal to save anything, so the dearest after sales is tried
// as well.
fn sample_sets(trial: Trial, max_size: Int) -> List<List<Size>> {
  var sets = Set<List<Size>>()
  for side in Side.all {
    if trial.pairs.all(pair => pair.on(side).memberships.is_empty()) { continue }
    on_sale = trial.pairs.map(pair => pricing.alone(pair.on(side)).price)
    for offer, positions in positions_by_offer(trial.pairs, side) {
      if not offer.has_parts() or offer.deal.quantity > max_size { continue }
      parts = parts_of(trial.pairs, side, offer, positions)
      sets.extend(sets_of(parts, at => trial.pairs[at].on(side).regular))
      sets.extend(sets_of(parts, at => on_sale[at]))
    }
  }

  sets.keys()
}

// Returns how many times to repeat the set: once, and to one use past each limit on its products.
fn repeats_of(trial: Trial, set: [Size]) -> List<Int> {
  units = set.map(at => trial.pairs[at])
  var repeats: List<Int> = [1]
  for (side, offer) in offers_on(units) {
    limit = offer.limit else continue
    covered = units.count(pair => pair.on(side).offers.has(offer))
    repeats.push_unique(((limit + 1) * offer.deal.quantity).ceil_div(covered))
  }

  repeats
}

fn repeated(set: [Size], times: Int) -> List<Size> { set.flat_map(at => List.filled(times, at)) }

// Returns the samples that are made of full sets, by their size.
fn set_samples(trial: Trial, effort: Effort) -> Map<Int, List<List<Size>>> {
  largest = min(trial.max_size, effort.max_set_items())
  var samples = List<List<Size>>()
  for set in sample_sets(trial, largest) {
    for times in repeats_of(trial, set) {
      if times <= largest / set.size { samples.push(repeated(set, times)) }
    }
  }

  samples.group_by(basket => Int(basket.size))
}

// Visits each product by itself, with one unit of the next, which shows whether they mix and match,
// and in the full sets of deals with parts. A product's baskets stop at its largest sample, or at
// the first that can't be priced. Returns whether each product by itself got to the trial's full
// size.
fn each_sample(
  trial: Trial,
  smallest: Size,
  effort: Effort,
  try_basket: fn([Size]) -> Bool,
) -> Bool {
  var alone = trial.pairs.map(pair => min(largest_sample(pair, effort), trial.max_size))
  sets = set_samples(trial, effort)
  largest = (alone + sets.keys()).max() else panic("a trial has a product")
  var with_next = copy alone
  for size in smallest..=largest {
    for kind in 0..trial.pairs.size {
      if size <= alone[kind] and not try_basket(List.filled(size, kind)) { alone[kind] = 0 }
    }

    for kind in 0..trial.pairs.size - 1 {
      if size <= with_next[kind] and not try_basket(List.filled(size - 1, kind) + [kind + 1]) {
        with_next[kind] = 0
      }
    }

    for basket in sets.get(size) else continue { _ = try_basket(basket) }
  }

  alone.all(size => size == trial.max_size)
}

// Visits baskets from small to large, as positions in the trial. `try_basket` says whether it could
// price one. This visits all of each size until they're too large to mix, or that would pass
// `max_baskets`, or one can't be priced, and samples of the rest. Returns whether all were priced.
pub fn each_basket(trial: Trial, effort: Effort, try_basket: fn([Size]) -> Bool) -> Bool {
  kinds = trial.pairs.size
  largest = min(trial.max_size, effort.max_mixed_items())
  var baskets: List<List<Size>> = [[]], budget = effort.max_baskets
  for size in 1..=largest {
    budget -= baskets.sum(basket => kinds - (basket.last() else 0))
    if budget < 0 and size > 1 {
      _ = each_sample(trial, size, effort, try_basket)
      return false
    }

    var grown = List<List<Size>>()
    for basket in baskets {
      for kind in (basket.last() else 0)..kinds { grown.push(basket + [kind]) }
    }

    for basket in grown {
      if not try_basket(basket) {
        _ = each_sample(trial, size, effort, try_basket)
        return false
      }
    }

    baskets = grown
  }

  // Only a bulk offer's samples go further, and they're all the baskets that one product has.
  largest == trial.max_size or (each_sample(trial, largest + 1, effort, try_basket) and kinds == 1)
}

// Visits the baskets of a single product, or of one repeated set, that are larger than the trial's
// own, up to the first that can't be priced. Returns whether all were.
pub fn each_larger_basket(trial: Trial, effort: Effort, try_basket: fn([Size]) -> Bool) -> Bool {
  sets = List.filled_by(trial.pairs.size, kind => List.filled(1, Size(kind)))
    + sample_sets(trial, effort.max_mixed_items())
  var stopped = Set<Size>()
  for size in trial.max_size + 1..=effort.max_mixed_items() {
    for at, set in sets {
      if stopped.has(at) or size % set.size != 0 { continue }
      if not try_basket(repeated(set, size / set.size)) { stopped.add(at) }
    }
  }

  stopped.is_empty()
}
