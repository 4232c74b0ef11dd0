// Chooses the baskets to price.
//
// Both sides give the cheapest mix, so a basket never costs more than its parts would, until a
// limit is reached. A disagreement over one offer therefore shows in a basket that uses it once, or
// once more than a limit allows. Offers that stack or have limits can also disagree only in
// combination, so they get a wider trial too.
import ./books { Visit }
import ./deals { Price }
import ./pairing { Pairing }
import ./pairs { Pair, Part, offers_on, parts_of, positions_by_offer }
import ./pricing
import ./receipts { Item, Offer, ProductId }
import ./stores { RowId, Side, Store }

// Some products to mix in baskets of up to `max_size` units. It's narrowed if it had no room for
// others that could matter.
pub data Trial { pairs: List<Pair>, max_size: Int, is_narrowed: Bool = false }

// The trials for a visit, each with the offers that called for it.
pub type Plan = Map<Trial, List<RowId>>

// Products of one kind ring up alike, and any difference has the same cause for all of them.
type Kind {
  terms: Pair,               // with no product
  hidden_price: ProductId?,  // each wrong price is a cause of its own
  idle_twins: List<RowId>,   // of its offers, which cover it but aren't in force
}

// Whether the regular prices differ, and a trial of the product alone wouldn't say so.
fn hides_wrong_price(pair: Pair) -> Bool {
  if pair.shelf.regular == pair.checkout.regular { return false }
  lower: Side = if pair.shelf.regular < pair.checkout.regular { :shelf } else { :checkout }
  cheap = pair.on(lower)
  dear = pair.on(lower.other())
  leveled = Item { ..dear, regular: cheap.regular }
  pricing.alone(dear).price <= max(pricing.alone(cheap).price, pricing.alone(leveled).price)
}

fn kind_of(pair: Pair, store: Store, pairing: Pairing, visit: Visit) -> Kind {
  product = pair.shelf.product
  var idle_twins = List<RowId>()
  for side in Side.all {
    book = store.book(side)
    for id in book.covering(product) {
      if book.listings[id].is_in_force(visit) { continue }
      if pair.on(side.other()).offers.any(offer => pairing.has(side, id, offer.id)) {
        idle_twins.push(RowId { side, id })
      }
    }
  }

  Kind {
    terms: Pair {
      shelf: Item { ..pair.shelf, product: 0 },
      checkout: Item { ..pair.checkout, product: 0 },
    },
    hidden_price: if hides_wrong_price(pair) { product } else { none },
    idle_twins,
  }
}

// For each multi-buy or limited offer, a product of each kind that it covers.
type Coverage = Map<(Side, Offer), List<Pair>>

// How many of an overlapping offer's other products join a wider trial. It may cover the whole
// store.
const max_borrowed = 3

// Makes room for either side to use each of the offers, up to its limit if it has one. Past a
// limit, there has to be room for one more use of any offer on these products.
fn trial_of(offers: [(Side, Offer)], take pairs: List<Pair>) -> Trial {
  var units = [0, 0]
  for (side, offer) in offers {
    units[Int(side)] += (offer.limit else 1) * offer.deal.quantity
  }

  var max_size = max(units[0], units[1])
  if offers.any(((_, offer)) => offer.limit is not none) {
    quantities = offers_on(pairs).map(((_, offer)) => offer.deal.quantity)
    max_size += quantities.max() else panic("the limited offer is among them")
  }

  Trial { pairs, max_size }
}

// Returns a trial of an offer together with the overlapping ones that can affect its other units.
fn wider_trial(side: Side, offer: Offer, coverage: Coverage) -> Trial {
  own = coverage[(side, offer)]
  involved = offers_on(own).filter(((other_side, other)) => {
    interacts = other.layer != offer.layer or other.limit is not none or offer.limit is not none
    (other_side == side and other == offer) or (other.links_units() and interacts)
  })

  if involved.size == 1 { return trial_of(involved, own) }

  var pairs = Set.of(own)
  for other in involved {
    room = pairs.size + max_borrowed
    for pair in coverage[other] {
      if pairs.size == room { break }
      pairs.add(pair)
    }
  }

  is_narrowed = involved.any(other => coverage[other].any(pair => not pairs.has(pair)))
  Trial { ..trial_of(involved, pairs.keys().sorted_by(pair => pair.shelf.product)), is_narrowed }
}

// Returns the other side's deals with parts that have no products but this deal's. Its trial is
// where they're compared with it, even if their own trials are mirrored.
fn deals_within(side: Side, offer: Offer, coverage: Coverage) -> List<(Side, Offer)> {
  offers_on(coverage[(side, offer)]).filter(((other_side, other)) => {
    other_side != side
      and other.has_parts()
      and coverage[(other_side, other)].all(pair => pair.on(side).offers.has(offer))
  })
}

// Plans a trial of each product alone, and then those of each multi-buy or limited offer. The
// products are in catalog order, and no such offer covers both one of them and any other.
pub fn plan(store: Store, pairing: Pairing, products: [ProductId], visit: Visit) -> Plan {
  pairs = products.map(product => Pair(store, product, visit))

  // The first product of each kind stands for the rest.
  var coverage: Coverage = Map(), seen = Set<Kind>()
  for pair in pairs {
    if not Side.all.any(side => pair.on(side).offers.any(offer => offer.links_units())) { continue }
    if not seen.add(kind_of(pair, store, pairing, visit)) { continue }
    for (side, offer) in offers_on([pair]) {
      if offer.links_units() { coverage.get_or_insert((side, offer), []).push(pair) }
    }
  }

  var trials: Plan = Map()
  for pair in take pairs { trials[Trial { pairs: [pair], max_size: 1 }] = [] }
  for (side, offer), own in coverage {
    for trial in take [trial_of([(side, offer)], own), wider_trial(side, offer, coverage)] {
      trials.get_or_insert(trial, []).push_unique(RowId { side, id: offer.id })
    }

    if not offer.has_parts() { continue }
    edit named = trials[trial_of([(side, offer)], own)]
    for (other_side, other) in deals_within(side, offer, coverage) {
      named.push_unique(RowId { side: other_side, id: other.id })
    }
  }

  trials
}

const default_max_items = 24
const max_bulk_items = 100
pub const default_max_baskets = 1000

// A trial prices up to a thousand baskets, so each gets a hundredth of the work that `price`
// allows.
pub const default_max_work = 200_000

// How far to search in one trial. `max_work` limits the pricing of each basket.
pub data Effort {
  max_items: Int? = none,  // caps every basket, if it's given
  max_baskets: Int = default_max_baskets,
  max_work: Int = default_max_work,
}

// Whether the offer's one use, or its first use past its limit, is too large for a mixed basket but
// still worth trying.
fn is_bulk(offer: Offer) -> Bool {
  [1, (offer.limit else 0) + 1].any(
    uses => default_max_items < uses * offer.deal.quantity <= max_bulk_items
  )
}

fn Effort.max_mixed_items(self) -> Int { @max_items else default_max_items }

// Returns an effort that tries the same baskets of up to this size, and if it can, no larger ones.
pub fn Effort.up_to(self, size: Int) -> Effort {
  Effort { ..self, max_items: if size <= @max_mixed_items() { size } else { @max_items } }
}

// Returns the size that the product's own offers call for, as far as the effort allows.
fn Effort.largest_sample(self, pair: Pair) -> Int {
  offers = offers_on([pair]).filter(((_, offer)) => offer.links_units())
  has_bulk_offer = offers.any(((_, offer)) => is_bulk(offer))
  allowed = @max_items else if has_bulk_offer { max_bulk_items } else { default_max_items }
  min(trial_of(offers, [pair]).max_size, allowed)
}

// Returns a full set for each product of each part, with the dearest products in its other places.
fn sets_of(parts: [Part], price_of: fn(Size) -> Price) -> List<List<Size>> {
  var dearest = List<Size>()
  for (count, products) in parts {
    dearest.grow_by(count, products.max_by(at => price_of(at)) else return [])
  }

  var sets = List<List<Size>>(), place = 0
  for (count, products) in parts {
    for product in products {
      var set = copy dearest
      set[place] = product
      sets.push(set.sorted())
    }

    place += count
  }

  sets
}

// Returns such sets for each deal with parts that takes at most `max_size` units. A sale may leave
// the dearest product too cheap for the deal to save anything, so the dearest after sales is tried
// as well.
fn Trial.sample_sets(self, max_size: Int) -> List<List<Size>> {
  var sets = Set<List<Size>>()
  for side in Side.all {
    if @pairs.all(pair => pair.on(side).memberships.is_empty()) { continue }
    on_sale = @pairs.map(pair => pricing.alone(pair.on(side)).price)
    for offer, positions in positions_by_offer(@pairs, side) {
      if not offer.has_parts() or offer.deal.quantity > max_size { continue }
      parts = parts_of(@pairs, side, offer, positions)
      sets.extend(sets_of(parts, at => @pairs[at].on(side).regular))
      sets.extend(sets_of(parts, at => on_sale[at]))
    }
  }

  sets.keys()
}

// Returns how many times to repeat the set: once, and to one use past each limit on its products.
fn Trial.repeats_of(self, set: [Size]) -> List<Int> {
  units = set.map(at => @pairs[at])
  var repeats: List<Int> = [1]
  for (side, offer) in offers_on(units) {
    limit = offer.limit else continue
    covered = units.count(pair => pair.on(side).offers.has(offer))
    repeats.push_unique(((limit + 1) * offer.deal.quantity).ceil_div(covered))
  }

  repeats
}

fn repeated(set: [Size], times: Int) -> List<Size> { set.flat_map(at => List.filled(times, at)) }

// Returns the samples that are made of full sets, by their size.
fn Trial.set_samples(self, effort: Effort) -> Map<Int, List<List<Size>>> {
  largest = min(@max_size, effort.max_items else max_bulk_items)
  var samples = List<List<Size>>()
  for set in @sample_sets(largest) {
    for times in @repeats_of(set) {
      if times <= largest / set.size { samples.push(repeated(set, times)) }
    }
  }

  samples.group_by(basket => Int(basket.size))
}

// Visits each product by itself, with one unit of the next, which shows whether they mix and match,
// and in the full sets of deals with parts. A product's baskets stop at its largest sample, or at
// the first that can't be priced. Returns whether each product by itself got to the trial's full
// size.
fn Trial.each_sample(self, smallest: Size, effort: Effort, try_basket: fn([Size]) -> Bool) -> Bool {
  var alone = @pairs.map(pair => min(effort.largest_sample(pair), @max_size))
  sets = @set_samples(effort)
  largest = (alone + sets.keys()).max() else panic("a trial has a product")
  var with_next = copy alone
  for size in smallest..=largest {
    for kind in 0..@pairs.size {
      if size <= alone[kind] and not try_basket(List.filled(size, kind)) { alone[kind] = 0 }
    }

    for kind in 0..@pairs.size - 1 {
      if size <= with_next[kind] and not try_basket(List.filled(size - 1, kind) + [kind + 1]) {
        with_next[kind] = 0
      }
    }

    for basket in sets.get(size) else continue { _ = try_basket(basket) }
  }

  alone.all(size => size == @max_size)
}

// Visits baskets from small to large, as positions in `pairs`. `try_basket` says whether it could
// price one. This visits all of each size until they're too large to mix, or that would pass
// `max_baskets`, or one can't be priced, and samples of the rest. Returns whether all were priced.
pub fn Trial.each_basket(self, effort: Effort, try_basket: fn([Size]) -> Bool) -> Bool {
  kinds = @pairs.size
  largest = min(@max_size, effort.max_mixed_items())
  var baskets: List<List<Size>> = [[]], budget = effort.max_baskets
  for size in 1..=largest {
    budget -= baskets.sum(basket => kinds - (basket.last() else 0))
    if budget < 0 and size > 1 {
      _ = @each_sample(size, effort, try_basket)
      return false
    }

    var grown = List<List<Size>>()
    for basket in baskets {
      for kind in (basket.last() else 0)..kinds { grown.push(basket + [kind]) }
    }

    for basket in grown {
      if not try_basket(basket) {
        _ = @each_sample(size, effort, try_basket)
        return false
      }
    }

    baskets = grown
  }

  // Only a bulk offer's samples go further, and they're all the baskets that one product has.
  largest == @max_size or (@each_sample(largest + 1, effort, try_basket) and kinds == 1)
}

pub fn Trial.has_limit(self) -> Bool {
  offers_on(@pairs).any(((_, offer)) => offer.limit is not none)
}

// Visits the baskets of a single product, or of one repeated set, that are larger than the trial's
// own, up to the first that can't be priced. Returns whether all were.
pub fn Trial.each_larger_basket(self, effort: Effort, try_basket: fn([Size]) -> Bool) -> Bool {
  sets = List.filled_by(@pairs.size, kind => List.filled(1, Size(kind)))
    + @sample_sets(effort.max_mixed_items())
  var stopped = Set<Size>()
  for size in @max_size + 1..=effort.max_mixed_items() {
    for at, set in sets {
      if stopped.has(at) or size % set.size != 0 { continue }
      if not try_basket(repeated(set, size / set.size)) { stopped.add(at) }
    }
  }

  stopped.is_empty()
}
