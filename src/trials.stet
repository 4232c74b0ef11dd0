// Plans the trials, which say what products to mix and in how large a basket.
//
// Both sides give the cheapest mix, so a basket never costs more than its parts would, until a
// limit is reached. A disagreement over one offer therefore shows in a basket that uses it once, or
// once more than a limit allows. Offers that stack or have limits can also disagree only in
// combination, so they get a wider trial too.
import ./books { Visit }
import ./pairing { Pairing }
import ./pairs { Pair, offers_on }
import ./pricing
import ./receipts { Item, Offer, ProductId }
import ./stores { RowId, Side, Store }

// Some products to mix in baskets of up to `max_size` units. It's narrowed if it had no room for
// others that could matter.
pub data Trial { pairs: List<Pair>, max_size: Int, is_narrowed: Bool = false }

pub fn Trial.has_limit(self) -> Bool {
  offers_on(@pairs).any(((_, offer)) => offer.limit is not none)
}

// The trials for a visit, each with the offers that are only partly tried if it's cut short. Those
// are the ones that it was planned for, and the other side's `deals_within` them. A product's trial
// alone has none.
pub type Plan = Map<Trial, List<RowId>>

// Products of one kind ring up alike, and any difference has the same cause for all of them.
type Kind {
  terms: Pair,               // with no product
  hidden_price: ProductId?,  // each wrong price is a cause of its own
  idle_twins: List<RowId>,   // of its offers, which cover it but aren't in force
}

// Whether the regular prices differ, and a trial of the product alone wouldn't say so.
fn hides_wrong_price(pair: Pair) -> Bool {
  if pair.shelf.regular == pair.checkout.regular { return false }
  lower: Side = if pair.shelf.regular < pair.checkout.regular { :shelf } else { :checkout }
  cheap = pair.on(lower)
  dear = pair.on(lower.other())
  leveled = Item { ..dear, regular: cheap.regular }
  pricing.alone(dear).price <= max(pricing.alone(cheap).price, pricing.alone(leveled).price)
}

fn kind_of(pair: Pair, store: Store, pairing: Pairing, visit: Visit) -> Kind {
  product = pair.shelf.product
  var idle_twins = List<RowId>()
  for side in Side.all {
    book = store.book(side)
    for id in book.covering(product) {
      if book.listings[id].is_in_force(visit) { continue }
      if pair.on(side.other()).offers.any(offer => pairing.has(side, id, offer.id)) {
        idle_twins.push(RowId { side, id })
      }
    }
  }

  Kind {
    terms: Pair {
      shelf: Item { ..pair.shelf, product: 0 },
      checkout: Item { ..pair.checkout, product: 0 },
    },
    hidden_price: if hides_wrong_price(pair) { product } else { none },
    idle_twins,
  }
}

// For each multi-buy or limited offer, a product of each kind that it covers.
type Coverage = Map<(Side, Offer), List<Pair>>

// How many of an overlapping offer's other products join a wider trial. It may cover the whole
// store.
const max_borrowed = 3

// Returns the units that either side needs to use each of the offers, up to its limit if it has
// one. Past a limit, there has to be room for one more use of any offer on these products.
pub fn size_for(offers: [(Side, Offer)], pairs: [Pair]) -> Int {
  var units = [0, 0]
  for (side, offer) in offers {
    units[Int(side)] += (offer.limit else 1) * offer.deal.quantity
  }

  var max_size = max(units[0], units[1])
  if offers.any(((_, offer)) => offer.limit is not none) {
    quantities = offers_on(pairs).map(((_, offer)) => offer.deal.quantity)
    max_size += quantities.max() else panic("the limited offer is among them")
  }

  max_size
}

fn trial_of(offers: [(Side, Offer)], take pairs: List<Pair>) -> Trial {
  Trial { max_size: size_for(offers, pairs), pairs }
}

// Returns a trial of an offer together with the overlapping ones that can affect its other units.
fn wider_trial(side: Side, offer: Offer, coverage: Coverage) -> Trial {
  own = coverage[(side, offer)]
  involved = offers_on(own).filter(((other_side, other)) => {
    interacts = other.layer != offer.layer or other.limit is not none or offer.limit is not none
    (other_side == side and other == offer) or (other.links_units() and interacts)
  })

  if involved.size == 1 { return trial_of(involved, own) }

  var pairs = Set.of(own)
  for other in involved {
    room = pairs.size + max_borrowed
    for pair in coverage[other] {
      if pairs.size == room { break }
      pairs.add(pair)
    }
  }

  is_narrowed = involved.any(other => coverage[other].any(pair => not pairs.has(pair)))
  Trial { ..trial_of(involved, pairs.keys().sorted_by(pair => pair.shelf.product)), is_narrowed }
}

// Returns the other side's deals with parts that have no products but this deal's. Its trial is
// where they're compared with it, even if their own trials are mirrored.
fn deals_within(side: Side, offer: Offer, coverage: Coverage) -> List<(Side, Offer)> {
  offers_on(coverage[(side, offer)]).filter(((other_side, other)) => {
    other_side != side
      and other.has_parts()
      and coverage[(other_side, other)].all(pair => pair.on(side).offers.has(offer))
  })
}

// Plans a trial of each product alone, and then those of each multi-buy or limited offer. The
// products are in catalog order, and no such offer covers both one of them and any other.
pub fn plan(store: Store, pairing: Pairing, products: [ProductId], visit: Visit) -> Plan {
  pairs = products.map(product => Pair(store, product, visit))

  // The first product of each kind stands for the rest.
  var coverage: Coverage = Map(), seen = Set<Kind>()
  for pair in pairs {
    if not Side.all.any(side => pair.on(side).offers.any(offer => offer.links_units())) { continue }
    if not seen.add(kind_of(pair, store, pairing, visit)) { continue }
    for (side, offer) in offers_on([pair]) {
      if offer.links_units() { coverage.get_or_insert((side, offer), []).push(pair) }
    }
  }

  var trials: Plan = Map()
  for pair in take pairs { trials[Trial { pairs: [pair], max_size: 1 }] = [] }
  for (side, offer), own in coverage {
    for trial in take [trial_of([(side, offer)], own), wider_trial(side, offer, coverage)] {
      trials.get_or_insert(trial, []).push_unique(RowId { side, id: offer.id })
    }

    if not offer.has_parts() { continue }
    edit named = trials[trial_of([(side, offer)], own)]
    for (other_side, other) in deals_within(side, offer, coverage) {
      named.push_unique(RowId { side: other_side, id: other.id })
    }
  }

  trials
}
