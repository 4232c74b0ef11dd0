// Chooses the baskets to price.
//
// Both sides give the cheapest mix, so a basket never costs more than its parts would. A
// disagreement over one offer therefore shows in a basket that uses it once, or once more than a
// limit allows.
import ./books { Visit }
import ./receipts { Item, ListingId, Offer, ProductId }
import ./stores { Side, Store }

// One product as each side sees it on a visit.
pub data Pair { shelf: Item, checkout: Item }

pub fn Pair.on(self, side: Side) -> edit Item {
  match side {
    :shelf => @shelf
    :checkout => @checkout
  }
}

// Some products to mix in baskets of up to `max_size` units.
pub data Trial { pairs: List<Pair>, max_size: Int }

// The trials for a visit, each with the offers that called for it.
pub type Plan = Map<Trial, List<(Side, ListingId)>>

// Products with the same prices and offers ring up alike, so the first can stand for the rest.
fn representatives(pairs: [Pair]) -> List<Pair> {
  var seen = Set<Pair>()
  pairs.filter(pair => seen.add(Pair {
    shelf: Item { ..pair.shelf, product: 0 },
    checkout: Item { ..pair.checkout, product: 0 },
  }))
}

// Past a limit, there has to be room for one more use of any offer on these products.
fn size_needed(offer: Offer, pairs: [Pair]) -> Int {
  limit = offer.limit else return offer.deal.quantity
  quantities = pairs.flat_map(
    pair => (pair.shelf.offers + pair.checkout.offers).map(other => other.deal.quantity)
  )
  limit * offer.deal.quantity + (quantities.max() else panic("the offer itself is among them"))
}

// Plans a trial of each product alone, and one of the products of each multi-buy or limited offer.
pub fn plan(store: Store, visit: Visit) -> Plan {
  pairs = List.filled_by(store.catalog.products.size, product => Pair {
    shelf: store.shelf.item(product, visit),
    checkout: store.checkout.item(product, visit),
  })

  var covered = Map<(Side, Offer), List<Pair>>()
  for pair in representatives(pairs) {
    for side in Side.all {
      for offer in pair.on(side).offers {
        if offer.links_units() { covered.get_or_insert((side, offer), []).push(pair) }
      }
    }
  }

  var trials: Plan = Map()
  for pair in take pairs { trials[Trial { pairs: [pair], max_size: 1 }] = [] }
  for (side, offer), mixed in covered {
    trials.get_or_insert(Trial { pairs: mixed, max_size: size_needed(offer, mixed) }, [])
      .push((side, offer.id))
  }

  trials
}

// How far to search in one trial.
pub data Effort { max_items: Int = 24, max_baskets: Int = 1000 }

// Each product by itself, and with one unit of the next, which shows whether they mix and match.
fn each_sample<E>(kinds: Size, size: Size, visit: fn([Size]) fails E) {
  for kind in 0..kinds { visit(List.filled(size, kind)) }
  if size == 1 { return }
  for kind in 1..kinds { visit(List.filled(size - 1, kind - 1) + [kind]) }
}

// Visits baskets from small to large, as positions in `pairs`. It visits all of each size until
// that would pass `max_baskets`, and samples of the rest. Returns whether it visited them all.
pub fn Trial.each_basket<E>(self, effort: Effort, visit: fn([Size]) fails E) -> Bool {
  kinds = @pairs.size
  largest = min(@max_size, effort.max_items)
  var baskets: List<List<Size>> = [[]], budget = effort.max_baskets
  for size in 1..=largest {
    budget -= baskets.sum(basket => kinds - (basket.last() else 0))
    if budget < 0 and size > 1 {
      for sampled_size in size..=largest { each_sample(kinds, sampled_size, visit) }
      return false
    }

    var grown = List<List<Size>>()
    for basket in baskets {
      for kind in (basket.last() else 0)..kinds { grown.push(basket + [kind]) }
    }

    for basket in grown { visit(basket) }
    baskets = grown
  }

  largest == @max_size
}
