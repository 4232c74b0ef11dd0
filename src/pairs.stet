// Sets a product's price and offers on the shelf beside those at the checkout, and tells whether
// they're the same.
import ./books { Visit }
import ./deals { Quantity }
import ./receipts { Item, Offer, ProductId }
import ./stores { Side, Store }

// One product as each side sees it on a visit.
pub data Pair { shelf: Item, checkout: Item }

pub fn Pair.new(store: Store, product: ProductId, visit: Visit) -> Pair {
  Pair { shelf: store.shelf.item(product, visit), checkout: store.checkout.item(product, visit) }
}

pub fn Pair.on(self, side: Side) -> edit Item {
  match side {
    :shelf => @shelf
    :checkout => @checkout
  }
}

pub fn offers_on(pairs: [Pair]) -> List<(Side, Offer)> {
  var offers = List<(Side, Offer)>()
  for pair in pairs {
    for side in Side.all {
      for offer in pair.on(side).offers { offers.push((side, offer)) }
    }
  }

  if pairs.size == 1 { offers } else { Set.of(offers).keys() }
}

// One of an offer's parts, with the positions of its products in a list of pairs.
pub type Part = (Quantity, List<Size>)

// Returns the offer's parts among the products at these positions.
pub fn parts_of(pairs: [Pair], side: Side, offer: Offer, positions: [Size]) -> List<Part> {
  List.filled_by(offer.part_sizes.size, part => {
    (
      offer.part_sizes[part],
      positions.filter(at => pairs[at].on(side).memberships.has((offer.id, part))),
    )
  })
}

// Returns the positions of the products that each of a side's offers covers.
pub fn positions_by_offer(pairs: [Pair], side: Side) -> Map<Offer, List<Size>> {
  var positions = Map<Offer, List<Size>>()
  for at, pair in pairs {
    for offer in pair.on(side).offers { positions.get_or_insert(offer, []).push(at) }
  }

  positions
}

// Groups a side's offers by their terms, the positions of their products, and their parts.
fn offers_by_terms(pairs: [Pair], side: Side) -> Map<(Offer, List<Size>, List<Part>), List<Offer>> {
  var groups = Map<(Offer, List<Size>, List<Part>), List<Offer>>()
  for offer, positions in positions_by_offer(pairs, side) {
    parts = offer.deal.in_standard_order(parts_of(pairs, side, offer, positions))
    terms = (Offer { ..offer, id: 0, excluded: [], part_sizes: [] }, copy positions, parts)
    groups.get_or_insert(terms, []).push(offer)
  }

  groups
}

// Whether the sides have the very same prices and offers, so that there's no basket worth trying.
pub fn are_mirrored(pairs: [Pair]) -> Bool {
  if pairs.any(pair => pair.shelf.regular != pair.checkout.regular) { return false }
  labels = offers_by_terms(pairs, :shelf)
  rules = offers_by_terms(pairs, :checkout)
  if labels.size != rules.size { return false }

  var matches = List<(Offer, Offer)>()
  for terms, alike in labels {
    [label] = alike else return false
    some([rule]) = rules.get(terms) else return false
    matches.push((label, rule))
  }

  matches.all(a => matches.all(b => a.0.excludes(b.0) == a.1.excludes(b.1)))
}
