// Decides whose rule is whose, so that one which is there for another label doesn't answer for this
// one. Where the checkout is cheaper, the same goes with labels and rules the other way round.
//
// A rule can have several twins, and `Pairing` doesn't choose among them. Two questions here do:
//
// 1. `is_spoken_for` is always asked. It only gives a rule to another label if the terms show that
//    it's that one's, so a rule may still honor several labels on one receipt.
// 2. `taken` is added if each label on a receipt was honored, and yet the total falls short. It
//    gives each label a rule of its own, so a label that leaned on another's rule is found out.
//
// The second can't replace the first. It only hands out rules that cover all the units in question,
// and it picks an owner even where the terms can't tell, which is a last resort.
import ./books { Book, Listing }
import ./deals { Deal }
import ./equivalents
import ./gaps { Candidate, Gap, Hearing }
import ./pairing { offer_in }
import ./pairs { Pair }
import ./pricing
import ./receipts { Item, ListingId, Offer, ProductId, Receipt }

// Whether two twins say the same on the term that such a gap is about.
fn agree_on(gap: Gap, a: Listing, b: Listing) -> Bool {
  match gap {
    :products => a.products == b.products
    :dates => a.starts == b.starts and a.ends == b.ends
    :card => Set.of(a.cards) == Set.of(b.cards)
    :parts => a.standard_parts() == b.standard_parts()
    :limit => offer_in(a).limit == offer_in(b).limit
    :amount => true
  }
}

fn likeness(a: Offer, b: Offer) -> (Bool, Bool) { (a.deal == b.deal, a.layer == b.layer) }

// Whether the candidate falls short on a term on which this twin says the same.
pub fn shares_a_gap(hearing: Hearing, candidate: Candidate, twin: ListingId) -> Bool {
  candidate.gaps.any(gap => agree_on(gap, hearing.listing(candidate.id), hearing.opposite(twin)))
}

// Whether the candidate is there for this twin, and not for the promised offer. Either it falls
// short where the twin says the same, or it's all that stands for the twin in a stack that has
// both.
fn belongs_to(hearing: Hearing, candidate: Candidate, twin_id: ListingId) -> Bool {
  listing = hearing.listing(candidate.id)
  twin = hearing.opposite(twin_id)
  if twin_id == hearing.promise.offer.id or hearing.reach(twin) != hearing.reach(listing) {
    return false
  }

  if not candidate.gaps.is_empty() { return shares_a_gap(hearing, candidate, twin_id) }

  offer = offer_in(listing)
  has_stand_in = hearing.pairing.twins_of(hearing.side.other(), twin_id).any(id => {
    id != candidate.id
      and offer_in(hearing.listing(id)).deal == offer.deal
      and hearing.reach(hearing.listing(id)).is_empty()
  })

  not has_stand_in
    and not offer_in(twin).excludes(hearing.promise.offer)
    and likeness(offer, offer_in(twin)) > likeness(offer, hearing.promise.offer)
}

// Whether the listing serves to reach a price that the other side has without the promised offer.
pub fn stands_for_price(hearing: Hearing, id: ListingId) -> Bool {
  covered = hearing.listing(id).products
  product = hearing.promise.given.first_where(item => covered.has(item.product))?.product
    else covered.intersection(hearing.opposite(hearing.promise.offer.id).products).keys()[0]

  pair = Pair(hearing.store, product, hearing.visit)
  merged = equivalents.merged(pair) else return false
  offer = offer_in(hearing.listing(id))
  pair.on(hearing.side).offers.has(offer)
    and not merged.on(hearing.side).offers.has(offer)
    and merged.on(hearing.side.other()).offers.has(hearing.promise.offer)
}

// The first question: whether the candidate is there for another offer, or for a price.
pub fn is_spoken_for(hearing: Hearing, candidate: Candidate) -> Bool {
  twins = hearing.pairing.twins_of(hearing.side, candidate.id)
  twins.any(twin => belongs_to(hearing, candidate, twin)) or stands_for_price(hearing, candidate.id)
}

// Returns the deals on the product that a listing is kept from by `excludes`, in either one's row.
fn excluded_deals(book: Book, id: ListingId, product: ProductId) -> Set<Deal> {
  offer = offer_in(book.listings[id])
  Set.of(book.covering(product).filter_map(other_id => {
    other = try book.listings[other_id].offer()
    if offer.excluded.has(other_id) or other.excluded.has(id) { other.deal } else { none }
  }))
}

// Counts the terms on which a listing and its twin differ. Both are offers on the product.
fn differences(hearing: Hearing, id: ListingId, twin: ListingId, product: ProductId) -> Size {
  a = offer_in(hearing.listing(id))
  b = offer_in(hearing.opposite(twin))
  agreements = [
    a.deal == b.deal,
    a.deal.quantity == b.deal.quantity,
    a.layer == b.layer,
    excluded_deals(hearing.book(), id, product)
      == excluded_deals(hearing.opposite_book(), twin, product),
  ]
  terms: [Gap; 4] = [:products, :dates, :card, :limit]
  agreements.count(agrees => not agrees)
    + terms.count(term => not agree_on(term, hearing.listing(id), hearing.opposite(twin)))
}

fn covering_all(book: Book, products: [ProductId]) -> List<ListingId> {
  book.covering(products[0])
    .filter(id => products.all(product => book.listings[id].products.has(product)))
}

// Gives each offer that the other side makes on the promised units a twin of its own, the most
// alike first. Returns the offer that each twin went to.
fn hand_out_twins(hearing: Hearing) -> Map<ListingId, ListingId> {
  products = hearing.promise.products()
  var twins = List<(ListingId, ListingId)>()
  for id in covering_all(hearing.book(), products) {
    for other in covering_all(hearing.opposite_book(), products) {
      if not hearing.pairing.has(hearing.side, id, other) { continue }
      if hearing.opposite(other).is_in_force(hearing.visit) { twins.push((id, other)) }
    }
  }

  // Where the terms can't tell, the ids and then the order of the rows do.
  twins.sort_by(((id, other)) => {
    is_renamed = hearing.listing(id).name != hearing.opposite(other).name
    (differences(hearing, id, other, products[0]), is_renamed, (id - other).abs())
  })

  var owners = Map<ListingId, ListingId>(), served = Set<ListingId>()
  for (id, other) in twins {
    if not owners.has(id) and served.add(other) { owners[id] = other }
  }

  owners
}

// Whether the receipt's total would be as low with the `substitute` in place of this offer.
fn can_replace(substitute: Offer, offer: Offer, receipt: Receipt, book: Book) -> Bool {
  others = receipt.offers().filter(other => other != offer and other.id != substitute.id)
  items = receipt.lines.map(line => {
    var offers = line.item.offers.filter(other => others.has(other))
    if book.listings[substitute.id].products.has(line.item.product) { offers.push(substitute) }
    Item { ..line.item.value, offers }
  })

  pricing.cheapest(items).total() <= receipt.total()
}

// The second question: which listings went to other offers than the promised one. A listing can
// serve both if the other offer, with that listing's limit, makes this one needless on the receipt
// that has it.
pub fn taken(hearing: Hearing, receipt: Receipt) -> List<ListingId> {
  promised = hearing.promise.offer
  hand_out_twins(hearing).filter_map((id, owner) => {
    if owner == promised.id { return none }
    limit = offer_in(hearing.listing(id)).limit
    substitute = Offer { ..offer_in(hearing.opposite(owner)), limit }
    if can_replace(substitute, promised, receipt, hearing.opposite_book()) { none } else { id }
  })
}
