// Works out why one side doesn't honor an offer that the other side makes.
import ./assignment
import ./books { Listing, Visit }
import ./deals { Money }
import ./equivalents
import ./pairing { Pairing, offer_in }
import ./pairs { Pair }
import ./pricing
import ./receipts { Item, ListingId, Offer }
import ./stores { RowId, Side, Store }

// How a label or a rule falls short of the other side's offer. With any gap but the first, it
// covers all the units in question.
pub type Gap = products | dates | card | parts | limit | amount

pub type Verdict = honored(ListingId) | falls_short(ListingId, Gap) | unmatched

// An offer, and the units that it reduced. `withheld` has the same units as the side in question
// sees them.
pub data Promise { offer: Offer, given: List<Item>, withheld: List<Item> }

fn total_with_only(offer: Offer, items: [Item]) -> Money {
  pricing.cheapest(items.map(item => Item { ..item, offers: [offer] })).total()
}

// Returns what keeps the listing from applying to these units on this visit.
fn gaps_in_reach(listing: Listing, units: [Item], visit: Visit) -> List<Gap> {
  var gaps = List<Gap>()
  if not units.all(item => listing.products.has(item.product)) { gaps.push(:products) }
  if not listing.runs_on(visit.date) { gaps.push(:dates) }
  if not listing.accepts(visit.card) { gaps.push(:card) }
  gaps
}

// Whether the units fill the offer's parts as many times as they got the promised one. Where it
// takes more units than that one, it's enough that they fill as many sets as they have room for.
fn fills_parts(offer: Offer, promise: Promise) -> Bool {
  units = promise.withheld
  quantity = offer.deal.quantity
  if units.size < quantity { return false }
  sets = units.size / max(quantity, promise.offer.deal.quantity)
  assignment.best_total(sets * quantity, units.size, (place, at) => {
    if units[at].fits(offer, place % quantity) { 0 } else { none }
  }) == 0
}

fn gaps_in(listing: Listing, promise: Promise, visit: Visit) -> List<Gap> {
  gaps = gaps_in_reach(listing, promise.given, visit)
  if not gaps.is_empty() { return gaps }

  offer = offer_in(listing)
  promised = total_with_only(promise.offer, promise.given)
  if total_with_only(offer, promise.withheld) <= promised { return [] }
  unlimited = Offer { ..offer, limit: none }
  if total_with_only(unlimited, promise.withheld) <= promised { return [:limit] }
  if offer.has_parts() and not fills_parts(offer, promise) { [:parts] } else { [:amount] }
}

// Whether two twins say the same on this point.
fn agree_on(gap: Gap, a: Listing, b: Listing) -> Bool {
  match gap {
    :products => a.products == b.products
    :dates => a.starts == b.starts and a.ends == b.ends
    :card => Set.of(a.cards) == Set.of(b.cards)
    :parts => a.standard_parts() == b.standard_parts()
    :limit => offer_in(a).limit == offer_in(b).limit
    :amount => true
  }
}

fn likeness(a: Offer, b: Offer) -> (Bool, Bool) { (a.deal == b.deal, a.layer == b.layer) }

// A label or a rule that might have kept the promise, and how it falls short.
type Candidate { id: ListingId, is_alike: Bool, gaps: List<Gap> }

// A twin or a part of the offer is closest, then whatever has the fewest gaps, and then whatever
// covers the products. One that has no gaps comes before them all.
fn Candidate.distance(self) -> (Bool, Bool, Size, Bool) {
  (not @gaps.is_empty(), not @is_alike, @gaps.size, @gaps.has(:products))
}

// A promise that `side` has to answer for.
type Hearing {
  store: read Store,
  pairing: read Pairing,
  side: Side,
  promise: read Promise,
  visit: read Visit,
}

fn Hearing.listing(self, id: ListingId) -> read Listing { @store.book(@side).listings[id] }

fn Hearing.opposite(self, id: ListingId) -> read Listing { @store.book(@side.other()).listings[id] }

fn Hearing.reach(self, listing: Listing) -> List<Gap> {
  gaps_in_reach(listing, @promise.given, @visit)
}

// Whether the candidate is there for this twin, and not for the promised offer. Either it falls
// short where the twin says the same, or it's all that stands for the twin in a stack that has
// both.
fn Hearing.belongs_to(self, candidate: Candidate, twin_id: ListingId) -> Bool {
  listing = @listing(candidate.id)
  twin = @opposite(twin_id)
  if twin_id == @promise.offer.id or @reach(twin) != @reach(listing) { return false }
  if not candidate.gaps.is_empty() {
    return candidate.gaps.any(gap => agree_on(gap, listing, twin))
  }

  offer = offer_in(listing)
  has_stand_in = @pairing.twins_of(@side.other(), twin_id).any(id => {
    id != candidate.id
      and offer_in(@listing(id)).deal == offer.deal
      and @reach(@listing(id)).is_empty()
  })

  not has_stand_in
    and not offer_in(twin).excludes(@promise.offer)
    and likeness(offer, offer_in(twin)) > likeness(offer, @promise.offer)
}

// Whether the listing serves to reach a price that the other side has without the promised offer.
fn Hearing.stands_for_price(self, id: ListingId) -> Bool {
  covered = @listing(id).products
  product = @promise.given.first_where(item => covered.has(item.product))?.product
    else covered.intersection(@opposite(@promise.offer.id).products).keys()[0]

  pair = Pair(@store, product, @visit)
  merged = equivalents.merged(pair) else return false
  offer = offer_in(@listing(id))
  pair.on(@side).offers.has(offer)
    and not merged.on(@side).offers.has(offer)
    and merged.on(@side.other()).offers.has(@promise.offer)
}

fn Hearing.is_spoken_for(self, candidate: Candidate) -> Bool {
  @pairing.twins_of(@side, candidate.id).any(twin => @belongs_to(candidate, twin))
    or @stands_for_price(candidate.id)
}

// A row that's set aside may honor a promise, but is never blamed.
fn Hearing.may_answer(self, candidate: Candidate) -> Bool {
  candidate.gaps.is_empty() or not @pairing.set_aside.has(RowId { side: @side, id: candidate.id })
}

// Whether the candidate is a twin of the promised offer, with gaps that no other kept twin shares.
fn Hearing.has_no_kept_excuse(self, candidate: Candidate) -> Bool {
  twins = @pairing.twins_of(@side, candidate.id)
  has_excuse = twins.any(twin => {
    twin != @promise.offer.id
      and not @pairing.set_aside.has(RowId { side: @side.other(), id: twin })
      and candidate.gaps.any(gap => agree_on(gap, @listing(candidate.id), @opposite(twin)))
  })

  twins.has(@promise.offer.id) and not candidate.gaps.is_empty() and not has_excuse
}

// Returns the first candidate that isn't spoken for. If that one can't be blamed because it's set
// aside, then other rows that are set aside can't speak for a kept twin either. Otherwise the offer
// would be said to have no counterpart, though it has one with or without those rows.
fn Hearing.closest(self, candidates: [Candidate]) -> Candidate? {
  first = try candidates.first_where(candidate => not @is_spoken_for(candidate))
  if @may_answer(first) { return first }

  kept = candidates.filter(candidate => @may_answer(candidate))
  kept.first_where(candidate => not @is_spoken_for(candidate)) else kept.first_where(candidate => {
    @has_no_kept_excuse(candidate) and not @stands_for_price(candidate.id)
  })
}

// Finds the listing of `side` that comes closest to keeping the other side's promise, apart from
// those that are `taken`.
pub fn judge(
  store: Store,
  pairing: Pairing,
  side: Side,
  promise: Promise,
  visit: Visit,
  taken: [ListingId] = [],
) -> Verdict {
  hearing = Hearing { store, pairing, side, promise, visit }
  products = promise.given.map(item => item.product)
  twins = pairing.twins_of(side.other(), promise.offer.id)
  var candidates = List<Candidate>()
  for at, id in twins + pairing.unpaired(store, side, products, visit) {
    if taken.has(id) { continue }
    gaps = gaps_in(hearing.listing(id), promise, visit)
    is_alike = at < twins.size or pairing.is_part(store, side, id, promise.offer.id)
    candidates.push(Candidate { id, is_alike, gaps })
  }

  candidates.sort_by(candidate => candidate.distance())
  closest = hearing.closest(candidates) else return :unmatched
  if closest.gaps.first() is some(gap) {
    :falls_short(closest.id, gap)
  } else {
    :honored(closest.id)
  }
}
