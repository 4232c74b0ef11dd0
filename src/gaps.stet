// Finds the listings that might honor an offer that the other side makes, and how each falls short.
import ./assignment
import ./books { Book, Listing, Visit }
import ./deals { Money }
import ./pairing { Pairing, offer_in }
import ./pricing
import ./receipts { Item, ListingId, Offer, ProductId }
import ./stores { Side, Store }

// How a label or a rule falls short of the other side's offer. With any gap but the first, it
// covers all the units in question.
pub type Gap = products | dates | card | parts | limit | amount

// An offer, and the units that it reduced. `withheld` has the same units as the side in question
// sees them.
pub data Promise { offer: Offer, given: List<Item>, withheld: List<Item> }

pub fn Promise.products(self) -> List<ProductId> { @given.map(item => item.product) }

fn total_with_only(offer: Offer, items: [Item]) -> Money {
  pricing.cheapest(items.map(item => Item { ..item, offers: [offer] })).total()
}

// Returns what keeps the listing from applying to these units on this visit.
fn gaps_in_reach(listing: Listing, units: [Item], visit: Visit) -> List<Gap> {
  var gaps = List<Gap>()
  if not units.all(item => listing.products.has(item.product)) { gaps.push(:products) }
  if not listing.runs_on(visit.date) { gaps.push(:dates) }
  if not listing.accepts(visit.card) { gaps.push(:card) }
  gaps
}

// Whether the units fill the offer's parts as many times as they got the promised one. Where it
// takes more units than that one, it's enough that they fill as many sets as they have room for.
fn fills_parts(offer: Offer, promise: Promise) -> Bool {
  units = promise.withheld
  quantity = offer.deal.quantity
  if units.size < quantity { return false }
  sets = units.size / max(quantity, promise.offer.deal.quantity)
  assignment.best_total(sets * quantity, units.size, (place, at) => {
    if units[at].fits(offer, place % quantity) { 0 } else { none }
  }) == 0
}

fn gaps_in(listing: Listing, promise: Promise, visit: Visit) -> List<Gap> {
  gaps = gaps_in_reach(listing, promise.given, visit)
  if not gaps.is_empty() { return gaps }

  offer = offer_in(listing)
  promised = total_with_only(promise.offer, promise.given)
  if total_with_only(offer, promise.withheld) <= promised { return [] }
  unlimited = Offer { ..offer, limit: none }
  if total_with_only(unlimited, promise.withheld) <= promised { return [:limit] }
  if offer.has_parts() and not fills_parts(offer, promise) { [:parts] } else { [:amount] }
}

// A label or a rule that might have kept the promise, and how it falls short.
pub data Candidate { id: ListingId, is_alike: Bool, gaps: List<Gap> }

// A twin or a part of the offer is closest, then whatever has the fewest gaps, and then whatever
// covers the products. One that has no gaps comes before them all.
fn Candidate.distance(self) -> (Bool, Bool, Size, Bool) {
  (not @gaps.is_empty(), not @is_alike, @gaps.size, @gaps.has(:products))
}

// A promise that `side` has to answer for.
pub data Hearing {
  store: read Store,
  pairing: read Pairing,
  side: Side,
  promise: read Promise,
  visit: read Visit,
}

pub fn Hearing.book(self) -> read Book { @store.book(@side) }
pub fn Hearing.listing(self, id: ListingId) -> read Listing { @book().listings[id] }

// These are from the side that made the promise.
pub fn Hearing.opposite_book(self) -> read Book { @store.book(@side.other()) }
pub fn Hearing.opposite(self, id: ListingId) -> read Listing { @opposite_book().listings[id] }

pub fn Hearing.reach(self, listing: Listing) -> List<Gap> {
  gaps_in_reach(listing, @promise.given, @visit)
}

// Returns the promised offer's twins and the offers that have none, apart from those that are
// `taken`. The closest come first.
pub fn Hearing.candidates(self, taken: [ListingId]) -> List<Candidate> {
  twins = @pairing.twins_of(@side.other(), @promise.offer.id)
  var candidates = List<Candidate>()
  for at, id in twins + @pairing.unpaired(@store, @side, @promise.products(), @visit) {
    if taken.has(id) { continue }
    gaps = gaps_in(@listing(id), @promise, @visit)
    is_alike = at < twins.size or @pairing.is_part(@store, @side, id, @promise.offer.id)
    candidates.push(Candidate { id, is_alike, gaps })
  }

  candidates.sort_by(candidate => candidate.distance())
  candidates
}
