// Works out why one side doesn't honor an offer that the other side makes.
import ./books { Listing, Visit }
import ./deals { Money }
import ./pairing { Pairing }
import ./pricing
import ./receipts { Item, ListingId, Offer }
import ./stores { Side, Store }

// How a label or a rule falls short of the other side's offer. With any gap but the first, it
// covers all the units in question.
pub type Gap = products | dates | card | limit | amount

pub type Verdict = honored(ListingId) | falls_short(ListingId, Gap) | unmatched

// An offer, and the units that it reduced. `withheld` has the same units as the side in question
// sees them.
pub data Promise { offer: Offer, given: List<Item>, withheld: List<Item> }

fn total_with_only(offer: Offer, items: [Item]) -> Money {
  pricing.cheapest(items.map(item => Item { ..item, offers: [offer] })).total()
}

// Returns what keeps the listing from applying to these units on this visit.
fn gaps_in_reach(listing: Listing, units: [Item], visit: Visit) -> List<Gap> {
  var gaps = List<Gap>()
  if not units.all(item => listing.products.has(item.product)) { gaps.push(:products) }
  if not listing.runs_on(visit.date) { gaps.push(:dates) }
  if not listing.accepts(visit.card) { gaps.push(:card) }
  gaps
}

fn offer_in(listing: Listing) -> read Offer { listing.offer() else panic("only offers are paired") }

fn gaps_in(listing: Listing, promise: Promise, visit: Visit) -> List<Gap> {
  gaps = gaps_in_reach(listing, promise.given, visit)
  if not gaps.is_empty() { return gaps }

  offer = offer_in(listing)
  promised = total_with_only(promise.offer, promise.given)
  if total_with_only(offer, promise.withheld) <= promised { return [] }
  unlimited = Offer { ..offer, limit: none }
  if total_with_only(unlimited, promise.withheld) <= promised { [:limit] } else { [:amount] }
}

// Whether two twins say the same on this point.
fn agree_on(gap: Gap, a: Listing, b: Listing) -> Bool {
  match gap {
    :products => a.products == b.products
    :dates => a.starts == b.starts and a.ends == b.ends
    :card => Set.of(a.cards) == Set.of(b.cards)
    :limit => offer_in(a).limit == offer_in(b).limit
    :amount => true
  }
}

// Whether the listing is there for another of its twins, and so can't answer for this promise.
// Either it only falls short where that twin says the same, or it's all that stands for that twin
// in a stack that has both.
fn is_spoken_for(
  store: Store,
  pairing: Pairing,
  side: Side,
  id: ListingId,
  gaps: [Gap],
  promise: Promise,
  visit: Visit,
) -> Bool {
  listings = store.book(side).listings
  reach = gaps_in_reach(listings[id], promise.given, visit)
  pairing.twins_of(side, id).any(twin_id => {
    twin = store.book(side.other()).listings[twin_id]
    if twin_id == promise.offer.id or gaps_in_reach(twin, promise.given, visit) != reach {
      return false
    }

    if not gaps.is_empty() { return gaps.any(gap => agree_on(gap, listings[id], twin)) }

    offer_in(twin).layer == offer_in(listings[id]).layer
      and not offer_in(twin).excludes(promise.offer)
      and pairing.twins_of(side.other(), twin_id)
        .all(other => other == id or gaps_in_reach(listings[other], promise.given, visit).size > 0)
  })
}

// Whether the listing looks like the promised one for some of its products, at any amount.
fn is_part_of(listing: Listing, promised: Listing) -> Bool {
  offer_in(listing).deal.quantity == offer_in(promised).deal.quantity
    and promised.products.has_all(listing.products)
}

// Finds the listing of `side` that comes closest to keeping the other side's promise.
pub fn judge(
  store: Store,
  pairing: Pairing,
  side: Side,
  promise: Promise,
  visit: Visit,
) -> Verdict {
  products = promise.given.map(item => item.product)
  promised = store.book(side.other()).listings[promise.offer.id]
  twins = pairing.twins_of(side.other(), promise.offer.id)
  var candidates = List<Candidate>()
  for at, id in twins + pairing.unpaired(store, side, products, visit) {
    listing = store.book(side).listings[id]
    gaps = gaps_in(listing, promise, visit)
    if is_spoken_for(store, pairing, side, id, gaps, promise, visit) { continue }
    if gaps.is_empty() { return :honored(id) }
    is_alike = at < twins.size or is_part_of(listing, promised)
    candidates.push(Candidate { id, is_alike, gaps })
  }

  closest = candidates.min_by(candidate => candidate.distance()) else return :unmatched
  :falls_short(closest.id, closest.gaps[0])
}

type Candidate { id: ListingId, is_alike: Bool, gaps: List<Gap> }

// A twin or a part of the offer is closest, then whatever has the fewest gaps, and then whatever
// covers the products.
fn Candidate.distance(self) -> (Bool, Size, Bool) {
  (not @is_alike, @gaps.size, @gaps.has(:products))
}
