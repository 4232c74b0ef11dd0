// Works out why one side doesn't honor an offer that the other side makes.
import ./books { Listing, Visit }
import ./deals { Money }
import ./pairing { Pairing }
import ./pricing
import ./receipts { Item, ListingId, Offer }
import ./stores { Side, Store }

// How a label or a rule falls short of the other side's offer. With any gap but the first, it
// covers all the units in question.
pub type Gap = products | dates | card | limit | amount

pub type Verdict = honored(ListingId) | falls_short(ListingId, Gap) | unmatched

// An offer, and the units that it reduced. `withheld` has the same units as the side in question
// sees them.
pub data Promise { offer: Offer, given: List<Item>, withheld: List<Item> }

fn total_with_only(offer: Offer, items: [Item]) -> Money {
  pricing.cheapest(items.map(item => Item { ..item, offers: [offer] })).total()
}

fn gaps_in(listing: Listing, promise: Promise, visit: Visit) -> List<Gap> {
  var gaps = List<Gap>()
  if not promise.given.all(item => listing.products.has(item.product)) { gaps.push(:products) }
  if not listing.runs_on(visit.date) { gaps.push(:dates) }
  if not listing.accepts(visit.card) { gaps.push(:card) }
  if not gaps.is_empty() { return gaps }

  offer = listing.offer() else panic("only offers are paired")
  promised = total_with_only(promise.offer, promise.given)
  if total_with_only(offer, promise.withheld) <= promised { return [] }
  unlimited = Offer { ..offer, limit: none }
  if total_with_only(unlimited, promise.withheld) <= promised { [:limit] } else { [:amount] }
}

// Finds the listing of `side` that comes closest to keeping the other side's promise.
pub fn judge(
  store: Store,
  pairing: Pairing,
  side: Side,
  promise: Promise,
  visit: Visit,
) -> Verdict {
  products = promise.given.map(item => item.product)
  twins = pairing.twins_of(side.other(), promise.offer.id)
  var candidates = List<Candidate>()
  for at, id in twins + pairing.unpaired(store, side, products, visit) {
    gaps = gaps_in(store.book(side).listings[id], promise, visit)
    if gaps.is_empty() { return :honored(id) }
    candidates.push(Candidate { id, is_twin: at < twins.size, gaps })
  }

  closest = candidates.min_by(candidate => candidate.distance()) else return :unmatched
  :falls_short(closest.id, closest.gaps[0])
}

type Candidate { id: ListingId, is_twin: Bool, gaps: List<Gap> }

// A twin is closest, then whatever has the fewest gaps, and then whatever covers the products.
fn Candidate.distance(self) -> (Bool, Size, Bool) {
  (not @is_twin, @gaps.size, @gaps.has(:products))
}
