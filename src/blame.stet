// Finds the label or rule that's responsible, when one side's offers make a basket cheaper.
import ./books { Tag, Visit }
import ./gaps { Candidate, Gap, Hearing, Promise }
import ./owners { is_spoken_for, shares_a_gap, stands_for_price }
import ./pairing { Pairing }
import ./receipts { Item, ListingId, Offer, ProductId, Receipt }
import ./stores { RowId, Side, Store }

// An offer is on the cheaper side, and its counterpart is on the dearer one.
pub type Cause =
  | regular_price(product: ProductId, shelf: Tag, checkout: Tag)
  | unmatched(offer: ListingId)
  | falls_short(offer: ListingId, counterpart: ListingId, Gap)
  | not_combined(offers: List<ListingId>, counterparts: List<ListingId>)

// A row that's set aside may honor a promise, but is never blamed.
fn may_answer(hearing: Hearing, candidate: Candidate) -> Bool {
  candidate.gaps.is_empty()
    or not hearing.pairing.set_aside.has(RowId { side: hearing.side, id: candidate.id })
}

// Whether the candidate is a twin of the promised offer, with gaps that no other kept twin shares.
fn has_no_kept_excuse(hearing: Hearing, candidate: Candidate) -> Bool {
  twins = hearing.pairing.twins_of(hearing.side, candidate.id)
  has_excuse = twins.any(twin => {
    twin != hearing.promise.offer.id
      and not hearing.pairing.set_aside.has(RowId { side: hearing.side.other(), id: twin })
      and shares_a_gap(hearing, candidate, twin)
  })

  twins.has(hearing.promise.offer.id) and not candidate.gaps.is_empty() and not has_excuse
}

// Returns the first candidate that isn't spoken for. If that one can't be blamed because it's set
// aside, then other rows that are set aside can't speak for a kept twin either. Otherwise the offer
// would be said to have no counterpart, though it has one with or without those rows.
fn closest(hearing: Hearing, candidates: [Candidate]) -> Candidate? {
  first = try candidates.first_where(candidate => not is_spoken_for(hearing, candidate))
  if may_answer(hearing, first) { return first }

  kept = candidates.filter(candidate => may_answer(hearing, candidate))
  kept.first_where(candidate => not is_spoken_for(hearing, candidate))
    else kept.first_where(candidate => {
      has_no_kept_excuse(hearing, candidate) and not stands_for_price(hearing, candidate.id)
    })
}

type Verdict = honored(ListingId) | falls_short(ListingId, Gap) | unmatched

// Finds the listing that comes closest to keeping the promise, apart from those that are `taken`.
fn judge(hearing: Hearing, taken: [ListingId] = []) -> Verdict {
  chosen = closest(hearing, hearing.candidates(taken)) else return :unmatched
  if chosen.gaps.first() is some(gap) { :falls_short(chosen.id, gap) } else { :honored(chosen.id) }
}

// A receipt that comes to less than the other side charges, though the regular prices agree.
pub data Shortfall {
  store: read Store,
  pairing: read Pairing,
  visit: read Visit,
  cheaper: Side,
  receipt: read Receipt,
  dear: [Item],    // the same units, as the dearer side sees them
  shown: [Offer],  // on the cheaper side's own receipt, which still has the offers that were blamed
}

fn promise_of(offer: Offer, receipt: Receipt, dear: [Item]) -> Promise {
  var promise = Promise { offer, given: [], withheld: [] }
  for at, line in receipt.lines {
    if line.discounts.any(discount => discount.offer == offer) {
      promise.given.push(line.item.value)
      promise.withheld.push(dear[at])
    }
  }

  promise
}

// Blames the first offer on the receipt that isn't honored alone, or else their combination. An
// offer that isn't shown on the sample's own receipt isn't blamed, since the sample wouldn't show
// the fault.
fn Shortfall.first_fault<E>(self, taken: fn(Hearing) -> List<ListingId> fails E) -> Cause {
  offers = @receipt.offers()
  var counterparts = List<ListingId>()
  for offer in offers {
    if not @shown.has(offer) { continue }
    promise = promise_of(offer, @receipt, @dear)
    hearing = Hearing {
      store: @store,
      pairing: @pairing,
      side: @cheaper.other(),
      promise,
      visit: @visit,
    }

    match judge(hearing, taken(hearing)) {
      :honored(counterpart) => counterparts.push_unique(counterpart)
      :falls_short(counterpart, gap) => return :falls_short(offer.id, counterpart, gap)
      :unmatched => return :unmatched(offer.id)
    }
  }

  :not_combined(offers.map(offer => offer.id), counterparts)
}

// Returns none if there's only a combination to blame, and it can't be reported.
pub fn Shortfall.cause(self) -> Cause? {
  cause = @first_fault(_ => [])
  :not_combined(offers, _) = cause else return cause
  if not @receipt.offers().all(offer => @shown.has(offer)) { return none }

  // A stack that won't be reported mustn't hide one that would.
  if offers.any(id => @pairing.set_aside.has(RowId { side: @cheaper, id })) { return none }

  // Each offer is honored alone, but perhaps only by another one's counterpart.
  @first_fault(hearing => owners.taken(hearing, @receipt))
}
