// Finds the label or rule that's responsible, when one side's offers make a basket cheaper.
import ./books { Tag, Visit }
import ./gaps { Candidate, Gap, Hearing, Promise }
import ./owners
import ./pairing { Pairing }
import ./receipts { Item, ListingId, Offer, ProductId, Receipt }
import ./stores { Side, Store }

// An offer is on the cheaper side, and its counterpart is on the dearer one.
pub type Cause =
  | regular_price(product: ProductId, shelf: Tag, checkout: Tag)
  | unmatched(offer: ListingId)
  | falls_short(offer: ListingId, counterpart: ListingId, Gap)
  | not_combined(offers: List<ListingId>, counterparts: List<ListingId>)

// Says which rows may be blamed.
pub trait Policy {
  // Returns the candidate that answers for the promise, if any does. The closest come first.
  choose(self, hearing: Hearing, candidates: [Candidate]) -> Candidate?

  // Whether it may be reported that these offers of one side aren't given together.
  may_blame_stack(self, side: Side, offers: [ListingId]) -> Bool
}

pub data AnyRow {}

pub AnyRow is Policy {
  fn choose(self, hearing: Hearing, candidates: [Candidate]) -> Candidate? {
    candidates.first_where(candidate => not owners.is_spoken_for(hearing, candidate))
  }

  fn may_blame_stack(self, _side: Side, _offers: [ListingId]) -> Bool { true }
}

type Verdict = honored(ListingId) | falls_short(ListingId, Gap) | unmatched

// Finds the listing that comes closest to keeping the promise, apart from those that are `taken`.
fn judge(hearing: Hearing, policy: any Policy, taken: [ListingId] = []) -> Verdict {
  chosen = policy.choose(hearing, hearing.candidates(taken)) else return :unmatched
  if chosen.gaps.first() is some(gap) { :falls_short(chosen.id, gap) } else { :honored(chosen.id) }
}

// A receipt that comes to less than the other side charges, though the regular prices agree.
pub data Shortfall {
  store: read Store,
  pairing: read Pairing,
  visit: read Visit,
  cheaper: Side,
  receipt: read Receipt,
  dear: [Item],    // the same units, as the dearer side sees them
  shown: [Offer],  // on the cheaper side's own receipt, which still has the offers that were blamed
}

fn promise_of(offer: Offer, receipt: Receipt, dear: [Item]) -> Promise {
  var promise = Promise { offer, given: [], withheld: [] }
  for at, line in receipt.lines {
    if line.discounts.any(discount => discount.offer == offer) {
      promise.given.push(line.item.value)
      promise.withheld.push(dear[at])
    }
  }

  promise
}

// Blames the first offer on the receipt that isn't honored alone, or else their combination. An
// offer that isn't shown on the sample's own receipt isn't blamed, since the sample wouldn't show
// the fault.
fn Shortfall.first_fault<E>(
  self,
  policy: any Policy,
  taken: fn(Hearing) -> List<ListingId> fails E,
) -> Cause {
  offers = @receipt.offers()
  var counterparts = List<ListingId>()
  for offer in offers {
    if not @shown.has(offer) { continue }
    promise = promise_of(offer, @receipt, @dear)
    hearing = Hearing {
      store: @store,
      pairing: @pairing,
      side: @cheaper.other(),
      promise,
      visit: @visit,
    }

    match judge(hearing, policy, taken(hearing)) {
      :honored(counterpart) => counterparts.push_unique(counterpart)
      :falls_short(counterpart, gap) => return :falls_short(offer.id, counterpart, gap)
      :unmatched => return :unmatched(offer.id)
    }
  }

  :not_combined(offers.map(offer => offer.id), counterparts)
}

// Returns none if there's only a combination to blame, and it can't be reported.
pub fn Shortfall.cause(self, policy: any Policy) -> Cause? {
  cause = @first_fault(policy, _ => [])
  :not_combined(offers, _) = cause else return cause
  if not @receipt.offers().all(offer => @shown.has(offer)) { return none }
  if not policy.may_blame_stack(@cheaper, offers) { return none }

  // Each offer is honored alone, but perhaps only by another one's counterpart.
  @first_fault(policy, hearing => owners.taken(hearing, @receipt))
}
