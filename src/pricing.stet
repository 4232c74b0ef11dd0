// Finds the cheapest way to use overlapping offers on a basket.
//
// The search takes the offers a layer at a time, and tries every way of using each. Two receipts
// whose undecided units are alike have the same future, so it keeps only the cheaper one.
import ./deals { Price }
import ./receipts { Item, Line, ListingId, Offer, ProductId, Receipt }

// The choices grow exponentially with the basket, so past this many lines of draft receipts, which
// take a few seconds, we refuse to give a total.
const default_max_work = 20_000_000

// How long to search every mix, for a basket that has a shortcut. See `cheapest`.
const max_work_before_shortcut = 200_000

// An audit repeats hundreds of sets past their limit, so larger baskets of them go straight to the
// shortcut.
const max_set_items_before_shortcut = 8

pub data TooManyChoices {}

fn spend(edit work_left: Int, work: Int) {
  work_left -= work
  if work_left < 0 { fail TooManyChoices {} }
}

// Lines with equal keys are interchangeable. Odd cents go to products in the order of keys.
type LineKey = (ProductId, Price, List<ListingId>)

fn key_of(line: Line) -> LineKey {
  (line.item.product, line.price, line.discounts.map(discount => discount.offer.id))
}

// Whether what's best for this unit may still depend on the others.
fn is_undecided(line: Line, remaining: [Offer]) -> Bool {
  remaining.any(offer => offer.links_units() and line.can_take(offer))
}

// A unit's lowest price, and the positions of the offers that lead to it, highest layer first.
type Stack { price: Price, offers: List<Size> = [] }

// Finds the best stack of those offers that a unit can use on its own, among those from `first` on.
fn best_alone(line: Line, offers: [Offer], first: Size = 0) -> Stack {
  var best = Stack { price: line.price }
  for at in first..offers.size {
    offer = offers[at]
    if offer.links_units() or not line.can_take(offer) { continue }
    saving = offer.deal.saving([line.price])
    if saving == 0 { continue }
    var stack = Stack { price: line.price - saving }
    if at + 1 < offers.size {
      stack = best_alone(line.with_discount(offer, saving) else never, offers, at + 1)
    }

    if stack.price < best.price {
      stack.offers.push(at)
      best = stack
    }
  }

  best
}

// Gives the unit at this position its best stack of the offers that it can use on its own.
fn with_best_alone(take receipt: Receipt, at: Size, offers: [Offer]) -> Receipt {
  claim every items: List<Item> {
    if (old receipt).is_for(items) { result.is_for(items) }
  }

  stack = best_alone(receipt.lines[at], offers)
  for offer in reverse stack.offers {
    receipt = receipt.with_offer(offers[offer], [at]) else panic("the unit can take its stack")
  }

  receipt
}

// Gives each unit its final price if that no longer depends on the others, and returns the rest.
fn settle(take receipt: Receipt, remaining: [Offer]) -> (Receipt, List<LineKey>) {
  claim every items: List<Item> {
    if (old receipt).is_for(items) { result.0.is_for(items) }
  }

  var undecided = List<LineKey>()
  for at in 0..receipt.lines.size {
    line = receipt.lines[at]
    if is_undecided(line, remaining) {
      undecided.push(key_of(line))
    } else if remaining.any(offer => line.can_take(offer)) {
      receipt = with_best_alone(receipt, at, remaining)
    }
  }

  undecided.sort()
  (receipt, undecided)
}

// The cheapest receipt so far for each set of undecided units.
type Drafts = Map<List<LineKey>, Receipt>

spec fn are_for(drafts: Drafts, items: [Item]) -> Bool {
  every _, receipt in drafts { receipt.is_for(items) }
}

fn keep_if_cheapest(edit drafts: Drafts, take receipt: Receipt, remaining: [Offer]) {
  claim every items: List<Item> {
    if are_for(old drafts, items) and (old receipt).is_for(items) { are_for(drafts, items) }
  }

  (settled, undecided) = settle(receipt, remaining)
  if drafts.get(undecided) is some(rival) and rival.total() <= settled.total() { return }
  drafts[undecided] = settled
}

// Units of one product at one price have the same claim to an odd cent, but may go on to different
// offers. This puts those in their next order, or returns false if there's none. The group starts
// out sorted.
fn reorder_ties(edit group: [Size], candidates: [(LineKey, Size)]) -> Bool {
  for at in reverse 1..group.size {
    key = candidates[group[at - 1]].0
    next = group[at..].find_last_where(later => {
      other = candidates[later].0
      other.0 == key.0 and other.1 == key.1 and other.2 > key.2
    }) else continue

    group.swap(at - 1, at + next)
    group[at..].sort()
    return true
  }

  false
}

// Visits each way to fill `chosen` up to `size` positions, but only one of those that differ by
// interchangeable lines. The candidates are sorted.
fn each_choice<E>(candidates: [(LineKey, Size)], size: Int, visit: fn([Size]) fails E) {
  var chosen = List<Size>(), next = 0
  loop {
    if chosen.size == size {
      loop {
        visit(chosen.map(at => candidates[at].1))
        if not reorder_ties(edit chosen, candidates) { break }
      }

      chosen.sort()
    } else if candidates.size - next >= size - chosen.size {
      chosen.push(next)
      next += 1
      continue
    }

    last = chosen.pop() else return
    next = candidates.partition_point(candidate => candidate.0 <= candidates[last].0)
  }
}

fn candidates_for(offer: Offer, receipt: Receipt) -> List<(LineKey, Size)> {
  var candidates = List<(LineKey, Size)>()
  for at, line in receipt.lines {
    if line.can_take(offer) { candidates.push((key_of(line), at)) }
  }

  candidates.sort()
  candidates
}

// Returns each full set that the candidates make, as their positions in the order of places. Of the
// sets that have the same units and save as much, it returns just one.
fn full_sets(
  offer: Offer,
  receipt: Receipt,
  candidates: [(LineKey, Size)],
  edit work_left: Int,
) -> List<List<Size>> {
  var sets: List<List<Size>> = [[]]
  for part, count in offer.part_sizes {
    is_reduced = offer.deal.reduces_last_part() and part == offer.part_sizes.size - 1
    fitting =
      candidates.filter(((_, at)) => receipt.lines[at].item.memberships.has((offer.id, part)))
    var grown = List<List<Size>>(), seen = Set<List<Size>>()
    for set in sets {
      each_choice(fitting.filter(((_, at)) => not set.has(at)), count, chosen => {
        spend(edit work_left, set.size + count)
        key = if is_reduced { set + chosen.sorted() } else { (set + chosen).sorted() }
        if seen.add(key) { grown.push(set + chosen) }
      })
    }

    sets = grown
  }

  sets
}

// Visits each way to use the offer once, as the positions and the set that `with_offer` takes.
fn each_use(offer: Offer, receipt: Receipt, edit work_left: Int, visit: fn([Size], [Size])) {
  candidates = candidates_for(offer, receipt)
  if not offer.has_parts() {
    return each_choice(candidates, offer.deal.quantity, positions => {
      spend(edit work_left, receipt.lines.size)
      visit(positions, [])
    })
  }

  for set in full_sets(offer, receipt, candidates, edit work_left) {
    each_choice(candidates.filter(((_, at)) => set.has(at)), set.size, positions => {
      spend(edit work_left, receipt.lines.size)
      visit(positions, set)
    })
  }
}

// Tries the first of the offers on each draft, every number of times up to its limit.
fn try_first_offer(
  take drafts: Drafts,
  offers: [Offer],
  edit work_left: Int,
  items: ProofOnly<List<Item>>,
) -> Drafts {
  proved require are_for(drafts, items)
  claim if succeeds { are_for(result, items) }

  offer = offers[0]
  var finished: Drafts = Map(), uses = 0
  while not drafts.is_empty() {
    invariant are_for(drafts, items) and are_for(finished, items)

    var used_again: Drafts = Map()
    for _, receipt in drafts {
      invariant are_for(used_again, items) and are_for(finished, items)

      keep_if_cheapest(edit finished, receipt, offers[1..])
      if offer.limit == uses { continue }
      each_use(offer, receipt, edit work_left, (positions, set) => {
        if receipt.with_offer(offer, positions, set) is some(reduced) {
          keep_if_cheapest(edit used_again, reduced, offers)
        }
      })
    }

    drafts = used_again
    uses += 1
  }

  finished
}

fn has_enough_for(offer: Offer, items: [Item]) -> Bool {
  for part, count in offer.part_sizes {
    if items.count(item => item.memberships.has((offer.id, part))) < count { return false }
  }

  items.count(item => item.offers.has(offer)) >= offer.deal.quantity
}

// Returns the offers that the basket has enough units for, lowest layer first. Within a layer,
// those that link units go first, so that the others are left to `best_alone`.
fn usable_offers(items: [Item]) -> List<Offer> {
  var offers = List<Offer>()
  for item in items {
    for offer in item.offers { offers.push_unique(offer) }
  }

  offers.retain(offer => has_enough_for(offer, items))
  offers.sort_by(offer => (offer.layer, not offer.links_units(), offer.id))
  offers
}

// Whether the item has sales, and taking the best of them can't raise the basket's total. That's so
// if they all stack under its only linking offer, since no deal charges more for a cheaper group.
// But a lower price also shifts the group's shares, so no unit may have an offer above that one.
fn is_sure_of_sales(item: Item, items: [Item], offers: [Offer]) -> Bool {
  own = offers.filter(offer => item.offers.has(offer))
  if own.size < 2 { return false }
  [linking] = own.filter(offer => offer.links_units()) else return false
  higher = offers.filter(offer => offer.layer > linking.layer)
  own.all(offer => offer == linking or not offer.excludes(linking))
    and not items.any(
      other => higher.any(offer => other.offers.has(offer)) and other.offers.has(linking)
    )
}

// Returns a receipt on which the units that are sure of their sales already have them.
fn with_sure_sales(items: [Item], offers: [Offer]) -> Receipt {
  claim result.is_for(items)

  var receipt = Receipt(items)
  for at, item in items {
    if is_sure_of_sales(item, items, offers) { receipt = with_best_alone(receipt, at, offers) }
  }

  receipt
}

// Returns the cheapest receipt that the offers lead to from this one.
fn search(
  take start: Receipt,
  offers: [Offer],
  max_work: Int,
  items: ProofOnly<List<Item>>,
) -> Receipt {
  proved require start.is_for(items)
  claim if succeeds { result.is_for(items) and result.misses_no_offer() }

  var drafts: Drafts = Map(), work_left = max_work
  keep_if_cheapest(edit drafts, start, offers)
  for at in 0..offers.size {
    drafts = try_first_offer(drafts, offers[at..], edit work_left, items)
  }

  receipt = drafts.swap_remove([]) else panic("no unit is undecided after the last offer")
  if receipt.has_unused_offer() { panic("the search missed an offer") }
  receipt
}

// Returns a receipt with the lowest total that the offers allow. Items of one product must be
// equal.
pub fn cheapest(items: [Item], max_work: Int = default_max_work) -> Receipt {
  claim if succeeds { result.is_for(items) and result.misses_no_offer() }

  offers = usable_offers(items)
  if items.size > max_set_items_before_shortcut and offers.any(offer => offer.has_parts()) {
    return search(with_sure_sales(items, offers), offers, max_work, proof_only(items))
  }

  // An audit allows little work because it prices so many mixes, so those only get one search.
  can_search_twice =
    max_work > max_work_before_shortcut or items.all(item => item.product == items[0].product)

  if not can_search_twice or not items.any(item => is_sure_of_sales(item, items, offers)) {
    return search(Receipt(items), offers, max_work, proof_only(items))
  }

  // Trying each unit with and without its sale doubles the work for each product. It's still done
  // if it's quick, since it leaves off a sale that makes no difference, as under "2 for $2", and an
  // audit suspects every offer on a receipt.
  quick_work = min(max_work, max_work_before_shortcut)
  search(Receipt(items), offers, quick_work, proof_only(items)) catch TooManyChoices(_) {
    search(with_sure_sales(items, offers), offers, max_work, proof_only(items))
  }
}

// Prices a basket of just one unit.
pub fn alone(item: Item) -> Line {
  receipt = cheapest([item]) catch TooManyChoices(_) { panic("one unit takes little work") }
  receipt.lines[0]
}
