// Prices one trial's baskets both ways, and traces each difference to its cause.
//
// A fault spoils every basket that has it, including ones where sound offers are at work. So causes
// are found by elimination: we make the regular prices agree, withdraw the offers that were already
// blamed, and see if a difference is left. Small baskets come first, so that has no bystanders in
// it.
import ./baskets { each_basket, each_larger_basket }
import ./blame { AnyRow, Cause, Policy, Shortfall }
import ./books { Book, Visit }
import ./deals { Money }
import ./efforts { Effort }
import ./equivalents
import ./pairing { Pairing }
import ./pairs { Pair, are_mirrored }
import ./pricing
import ./receipts { Item, ListingId, Offer, ProductId, Receipt }
import ./stores { Comparison, Side, Store }
import ./trials { Trial }

// It's an overcharge if the shelf is cheaper, and an undercharge if the checkout is.
pub type Finding {
  pub readonly cheaper: Side,
  pub readonly cause: Cause,
  pub readonly sample: Comparison,
  // The products that the counterpart lacks, if that's the cause. See left_out.stet.
  pub readonly left_out: List<ProductId> = [],
}
  // Nothing is flagged without a basket that really costs less on that side.
  claim match @cheaper {
    :shelf => @sample.shelf.cents() < @sample.checkout.cents()
    :checkout => @sample.checkout.cents() < @sample.shelf.cents()
  }

pub fn Finding.with_left_out(take self, take left_out: List<ProductId>) -> Finding {
  Finding { ..self, left_out }
}

// Gives `dear` the regular prices in `cheap`, unless its own are lower and do no harm. Returns the
// products for which that lowered the total, and the new total.
fn level_prices(
  edit dear: List<Item>,
  cheap: [Item],
  old_total: Money,
) -> (List<ProductId>, Money) {
  var products = List<ProductId>(), total = old_total
  for at, wanted in cheap {
    if dear[at].regular <= wanted.regular { continue }
    for edit item in dear {
      if item.product == wanted.product { item.regular = wanted.regular }
    }

    before = replace(edit total, pricing.cheapest(dear).total())
    if total < before { products.push(wanted.product) }
  }

  // A lower price can cost more too, by taking a smaller share of a saving under a stacked offer.
  var lower = List<ProductId>()
  for at, wanted in cheap {
    if dear[at].regular < wanted.regular { lower.push_unique(wanted.product) }
  }

  if lower.is_empty() { return (products, total) }
  var raised = copy dear
  for at, wanted in cheap { raised[at].regular = wanted.regular }
  raised_total = pricing.cheapest(raised).total()
  if raised_total >= total { return (products, total) }
  dear = raised
  (products + lower, raised_total)
}

type Inquiry<P: Policy> {
  store: read Store,
  pairing: read Pairing,
  policy: read P,
  pairs: List<Pair>,                        // the trial's, less the offers that have been blamed
  merged: List<Pair?>,                      // the trial's, less what only differs in its wording
  mirrored: Map<List<Size>, Bool> = Map(),  // for each mix of the trial's products so far
  findings: List<Finding> = [],
}

// A trial basket that costs less on one side. `shown` are the offers on that side's receipt.
type Lead { basket: [Size], visit: read Visit, cheaper: Side, shown: List<Offer> }

// Whether the cause accounts for this offer not being given on this product.
fn explains(cause: Cause, offer: ListingId, product: ProductId, dearer: Book) -> Bool {
  match cause {
    :falls_short(blamed, counterpart, :products) =>
      offer == blamed and not dearer.listings[counterpart].products.has(product)
    :falls_short(blamed, counterpart, _) =>
      offer == blamed and dearer.listings[counterpart].products.has(product)
    :unmatched(blamed) => offer == blamed
    :not_combined(offers, _) => offers.last() == offer
    :regular_price(_, _, _) => false
  }
}

// Whether the cause says nothing about other baskets of the same products. A deal with parts needs
// its sound products to show that another is left out, or is in the wrong part.
fn Inquiry.is_about_one_set(self, cheaper: Side, cause: Cause) -> Bool {
  own = @store.book(cheaper).listings
  match cause {
    :falls_short(offer, counterpart, gap) => gap != :products
      and (own[offer].has_parts() or @store.book(cheaper.other()).listings[counterpart].has_parts())
    :not_combined(offers, _) => offers.last() is some(offer) and own[offer].has_parts()
    :unmatched(_) | :regular_price(_, _, _) => false
  }
}

fn Inquiry.withdraw(edit self, cheaper: Side, cause: Cause) {
  if @is_about_one_set(cheaper, cause) { return }

  dearer = @store.book(cheaper.other())
  for edit pair in @pairs {
    product = pair.shelf.product
    pair.on(cheaper).offers.retain(offer => not explains(cause, offer.id, product, dearer))
  }
}

// An offer that doesn't combine is reported once, and not for each stack that it tops.
fn is_repeat(known: Cause, cause: Cause) -> Bool {
  match (known, cause) {
    (:not_combined(a, _), :not_combined(b, _)) => a.last() == b.last()
    else => known == cause
  }
}

// A new finding's basket is rung up from the books, just as `price` would do it.
fn Inquiry.record(edit self, cheaper: Side, cause: Cause, products: [ProductId], visit: Visit) {
  if @findings.any(known => known.cheaper == cheaper and is_repeat(known.cause, cause)) { return }

  sample = @store.compare(products, visit)
  @findings.push(Finding {
    cheaper: sample.cheaper_side() else panic("a trial has the same prices as the books"),
    cause,
    sample,
  })
}

// Returns what's left of a unit's offers, now that some have been blamed.
fn Inquiry.unblamed(self, side: Side, at: Size, item: Item) -> Item {
  Item { ..item, offers: item.offers.filter(offer => @pairs[at].on(side).offers.has(offer)) }
}

// Records the causes of the difference. `units` has a pair for each unit of the basket, which come
// to `total` on the dearer side.
fn Inquiry.explain(edit self, lead: Lead, units: [Pair], total: Money) {
  cheap = units.map(pair => pair.on(lead.cheaper))
  var dear = units.map(pair => pair.on(lead.cheaper.other()))
  products = cheap.map(item => item.product)
  (mispriced, dear_total) = level_prices(edit dear, cheap, total)
  for product in mispriced {
    cause = Cause.regular_price(
      product,
      @store.shelf.regular_price(product, lead.visit),
      @store.checkout.regular_price(product, lead.visit),
    )
    @record(lead.cheaper, cause, products, lead.visit)
  }

  // Each round withdraws an offer from a unit of the basket, so this ends.
  var left =
    List.filled_by(cheap.size, unit => @unblamed(lead.cheaper, lead.basket[unit], cheap[unit]))
  dearer = @store.book(lead.cheaper.other())
  loop {
    receipt = pricing.cheapest(left)
    if receipt.total() >= dear_total { return }
    shortfall = Shortfall {
      store: @store,
      pairing: @pairing,
      visit: lead.visit,
      cheaper: lead.cheaper,
      receipt,
      dear,
      shown: lead.shown,
    }

    cause = shortfall.cause(@policy) else return
    for edit item in left {
      product = item.product
      item.offers.retain(offer => not explains(cause, offer.id, product, dearer))
    }

    @withdraw(lead.cheaper, cause)
    @record(lead.cheaper, cause, products, lead.visit)
  }
}

fn receipt_of(units: [Pair], side: Side, max_work: Int) -> Receipt {
  pricing.cheapest(units.map(pair => pair.on(side)), max_work)
}

fn Inquiry.examine(edit self, trial: Trial, basket: [Size], visit: Visit, max_work: Int) {
  units = basket.map(at => trial.pairs[at])
  shelf = receipt_of(units, :shelf, max_work)
  checkout = receipt_of(units, :checkout, max_work)
  if shelf.total() == checkout.total() { return }

  cheaper: Side = if shelf.total() < checkout.total() { :shelf } else { :checkout }
  shown = if cheaper == :shelf { shelf.offers() } else { checkout.offers() }
  lead = Lead { basket, visit, cheaper, shown }

  // Prices and offers that charge the same are only suspected if nothing else explains it, as when
  // a multi-buy stacks on a price tag but not on a sale.
  if basket.any(at => @merged[at] is not none) {
    merged = basket.map(at => @merged[at] else trial.pairs[at])
    total = receipt_of(merged, cheaper.other(), max_work).total()
    if receipt_of(merged, cheaper, max_work).total() < total {
      @explain(lead, merged, total)
      if @findings.any(finding => finding.cheaper == cheaper) { return }
    }
  }

  @explain(lead, units, max(shelf.total(), checkout.total()))
}

// One fault in a storewide trial leaves thousands of products on which the sides are the same.
fn Inquiry.is_mirrored(edit self, trial: Trial, basket: [Size]) -> Bool {
  kinds = Set.of(basket).keys()
  @mirrored.get_or_insert_by(kinds, () => are_mirrored(kinds.map(at => trial.pairs[at])))
}

// Returns false if the basket's offers combine in too many ways to price it.
fn Inquiry.try_basket(
  edit self,
  trial: Trial,
  basket: [Size],
  visit: Visit,
  effort: Effort,
) -> Bool {
  if @is_mirrored(trial, basket) { return true }
  @examine(trial, basket, visit, effort.max_work) catch pricing.TooManyChoices(_) { return false }
  true
}

fn Inquiry.run(edit self, trial: Trial, visit: Visit, effort: Effort) -> Bool {
  is_complete = each_basket(trial, effort, basket => @try_basket(trial, basket, visit, effort))
  if @findings.is_empty() or not trial.has_limit() { return is_complete }

  // The side that's ahead may fall behind once its limited offer is used up.
  each_larger_basket(trial, effort, basket => @try_basket(trial, basket, visit, effort))
    and is_complete
}

fn Inquiry.new(store: Store, pairing: Pairing, policy: P, trial: Trial) -> Inquiry<P> {
  merged = trial.pairs.map(pair => equivalents.merged(pair))
  Inquiry { store, pairing, policy, pairs: trial.pairs, merged }
}

pub data TrialResult { findings: List<Finding>, is_complete: Bool }

pub fn investigate(
  store: Store,
  pairing: Pairing,
  policy: any Policy,
  trial: Trial,
  visit: Visit,
  effort: Effort,
) -> TrialResult {
  if are_mirrored(trial.pairs) { return TrialResult { findings: [], is_complete: true } }

  var inquiry = Inquiry(store, pairing, policy, trial)
  is_complete = inquiry.run(trial, visit, effort) and not trial.is_narrowed
  TrialResult { findings: inquiry.findings, is_complete }
}

// Traces the difference on just one basket to its causes.
pub fn of_basket(
  store: Store,
  pairing: Pairing,
  sample: Comparison,
  effort: Effort,
) -> List<Finding> {
  kinds = Set.of(sample.basket).keys()
  pairs = kinds.map(product => Pair(store, product, sample.visit))
  trial = Trial { pairs, max_size: sample.basket.size }
  basket: List<Size> = sample.basket.map(product => kinds.find(product) else never)
  var inquiry = Inquiry(store, pairing, AnyRow {}, trial)
  _ = inquiry.try_basket(trial, basket, sample.visit, effort)
  inquiry.findings
}
