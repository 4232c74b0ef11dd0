// Runs the trials for every day and every kind of shopper, and keeps one finding for each cause.
import parallel
import time { Date }
import ./books { Visit }
import ./findings { Cause, Finding }
import ./pairing { Pairing }
import ./pricing
import ./receipts { ListingId, ProductId }
import ./stores { Side, Store }
import ./surveys { Survey }
import ./trials { Effort, Trial }

pub data Period { first: Date, last: Date } where first <= last

pub data Audit {
  findings: List<Finding>,               // overcharges first, and the largest first
  partly_tried: Set<(Side, ListingId)>,  // offers for which some trial baskets weren't priced
  survey: Survey? = none,                // if just part of the store was audited
}

pub fn Audit.is_set_aside(self, side: Side, id: ListingId) -> Bool {
  @survey is some(survey) and survey.set_aside.has((side, id))
}

// Whether this basket differs the same way as the finding's own, or may do so.
fn differs(store: Store, finding: Finding, basket: [ProductId]) -> Bool {
  comparison = store.compare(basket, finding.sample.visit) catch pricing.TooManyChoices(_) {
    return true
  }

  comparison.cheaper_side() == finding.cheaper
}

// In a survey, it has to differ both with and without the rows that were set aside.
fn Audit.shows(self, store: Store, finding: Finding, basket: [ProductId]) -> Bool {
  if @survey is some(survey) and not differs(survey.narrowed, finding, basket) { return false }
  differs(store, finding, basket)
}

// Returns the offer's products that its counterpart lacks. A multi-buy needs them all in one place,
// so that they mix. Any other offer only needs those that are charged differently and have no
// finding of their own.
pub fn Audit.left_out(
  self,
  store: Store,
  finding: Finding,
  offer: ListingId,
  counterpart: ListingId,
) -> List<ProductId> {
  listing = store.book(finding.cheaper).listings[offer]
  dearer = store.book(finding.cheaper.other())
  lacking = listing.products.difference(dearer.listings[counterpart].products)
  if listing.is_multibuy() { return lacking.keys() }

  var explained = Set<ProductId>()
  for other in @findings {
    :falls_short(its_offer, its_counterpart, gap) = other.cause else continue
    if other.cheaper == finding.cheaper and its_offer == offer and gap != :products {
      explained.add_all(dearer.listings[its_counterpart].products)
    }
  }

  sample = finding.sample.basket
  lacking.keys().filter(product => {
    if sample.has(product) { return true }
    if explained.has(product) { return false }
    @shows(store, finding, List.filled(sample.size, product))
      or @shows(store, finding, sample.map(unit => if lacking.has(unit) { product } else { unit }))
  })
}

// Returns the period's first day, and each later one on which a listing has just begun or ended.
fn days_of_change(store: Store, period: Period) -> List<Date> {
  var days = Set.of([period.first])
  for side in Side.all {
    for listing in store.book(side).listings {
      if listing.starts is some(day) { days.add(day) }
      if listing.ends?.plus_days(1) is some(day) { days.add(day) }
    }
  }

  days.keys().filter(day => period.first <= day and day <= period.last).sorted()
}

fn visits(store: Store, period: Period) -> List<Visit> {
  cards = store.cards()
  days_of_change(store, period)
    .flat_map(date => [Visit { date }] + cards.map(card => Visit { date, card }))
}

fn keep_smallest(edit found: Map<(Side, Cause), Finding>, finding: Finding) {
  key = (finding.cheaper, finding.cause)
  if found.get(key) is some(known) and known.sample.basket.size <= finding.sample.basket.size {
    return
  }

  found[key] = finding
}

fn in_report_order(found: [Finding]) -> List<Finding> {
  found.sorted_by(finding => (finding.cheaper != :shelf, -finding.sample.difference()))
}

// Given a survey, this prices every row, but only finds fault for those that were kept.
fn run_trials(store: Store, period: Period, effort: Effort, survey: Survey? = none) -> Audit {
  pairing = Pairing(store, survey?.set_aside else Set())
  var found = Map<(Side, Cause), Finding>(), partly_tried = Set<(Side, ListingId)>()

  // Most trials are the same from one visit to the next. One that found something is still run
  // again, since its cause may be a card on one day and a date on another.
  var passed = Set<Trial>()
  for visit in visits(store, period) {
    var due = List<MapEntry<Trial, List<(Side, ListingId)>>>()
    for key, value in take trials.plan(store, pairing, visit) {
      if survey is some(surveyed) and not surveyed.needs(key, value) { continue }
      if not passed.has(key) { due.push(MapEntry { key, value }) }
    }

    results =
      parallel.map(due, entry => findings.investigate(store, pairing, entry.key, visit, effort))
    for at, entry in take due {
      outcome = results[at]
      if not outcome.is_complete { partly_tried.extend(entry.value) }
      if outcome.findings.is_empty() { passed.add(take entry.key) }
      for finding in outcome.findings { keep_smallest(edit found, finding) }
    }
  }

  if survey is some(surveyed) {
    found.retain((_, finding) => surveyed.reports(finding))
    partly_tried.remove_all(surveyed.set_aside)
  }

  Audit { findings: in_report_order(found.values()), partly_tried }
}

// What a finding is about, whoever is blamed for it: the cheaper side's price or offers.
type Subject = price(Side, ProductId) | offer(Side, ListingId)

fn subjects_of(finding: Finding) -> List<Subject> {
  match finding.cause {
    :regular_price(product, _, _) => [:price(finding.cheaper, product)]
    :unmatched(id) | :falls_short(id, _, _) => [:offer(finding.cheaper, id)]
    :not_combined(ids, _) => ids.map(id => Subject.offer(finding.cheaper, id))
  }
}

// Returns the findings in `more` that add to those that were `kept`. The rows that are set aside
// can change who's blamed, so a subject isn't taken up again unless one of its findings was
// `dropped`.
fn additions(more: [Finding], kept: [Finding], dropped: [Finding]) -> List<Finding> {
  causes = Set.of(kept.map(finding => (finding.cheaper, finding.cause)))
  settled = Set.of(kept.flat_map(subjects_of)).difference(Set.of(dropped.flat_map(subjects_of)))
  more.filter(finding => {
    not causes.has((finding.cheaper, finding.cause))
      and not subjects_of(finding).any(subject => settled.has(subject))
  })
}

// Audits the store without the rows that are set aside. But a row that's kept may cover products
// elsewhere, whose prices those rows change. If that gave a finding a total that the store doesn't
// charge, it's dropped, and the kept rows are tried again at the real prices.
fn run_survey(store: Store, period: Period, effort: Effort, survey: Survey) -> Audit {
  narrowed = run_trials(survey.narrowed, period, effort)
  var kept = List<Finding>(), dropped = List<Finding>()
  for finding in narrowed.findings {
    if store.confirms(finding.sample) { kept.push(finding) } else { dropped.push(finding) }
  }

  var more = List<Finding>(), partly_tried = copy narrowed.partly_tried
  if not dropped.is_empty() {
    whole = run_trials(store, period, effort, survey)
    more = whole.findings
    partly_tried.add_all(whole.partly_tried)
  } else if not partly_tried.is_empty() and survey.has_overlap(store) {
    // Those rows also sway which mixes are sampled, and no overcharge may be lost by that.
    more = run_trials(store, period, effort, survey).findings
      .filter(finding => finding.cheaper == :shelf and survey.narrowed.confirms(finding.sample))
  }

  Audit { findings: in_report_order(kept + additions(more, kept, dropped)), partly_tried, survey }
}

pub fn run(store: Store, period: Period, effort: Effort, survey: Survey? = none) -> Audit {
  match survey {
    some(surveyed) => run_survey(store, period, effort, surveyed)
    none => run_trials(store, period, effort)
  }
}
