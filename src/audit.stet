// Runs the trials for every day and every kind of shopper, and keeps one finding for each cause.
import parallel
import time { Date }
import ./books { Visit }
import ./findings { Cause, Finding }
import ./pairing { Pairing }
import ./pricing
import ./receipts { ListingId, ProductId }
import ./stores { Side, Store }
import ./surveys { Survey }
import ./trials { Effort, Trial }

pub data Period { first: Date, last: Date } where first <= last

pub data Audit {
  findings: List<Finding>,               // overcharges first, and the largest first
  partly_tried: Set<(Side, ListingId)>,  // offers for which some trial baskets weren't priced
  survey: Survey? = none,                // if just part of the store was audited
}

pub fn Audit.is_set_aside(self, side: Side, id: ListingId) -> Bool {
  @survey is some(survey) and survey.set_aside.has((side, id))
}

// Whether this basket costs less on that side, or may do so.
fn differs(store: Store, cheaper: Side, basket: [ProductId], visit: Visit) -> Bool {
  comparison = store.compare(basket, visit) catch pricing.TooManyChoices(_) { return true }
  comparison.cheaper_side() == cheaper
}

// In a survey, it has to differ both with and without the rows that were set aside.
fn Audit.shows(self, store: Store, cheaper: Side, basket: [ProductId], visit: Visit) -> Bool {
  if not differs(store, cheaper, basket, visit) { return false }
  survey = @survey else return true
  differs(survey.narrowed, cheaper, basket, visit)
}

// Returns the products on which the offer falls short in some other way on this visit.
fn Audit.explained(
  self,
  store: Store,
  cheaper: Side,
  offer: ListingId,
  visit: Visit,
) -> Set<ProductId> {
  var products = Set<ProductId>()
  for other in @findings {
    :falls_short(its_offer, counterpart, gap) = other.cause else continue
    if other.cheaper != cheaper or its_offer != offer or gap == :products { continue }
    if other.sightings.has(visit) {
      products.add_all(store.book(cheaper.other()).listings[counterpart].products)
    }
  }

  products
}

// Returns the offer's products that its counterpart lacks. A multi-buy needs them all in one place,
// so that they mix. Any other offer only needs those that, on some visit, are charged differently
// and have no finding of their own.
pub fn Audit.left_out(
  self,
  store: Store,
  finding: Finding,
  offer: ListingId,
  counterpart: ListingId,
) -> List<ProductId> {
  cheaper = finding.cheaper
  listing = store.book(cheaper).listings[offer]
  lacking = listing.products.difference(store.book(cheaper.other()).listings[counterpart].products)
  if listing.is_multibuy() { return lacking.keys() }

  var listed = Set.of(finding.sample.basket)
  for visit, samples in finding.sightings {
    explained = @explained(store, cheaper, offer, visit)
    for sample in samples {
      // Only in a survey can a sample be right at the real prices. A larger one then takes over.
      is_real = @shows(store, cheaper, sample, visit)
      if is_real { listed.extend(sample) }
      rest =
        lacking.keys().filter(product => not listed.has(product) and not explained.has(product))
      shown = parallel.map(rest, product => {
        alone = List.filled(sample.size, product)
        mixed = sample.map(unit => if lacking.has(unit) { product } else { unit })
        @shows(store, cheaper, alone, visit)
          or (mixed != alone and @shows(store, cheaper, mixed, visit))
      })

      for at, product in rest {
        if shown[at] { listed.add(product) }
      }

      if is_real { break }
    }
  }

  lacking.keys().filter(product => listed.has(product))
}

// Returns the period's first day, and each later one on which a listing has just begun or ended.
fn days_of_change(store: Store, period: Period) -> List<Date> {
  var days = Set.of([period.first])
  for side in Side.all {
    for listing in store.book(side).listings {
      if listing.starts is some(day) { days.add(day) }
      if listing.ends?.plus_days(1) is some(day) { days.add(day) }
    }
  }

  days.keys().filter(day => period.first <= day and day <= period.last).sorted()
}

fn visits(store: Store, period: Period) -> List<Visit> {
  cards = store.cards()
  days_of_change(store, period)
    .flat_map(date => [Visit { date }] + cards.map(card => Visit { date, card }))
}

fn in_report_order(found: [Finding]) -> List<Finding> {
  found.sorted_by(finding => (finding.cheaper != :shelf, -finding.sample.difference()))
}

// Given a survey, this prices every row, but only finds fault for those that were kept.
fn run_trials(store: Store, period: Period, effort: Effort, survey: Survey? = none) -> Audit {
  pairing = Pairing(store, survey?.set_aside else Set())
  var found = Map<(Side, Cause), Finding>(), partly_tried = Set<(Side, ListingId)>()

  // Most trials are the same from one visit to the next. One that found something is still run
  // again, since its cause may be a card on one day and a date on another.
  var passed = Set<Trial>()
  for visit in visits(store, period) {
    var due = List<MapEntry<Trial, List<(Side, ListingId)>>>()
    for key, value in take trials.plan(store, pairing, visit) {
      if survey is some(surveyed) and not surveyed.needs(key, value) { continue }
      if not passed.has(key) { due.push(MapEntry { key, value }) }
    }

    results =
      parallel.map(due, entry => findings.investigate(store, pairing, entry.key, visit, effort))
    for at, entry in take due {
      outcome = results[at]
      if not outcome.is_complete { partly_tried.extend(entry.value) }
      if outcome.findings.is_empty() { passed.add(take entry.key) }
      for finding in outcome.findings {
        found.get_or_insert((finding.cheaper, finding.cause), finding).merge(finding)
      }
    }
  }

  if survey is some(surveyed) {
    found.retain((_, finding) => surveyed.reports(finding))
    partly_tried.remove_all(surveyed.set_aside)
  }

  Audit { findings: in_report_order(found.values()), partly_tried }
}

// What a finding is about, whoever is blamed for it: the cheaper side's price or offers.
type Subject = price(Side, ProductId) | offer(Side, ListingId)

fn subjects_of(finding: Finding) -> List<Subject> {
  match finding.cause {
    :regular_price(product, _, _) => [:price(finding.cheaper, product)]
    :unmatched(id) | :falls_short(id, _, _) => [:offer(finding.cheaper, id)]
    :not_combined(ids, _) => ids.map(id => Subject.offer(finding.cheaper, id))
  }
}

// Returns the findings in `more` that add to those that were `kept`. The rows that are set aside
// can change who's blamed, so a subject isn't taken up again unless one of its findings was
// `dropped`.
fn additions(more: [Finding], kept: [Finding], dropped: [Finding]) -> List<Finding> {
  causes = Set.of(kept.map(finding => (finding.cheaper, finding.cause)))
  settled = Set.of(kept.flat_map(subjects_of)).difference(Set.of(dropped.flat_map(subjects_of)))
  more.filter(finding => {
    not causes.has((finding.cheaper, finding.cause))
      and not subjects_of(finding).any(subject => settled.has(subject))
  })
}

// The narrowed store isn't visited on the days when only a row that's set aside changes, but the
// real prices may then show more. So each sighting is repeated on those days, up to the next visit.
fn repeat_sightings(edit finding: Finding, days: [Date], visited: Set<Date>) {
  for visit, baskets in copy finding.sightings {
    for date in days[days.partition_point(day => day <= visit.date)..] {
      if visited.has(date) { break }
      finding.sightings[Visit { ..visit, date }] = baskets
    }
  }
}

// Audits the store without the rows that are set aside. But a row that's kept may cover products
// elsewhere, whose prices those rows change. If that gave a finding a total that the store doesn't
// charge, it's dropped, and the kept rows are tried again at the real prices.
fn run_survey(store: Store, period: Period, effort: Effort, survey: Survey) -> Audit {
  narrowed = run_trials(survey.narrowed, period, effort)
  var kept = List<Finding>(), dropped = List<Finding>()
  for finding in narrowed.findings {
    if store.confirms(finding.sample) { kept.push(finding) } else { dropped.push(finding) }
  }

  days = days_of_change(store, period)
  visited = Set.of(days_of_change(survey.narrowed, period))
  for edit finding in kept { repeat_sightings(edit finding, days, visited) }

  var more = List<Finding>(), partly_tried = copy narrowed.partly_tried
  if not dropped.is_empty() {
    whole = run_trials(store, period, effort, survey)
    more = whole.findings
    partly_tried.add_all(whole.partly_tried)
  } else if not partly_tried.is_empty() and survey.has_overlap(store) {
    // Those rows also sway which mixes are sampled, and no overcharge may be lost by that.
    more = run_trials(store, period, effort, survey).findings
      .filter(finding => finding.cheaper == :shelf and survey.narrowed.confirms(finding.sample))
  }

  Audit { findings: in_report_order(kept + additions(more, kept, dropped)), partly_tried, survey }
}

pub fn run(store: Store, period: Period, effort: Effort, survey: Survey? = none) -> Audit {
  match survey {
    some(surveyed) => run_survey(store, period, effort, surveyed)
    none => run_trials(store, period, effort)
  }
}
