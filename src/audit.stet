// Runs the trials for every day and every kind of shopper, and keeps one finding for each cause.
import parallel
import ./books { Visit }
import ./efforts { Effort }
import ./findings { Cause, Finding }
import ./pairing { Pairing }
import ./pricing
import ./receipts { ListingId, ProductId }
import ./scopes { Period, Scope }
import ./stores { RowId, Side, Store }
import ./surveys { Survey }
import ./trials { Trial }

pub data Audit {
  findings: List<Finding>,   // overcharges first, and the largest first
  partly_tried: Set<RowId>,  // offers for which some trial baskets weren't priced
  survey: Survey? = none,    // if just part of the store was audited
}

pub fn Audit.is_set_aside(self, side: Side, id: ListingId) -> Bool {
  @survey is some(survey) and survey.set_aside.has(RowId { side, id })
}

// Whether this basket costs less on that side, or may do so.
fn differs(store: Store, cheaper: Side, basket: [ProductId], visit: Visit) -> Bool {
  comparison = store.compare(basket, visit) catch pricing.TooManyChoices(_) { return true }
  comparison.cheaper_side() == cheaper
}

// In a survey, it has to differ both with and without the rows that were set aside.
fn Audit.shows(self, store: Store, cheaper: Side, basket: [ProductId], visit: Visit) -> Bool {
  if not differs(store, cheaper, basket, visit) { return false }
  survey = @survey else return true
  differs(survey.narrowed, cheaper, basket, visit)
}

fn Audit.narrow_visit(self, visit: Visit) -> Visit { @survey?.narrow_visit(visit) else visit }

// Returns, for each visit, the counterparts that fall short of the offer on products that they
// have.
fn Audit.other_faults(self, cheaper: Side, offer: ListingId) -> Map<Visit, List<ListingId>> {
  var faults = Map<Visit, List<ListingId>>()
  for other in @findings {
    :falls_short(its_offer, counterpart, gap) = other.cause else continue
    if other.cheaper != cheaper or its_offer != offer or gap == :products { continue }
    for visit, _ in other.sightings {
      faults.get_or_insert(@narrow_visit(visit), []).push(counterpart)
    }
  }

  faults
}

// Returns the offer's products that its counterpart lacks. A multi-buy needs them all in one place,
// so that they mix. Any other offer only needs those that, on some visit, are charged differently
// and have no finding of their own.
pub fn Audit.left_out(
  self,
  store: Store,
  finding: Finding,
  offer: ListingId,
  counterpart: ListingId,
) -> List<ProductId> {
  cheaper = finding.cheaper
  listing = store.book(cheaper).listings[offer]
  dearer = store.book(cheaper.other())
  lacking = listing.products.difference(dearer.listings[counterpart].products)
  if listing.is_multibuy() { return lacking.keys() }

  faults = @other_faults(cheaper, offer)
  var listed = Set.of(finding.sample.basket)
  for visit, samples in finding.sightings {
    if listed.has_all(lacking) { break }

    var explained = Set<ProductId>()
    if faults.get(@narrow_visit(visit)) is some(ids) {
      for id in ids { explained.add_all(dearer.listings[id].products) }
    }

    for sample in samples {
      // Only in a survey can a sample be right at the real prices. A larger one then takes over.
      is_real = @shows(store, cheaper, sample, visit)
      if is_real { listed.extend(sample) }
      rest =
        lacking.keys().filter(product => not listed.has(product) and not explained.has(product))
      shown = parallel.map(rest, product => {
        alone = List.filled(sample.size, product)
        mixed = sample.map(unit => if lacking.has(unit) { product } else { unit })
        @shows(store, cheaper, alone, visit)
          or (mixed != alone and @shows(store, cheaper, mixed, visit))
      })

      for at, product in rest {
        if shown[at] { listed.add(product) }
      }

      if is_real { break }
    }
  }

  lacking.keys().filter(product => listed.has(product))
}

fn in_report_order(found: [Finding]) -> List<Finding> {
  found.sorted_by(finding => (finding.cheaper != :shelf, -finding.sample.difference()))
}

// Runs those trials in the scope that are wanted, given the offers that called for each.
fn run_trials(
  store: Store,
  pairing: Pairing,
  scope: Scope,
  effort: Effort,
  is_wanted: fn(Trial, [RowId]) -> Bool,
) -> Audit {
  var found = Map<(Side, Cause), Finding>(), partly_tried = Set<RowId>()

  // Most trials are the same from one visit to the next. One that found something is still run
  // again, since its cause may be a card on one day and a date on another.
  var passed = Set<Trial>()
  for visit in scope.visits() {
    var due = List<MapEntry<Trial, List<RowId>>>()
    for key, value in take trials.plan(store, pairing, scope.products, visit) {
      if not passed.has(key) and is_wanted(key, value) { due.push(MapEntry { key, value }) }
    }

    results =
      parallel.map(due, entry => findings.investigate(store, pairing, entry.key, visit, effort))
    for at, entry in take due {
      outcome = results[at]
      if not outcome.is_complete { partly_tried.extend(entry.value) }
      if outcome.findings.is_empty() { passed.add(take entry.key) }
      for finding in outcome.findings {
        found.get_or_insert((finding.cheaper, finding.cause), finding).merge(finding)
      }
    }
  }

  Audit { findings: in_report_order(found.values()), partly_tried }
}

fn run_all(store: Store, scope: Scope, effort: Effort) -> Audit {
  run_trials(store, Pairing(store), scope, effort, (_, _) => true)
}

// Prices every row, but only finds fault for those that the survey kept.
fn run_kept(store: Store, period: Period, effort: Effort, survey: Survey) -> Audit {
  pairing = Pairing(store, survey.set_aside)
  scope = scopes.whole(store, period)
  var audit = run_trials(store, pairing, scope, effort, (trial, rows) => survey.needs(trial, rows))
  audit.findings.retain(finding => survey.reports(finding))
  audit.partly_tried.remove_all(survey.set_aside)
  audit
}

// What a finding is about, whoever is blamed for it: the cheaper side's price or offers.
type Subject = price(Side, ProductId) | offer(RowId)

fn subjects_of(finding: Finding) -> List<Subject> {
  match finding.cause {
    :regular_price(product, _, _) => [:price(finding.cheaper, product)]
    :unmatched(id) | :falls_short(id, _, _) => [:offer(RowId { side: finding.cheaper, id })]
    :not_combined(ids, _) => ids.map(id => Subject.offer(RowId { side: finding.cheaper, id }))
  }
}

// Returns the findings in `more` that add to those that were `kept`. The rows that are set aside
// can change who's blamed, so a subject isn't taken up again unless one of its findings was
// `dropped`.
fn additions(more: [Finding], kept: [Finding], dropped: [Finding]) -> List<Finding> {
  causes = Set.of(kept.map(finding => (finding.cheaper, finding.cause)))
  settled = Set.of(kept.flat_map(subjects_of)).difference(Set.of(dropped.flat_map(subjects_of)))
  more.filter(finding => {
    not causes.has((finding.cheaper, finding.cause))
      and not subjects_of(finding).any(subject => settled.has(subject))
  })
}

// A survey's scope skips the days when only a row elsewhere changes, but the real prices may then
// show more that's left out. So each sighting is repeated on those days, up to the next visit.
fn repeat_sightings(edit found: List<Finding>, store: Store, period: Period, scope: Scope) {
  days = scopes.whole(store, period).days
  visited = Set.of(scope.days)
  for edit finding in found {
    for visit, baskets in copy finding.sightings {
      for date in days[days.partition_point(day => day <= visit.date)..] {
        if visited.has(date) { break }
        finding.sightings[Visit { ..visit, date }] = baskets
      }
    }
  }
}

// Drops each overcharge whose cause an audit of the period shows on a basket from outside the
// survey, because that one is smaller or comes first.
fn drop_outranked(
  edit found: List<Finding>,
  store: Store,
  pairing: Pairing,
  period: Period,
  effort: Effort,
  survey: Survey,
) {
  largest = found.map(finding => finding.sample.basket.size).max() else return
  var labeled = Set<ProductId>()
  for subject in found.flat_map(subjects_of) {
    if subject is :offer(row) { labeled.add_all(store.listing(row).products) }
  }

  scope = scopes.around(store, pairing, period, labeled)
  rivals = run_trials(store, pairing, scope, effort.up_to(largest), (_, _) => true).findings
    .filter(rival => rival.cheaper == :shelf and not survey.includes(rival))
  found.retain(finding => not rivals.any(rival => rival.cause == finding.cause))
}

// Returns the overcharges that the whole audit shows on surveyed products, and these findings
// don't. It only runs the trials that decide that, since other aisles may be slow.
fn lost_overcharges(
  store: Store,
  period: Period,
  effort: Effort,
  survey: Survey,
  found: [Finding],
) -> List<Finding> {
  pairing = Pairing(store)
  scope = scopes.around(store, pairing, period, survey.products)
  audit = run_trials(store, pairing, scope, effort, (trial, _) => survey.may_differ(trial.pairs))
  var lost = audit.findings.filter(owed => survey.includes(owed) and not survey.shows(found, owed))

  // Most are outranked by their own day, which spares the rest of a long period.
  latest = lost.map(finding => finding.sample.visit.date).max() else return []
  for last in Set.of([latest, period.last]) {
    drop_outranked(edit lost, store, pairing, Period { ..period, last }, effort, survey)
  }

  repeat_sightings(edit lost, store, period, scope)
  lost
}

// Where the whole audit blames a rule that's set aside, the kept rows answer for the same basket.
fn blame_kept_rows(lost: [Finding], effort: Effort, survey: Survey) -> List<Finding> {
  if lost.is_empty() { return [] }

  pairing = Pairing(survey.narrowed)
  lost.map(finding => {
    :falls_short(_, rule, _) = finding.cause else return finding
    if not survey.set_aside.has(RowId { side: :checkout, id: rule }) { return finding }
    again = findings.of_basket(survey.narrowed, pairing, finding.sample, effort)
    again.first_where(other => subjects_of(other) == subjects_of(finding))
      else again.first()
      else finding  // It's better to name that rule than to lose the overcharge.
  })
}

// Adds an overcharge on surveyed products, in place of one with the same cause on other products.
fn restore(edit found: List<Finding>, take lost: Finding, survey: Survey) {
  for edit known in found {
    if known.cheaper != :shelf or known.cause != lost.cause { continue }
    if known.sample.basket == lost.sample.basket { return }
    if survey.includes(known) { continue }
    lost.add_sightings(known)
    known = lost
    return
  }

  found.push(lost)
}

// Audits the store without the rows that are set aside. But a row that's kept may cover products
// elsewhere, whose prices those rows change. If that gave a finding a total that the store doesn't
// charge, it's dropped, and the kept rows are tried again at the real prices. Last, whatever the
// whole audit shows on surveyed products is put back if it's missing.
fn run_survey(store: Store, period: Period, effort: Effort, survey: Survey) -> Audit {
  scope = scopes.whole(survey.narrowed, period)
  narrowed = run_all(survey.narrowed, scope, effort)
  var kept = List<Finding>(), dropped = List<Finding>()
  for finding in narrowed.findings {
    if store.confirms(finding.sample) { kept.push(finding) } else { dropped.push(finding) }
  }

  repeat_sightings(edit kept, store, period, scope)

  var more = List<Finding>(), partly_tried = copy narrowed.partly_tried
  if not dropped.is_empty() {
    whole = run_kept(store, period, effort, survey)
    more = whole.findings
    partly_tried.add_all(whole.partly_tried)
  } else if not partly_tried.is_empty() and survey.has_overlap(store) {
    // Those rows also sway which mixes are sampled, and no overcharge may be lost by that.
    more = run_kept(store, period, effort, survey).findings
      .filter(finding => finding.cheaper == :shelf and survey.narrowed.confirms(finding.sample))
  }

  var found = kept + additions(more, kept, dropped)
  if survey.may_lose(store, scope.visits()) {
    lost = lost_overcharges(store, period, effort, survey, found)
    for finding in blame_kept_rows(lost, effort, survey) { restore(edit found, finding, survey) }
  }

  Audit { findings: in_report_order(found), partly_tried, survey }
}

pub fn run(store: Store, period: Period, effort: Effort, survey: Survey? = none) -> Audit {
  match survey {
    some(surveyed) => run_survey(store, period, effort, surveyed)
    none => run_all(store, scopes.whole(store, period), effort)
  }
}
