// Runs the trials for every day and every kind of shopper, and keeps one finding for each cause.
import parallel
import ./blame { Cause }
import ./books { Visit }
import ./efforts { Effort }
import ./findings { Finding }
import ./left_out { Evidence, Witness }
import ./pairing { Pairing }
import ./receipts { ListingId, ProductId }
import ./scopes { Period, Scope }
import ./stores { RowId, Side, Store }
import ./surveys { Survey }
import ./trials { Trial }

pub data Audit {
  findings: List<Finding>,   // overcharges first, and the largest first
  partly_tried: Set<RowId>,  // offers for which some trial baskets weren't priced
  survey: Survey? = none,    // if just part of the store was audited
}

pub fn Audit.is_set_aside(self, side: Side, id: ListingId) -> Bool {
  @survey is some(survey) and survey.set_aside.has(RowId { side, id })
}

// What some trials have found, before the lists of left-out products are made.
data Draft { found: List<Evidence>, partly_tried: Set<RowId> }

fn in_report_order(take found: List<Evidence>) -> List<Evidence> {
  found.sort_by(known => (known.finding.cheaper != :shelf, -known.finding.sample.difference()))
  found
}

// Runs those trials in the scope that are wanted, given the offers that called for each.
fn run_trials(
  store: Store,
  pairing: Pairing,
  scope: Scope,
  effort: Effort,
  is_wanted: fn(Trial, [RowId]) -> Bool,
) -> Draft {
  var found = Map<(Side, Cause), Evidence>(), partly_tried = Set<RowId>()

  // Most trials are the same from one visit to the next. One that found something is still run
  // again, since its cause may be a card on one day and a date on another.
  var passed = Set<Trial>()
  for visit in scope.visits() {
    var due = List<MapEntry<Trial, List<RowId>>>()
    for key, value in take trials.plan(store, pairing, scope.products, visit) {
      if not passed.has(key) and is_wanted(key, value) { due.push(MapEntry { key, value }) }
    }

    results =
      parallel.map(due, entry => findings.investigate(store, pairing, entry.key, visit, effort))
    for at, entry in take due {
      outcome = results[at]
      if not outcome.is_complete { partly_tried.extend(entry.value) }
      if outcome.findings.is_empty() { passed.add(take entry.key) }
      for finding in outcome.findings {
        evidence = Evidence(finding)
        found.get_or_insert((finding.cheaper, finding.cause), evidence).merge(evidence)
      }
    }
  }

  Draft { found: in_report_order(found.values()), partly_tried }
}

fn run_all(store: Store, scope: Scope, effort: Effort) -> Draft {
  run_trials(store, Pairing(store), scope, effort, (_, _) => true)
}

// Prices every row, but only finds fault for those that the survey kept.
fn run_kept(store: Store, period: Period, effort: Effort, survey: Survey) -> Draft {
  pairing = Pairing(store, survey.set_aside)
  scope = scopes.whole(store, period)
  var draft = run_trials(store, pairing, scope, effort, (trial, rows) => survey.needs(trial, rows))
  draft.found.retain(known => survey.reports(known.finding))
  draft.partly_tried.remove_all(survey.set_aside)
  draft
}

// What a finding is about, whoever is blamed for it: the cheaper side's price or offers.
type Subject = price(Side, ProductId) | offer(RowId)

fn subjects_of(known: Evidence) -> List<Subject> {
  finding = known.finding
  match finding.cause {
    :regular_price(product, _, _) => [:price(finding.cheaper, product)]
    :unmatched(id) | :falls_short(id, _, _) => [:offer(RowId { side: finding.cheaper, id })]
    :not_combined(ids, _) => ids.map(id => Subject.offer(RowId { side: finding.cheaper, id }))
  }
}

// Returns the findings in `more` that add to those that were `kept`. The rows that are set aside
// can change who's blamed, so a subject isn't taken up again unless one of its findings was
// `dropped`.
fn additions(more: [Evidence], kept: [Evidence], dropped: [Evidence]) -> List<Evidence> {
  causes = Set.of(kept.map(known => (known.finding.cheaper, known.finding.cause)))
  settled = Set.of(kept.flat_map(subjects_of)).difference(Set.of(dropped.flat_map(subjects_of)))
  more.filter(new => {
    not causes.has((new.finding.cheaper, new.finding.cause))
      and not subjects_of(new).any(subject => settled.has(subject))
  })
}

// A survey's scope skips the days when only a row elsewhere changes, but the real prices may then
// show more that's left out.
fn cover_skipped_days(edit found: List<Evidence>, store: Store, period: Period, scope: Scope) {
  days = scopes.whole(store, period).days
  visited = Set.of(scope.days)
  for edit known in found { known.cover_skipped_days(days, visited) }
}

// Drops each overcharge whose cause an audit of the period shows on a basket from outside the
// survey, because that one is smaller or comes first.
fn drop_outranked(
  edit found: List<Evidence>,
  store: Store,
  pairing: Pairing,
  period: Period,
  effort: Effort,
  survey: Survey,
) {
  largest = found.map(known => known.finding.sample.basket.size).max() else return
  var labeled = Set<ProductId>()
  for subject in found.flat_map(subjects_of) {
    if subject is :offer(row) { labeled.add_all(store.listing(row).products) }
  }

  scope = scopes.around(store, pairing, period, labeled)
  rivals = run_trials(store, pairing, scope, effort.up_to(largest), (_, _) => true).found
    .filter(rival => rival.finding.cheaper == :shelf and not survey.includes(rival.finding))
  found.retain(known => not rivals.any(rival => rival.finding.cause == known.finding.cause))
}

// Returns the overcharges that the whole audit shows on surveyed products, and these findings
// don't. It only runs the trials that decide that, since other aisles may be slow.
fn lost_overcharges(
  store: Store,
  period: Period,
  effort: Effort,
  survey: Survey,
  found: [Evidence],
) -> List<Evidence> {
  pairing = Pairing(store)
  scope = scopes.around(store, pairing, period, survey.products)
  draft = run_trials(store, pairing, scope, effort, (trial, _) => survey.may_differ(trial.pairs))
  var lost = draft.found.filter(owed => {
    survey.includes(owed.finding)
      and not found.any(known => survey.shows(known.finding, owed.finding))
  })

  // Most are outranked by their own day, which spares the rest of a long period.
  latest = lost.map(known => known.finding.sample.visit.date).max() else return []
  for last in Set.of([latest, period.last]) {
    drop_outranked(edit lost, store, pairing, Period { ..period, last }, effort, survey)
  }

  cover_skipped_days(edit lost, store, period, scope)
  lost
}

// Where the whole audit blames a rule that's set aside, the kept rows answer for the same basket.
fn blame_kept_rows(lost: [Evidence], effort: Effort, survey: Survey) -> List<Evidence> {
  if lost.is_empty() { return [] }

  pairing = Pairing(survey.narrowed)
  lost.map(owed => {
    :falls_short(_, rule, _) = owed.finding.cause else return owed
    if not survey.set_aside.has(RowId { side: :checkout, id: rule }) { return owed }
    again = findings.of_basket(survey.narrowed, pairing, owed.finding.sample, effort)
      .map(finding => Evidence(finding))
    again.first_where(other => subjects_of(other) == subjects_of(owed))
      else again.first()
      else owed  // It's better to name that rule than to lose the overcharge.
  })
}

// Adds an overcharge on surveyed products, in place of one with the same cause on other products.
fn restore(edit found: List<Evidence>, take lost: Evidence, survey: Survey) {
  for edit known in found {
    if known.finding.cheaper != :shelf or known.finding.cause != lost.finding.cause { continue }
    if known.finding.sample.basket == lost.finding.sample.basket { return }
    if survey.includes(known.finding) { continue }
    lost.add_sightings(known)
    known = lost
    return
  }

  found.push(lost)
}

// A survey only lists a product that's charged wrong both with and without the rows that were set
// aside.
type BothStores { store: read Store, survey: read Survey }

BothStores is Witness {
  fn is_cheaper(self, side: Side, basket: [ProductId], visit: Visit) -> Bool {
    @store.is_cheaper(side, basket, visit) and @survey.narrowed.is_cheaper(side, basket, visit)
  }

  fn tried_as(self, visit: Visit) -> Visit { @survey.narrow_visit(visit) }
}

// Audits the store without the rows that are set aside. But a row that's kept may cover products
// elsewhere, whose prices those rows change. If that gave a finding a total that the store doesn't
// charge, it's dropped, and the kept rows are tried again at the real prices. Last, whatever the
// whole audit shows on surveyed products is put back if it's missing.
fn run_survey(store: Store, period: Period, effort: Effort, survey: Survey) -> Audit {
  scope = scopes.whole(survey.narrowed, period)
  narrowed = run_all(survey.narrowed, scope, effort)
  var kept = List<Evidence>(), dropped = List<Evidence>()
  for known in narrowed.found {
    if store.confirms(known.finding.sample) { kept.push(known) } else { dropped.push(known) }
  }

  cover_skipped_days(edit kept, store, period, scope)

  var more = List<Evidence>(), partly_tried = copy narrowed.partly_tried
  if not dropped.is_empty() {
    whole = run_kept(store, period, effort, survey)
    more = whole.found
    partly_tried.add_all(whole.partly_tried)
  } else if not partly_tried.is_empty() and survey.has_overlap(store) {
    // Those rows also sway which mixes are sampled, and no overcharge may be lost by that.
    more = run_kept(store, period, effort, survey).found
      .filter(new => new.finding.cheaper == :shelf and survey.narrowed.confirms(new.finding.sample))
  }

  var found = kept + additions(more, kept, dropped)
  if survey.may_lose(store, scope.visits()) {
    lost = lost_overcharges(store, period, effort, survey, found)
    for owed in blame_kept_rows(lost, effort, survey) { restore(edit found, owed, survey) }
  }

  listed = left_out.with_lists(store, in_report_order(found), BothStores { store, survey })
  Audit { findings: listed, partly_tried, survey }
}

pub fn run(store: Store, period: Period, effort: Effort, survey: Survey? = none) -> Audit {
  if survey is some(surveyed) { return run_survey(store, period, effort, surveyed) }

  Draft { found, partly_tried } = run_all(store, scopes.whole(store, period), effort)
  Audit { findings: left_out.with_lists(store, found, store), partly_tried }
}
