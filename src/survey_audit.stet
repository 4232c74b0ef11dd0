// Audits just the part of a store that was surveyed, for `--surveyed`.
//
// Auditing the kept rows alone isn't enough, because they may cover products in other aisles too.
// The rows that are set aside change those products' prices, and sway what's tried and who's
// blamed. So `run` has a step for each of the survey's promises, and the sections below follow it.
import ./audit { Audit, Draft }
import ./blame { AnyRow, Cause, Policy }
import ./books { Visit }
import ./efforts { Effort }
import ./findings { Finding }
import ./gaps { Candidate, Hearing }
import ./left_out { Evidence, Witness }
import ./owners
import ./pairing { Pairing }
import ./pairs { Pair, are_mirrored }
import ./receipts { ListingId, ProductId }
import ./scopes { Period, Scope }
import ./stores { RowId, Side, Store }
import ./surveys { Survey }
import ./trials { Trial }

type Job {
  store: read Store,  // with every row
  survey: read Survey,
  period: Period,
  effort: Effort,
  kept_scope: Scope,  // the days and cards of the kept rows
}

pub fn run(store: Store, period: Period, effort: Effort, survey: Survey) -> Audit {
  kept_scope = scopes.whole(survey.narrowed, period)
  job = Job { store, survey, period, effort, kept_scope }

  // 1. The audit runs as it would without the rows that are set aside.
  var draft = audit.run_every_trial(survey.narrowed, Pairing(survey.narrowed), kept_scope, effort)

  // 2. A basket's totals are the ones that the whole store charges.
  dropped = job.drop_wrong_totals(edit draft)
  job.cover_skipped_days(edit draft.found, kept_scope)  // This is for step 5.

  // 3. A kept row's fault isn't lost with a dropped finding, or with a basket that wasn't sampled.
  if not dropped.is_empty() {
    job.retry_dropped(edit draft, dropped)
  } else if not draft.partly_tried.is_empty() {
    job.retry_sampled(edit draft)
  }

  // 4. No overcharge that the whole audit shows on surveyed products is lost.
  job.restore_lost_overcharges(edit draft.found)

  // 5. A product is only listed as left out if it's really charged wrong.
  draft.put_in_report_order()
  draft.finish(store, witness: job)
}

// What a finding is about, whoever is blamed for it: the cheaper side's price or offers.
type Subject = price(Side, ProductId) | offer(RowId)

fn subjects_of(known: Evidence) -> List<Subject> {
  side = known.finding.cheaper
  match known.finding.cause {
    :regular_price(product, _, _) => [:price(side, product)]
    :unmatched(id) | :falls_short(id, _, _) => [:offer(RowId { side, id })]
    :not_combined(ids, _) => ids.map(id => Subject.offer(RowId { side, id }))
  }
}

// Whether a row that's set aside shares a product with one that's kept.
fn Job.has_overlap(self) -> Bool {
  kept = @survey.narrowed
  @survey.set_aside.any(row => {
    @store.listing(row).products
      .any(product => Side.all.any(side => not kept.book(side).covering(product).is_empty()))
  })
}

// Step 2: real totals.

// Takes out the findings whose totals the rows that are set aside would change, and returns them.
fn Job.drop_wrong_totals(self, edit draft: Draft) -> List<Evidence> {
  var dropped = List<Evidence>()
  for known in take replace(edit draft.found, []) {
    is_real = @store.confirms(known.finding.sample)
    if is_real { draft.found.push(known) } else { dropped.push(known) }
  }

  dropped
}

// Step 3: the kept rows, tried again beside all the others.

// Under this policy, a row that's set aside may honor a promise, but is never blamed.
type KeptRows { set_aside: read Set<RowId> }

fn KeptRows.has(self, side: Side, id: ListingId) -> Bool { not @set_aside.has(RowId { side, id }) }

fn KeptRows.may_answer(self, hearing: Hearing, candidate: Candidate) -> Bool {
  candidate.gaps.is_empty() or @has(hearing.side, candidate.id)
}

// Whether the candidate is a twin of the promised offer, with gaps that no other kept twin shares.
fn KeptRows.has_no_excuse(self, hearing: Hearing, candidate: Candidate) -> Bool {
  twins = hearing.pairing.twins_of(hearing.side, candidate.id)
  has_excuse = twins.any(twin => {
    twin != hearing.promise.offer.id
      and @has(hearing.side.other(), twin)
      and owners.shares_a_gap(hearing, candidate, twin)
  })

  twins.has(hearing.promise.offer.id) and not candidate.gaps.is_empty() and not has_excuse
}

KeptRows is Policy {
  // If the usual choice can't be blamed because it's set aside, then other rows that are set aside
  // can't speak for a kept twin either. Otherwise the offer would be said to have no counterpart,
  // though it has one with or without those rows.
  fn choose(self, hearing: Hearing, candidates: [Candidate]) -> Candidate? {
    usual = try AnyRow {}.choose(hearing, candidates)
    if @may_answer(hearing, usual) { return usual }

    kept = candidates.filter(candidate => @may_answer(hearing, candidate))
    AnyRow {}.choose(hearing, kept) else kept.first_where(candidate => {
      @has_no_excuse(hearing, candidate) and not owners.stands_for_price(hearing, candidate.id)
    })
  }

  // A stack that won't be reported mustn't hide one that would.
  fn may_blame_stack(self, side: Side, offers: [ListingId]) -> Bool {
    offers.all(id => @has(side, id))
  }
}

// Whether a trial of the whole store bears on the survey. `offers` are those that the plan has for
// it, of which a product's trial alone has none.
fn Job.is_worth_retrying(self, trial: Trial, offers: [RowId]) -> Bool {
  offers.is_empty()
    or offers.any(row => not @survey.set_aside.has(row))
    or trial.pairs.any(pair => @survey.products.has(pair.shelf.product))
}

// Whether a finding in the whole store is about a price or an offer that the kept rows give.
fn Job.is_about_kept_rows(self, finding: Finding) -> Bool {
  match finding.cause {
    :regular_price(product, _, _) => {
      visit = finding.sample.visit
      @survey.narrowed.shelf.regular_price(product, visit).price
        != @survey.narrowed.checkout.regular_price(product, visit).price
    }
    :unmatched(id) | :falls_short(id, _, _) =>
      not @survey.set_aside.has(RowId { side: finding.cheaper, id })
    :not_combined(_, _) => true  // `KeptRows` has seen to that.
  }
}

// Prices every row, but only finds fault for those that were kept.
fn Job.try_at_real_prices(self) -> Draft {
  var draft = audit.run_trials(
    @store,
    Pairing(@store),
    KeptRows { set_aside: @survey.set_aside },
    scopes.whole(@store, @period),
    @effort,
    (trial, offers) => @is_worth_retrying(trial, offers),
  )
  draft.found.retain(known => @is_about_kept_rows(known.finding))
  draft.partly_tried.remove_all(@survey.set_aside)
  draft
}

// Adds the findings of a retry that are news. The rows that are set aside can change who's blamed,
// so a subject isn't taken up again unless one of its findings was `dropped`.
fn add_news(edit found: List<Evidence>, retried: [Evidence], dropped: [Evidence]) {
  causes = Set.of(found.map(known => (known.finding.cheaper, known.finding.cause)))
  settled = Set.of(found.flat_map(subjects_of)).difference(Set.of(dropped.flat_map(subjects_of)))
  for new in retried {
    if causes.has((new.finding.cheaper, new.finding.cause)) { continue }
    if not subjects_of(new).any(subject => settled.has(subject)) { found.push(new) }
  }
}

// A fault whose finding was dropped may still show at the real prices, on that basket or another.
fn Job.retry_dropped(self, edit draft: Draft, dropped: [Evidence]) {
  retried = @try_at_real_prices()
  add_news(edit draft.found, retried.found, dropped)
  draft.partly_tried.add_all(retried.partly_tried)
}

// The rows that are set aside sway which mixes are sampled. So the whole store's samples may show
// an overcharge that the kept rows give by themselves, and that their own samples missed.
fn Job.retry_sampled(self, edit draft: Draft) {
  if not @has_overlap() { return }

  var retried = @try_at_real_prices()
  retried.found.retain(new => {
    new.finding.cheaper == :shelf and @survey.narrowed.confirms(new.finding.sample)
  })

  add_news(edit draft.found, retried.found, dropped: [])
}

// Step 4: the whole audit's overcharges on surveyed products.

fn Job.is_surveyed_overcharge(self, finding: Finding) -> Bool {
  finding.cheaper == :shelf and finding.sample.basket.all(product => @survey.products.has(product))
}

// Whether the finding is an overcharge on surveyed products, with that one's purchase or its cause.
fn Job.stands_in_for(self, finding: Finding, owed: Finding) -> Bool {
  is_same_purchase =
    finding.sample.basket == owed.sample.basket and finding.sample.visit == owed.sample.visit
  (is_same_purchase or finding.cause == owed.cause) and @is_surveyed_overcharge(finding)
}

// Whether any basket of the surveyed products among these could differ.
fn Job.has_surveyed_difference(self, pairs: [Pair]) -> Bool {
  not are_mirrored(pairs.filter(pair => @survey.products.has(pair.shelf.product)))
}

// Whether the whole audit may show an overcharge on surveyed products that the kept rows' doesn't.
// Cards count because they're tried in the order that the rows name them.
fn Job.may_have_lost_overcharges(self) -> Bool {
  cards = @survey.cards
  (@has_overlap() or @store.cards().filter(card => cards.has(card)) != cards)
    and @kept_scope.visits().any(visit => {
      @has_surveyed_difference(@survey.products.map(product => Pair(@store, product, visit)))
    })
}

// Drops each overcharge whose cause a whole audit of this period shows on a basket from outside the
// survey, because that one is smaller or comes first.
fn Job.drop_outranked(self, edit owed: List<Evidence>, pairing: Pairing, period: Period) {
  largest = owed.map(known => known.finding.sample.basket.size).max() else return
  var labeled = Set<ProductId>()
  for subject in owed.flat_map(subjects_of) {
    if subject is :offer(row) { labeled.add_all(@store.listing(row).products) }
  }

  scope = scopes.around(@store, pairing, period, labeled)
  var outranked = Set<Cause>()
  for rival in audit.run_every_trial(@store, pairing, scope, @effort.up_to(largest)).found {
    if rival.finding.cheaper == :shelf and not @is_surveyed_overcharge(rival.finding) {
      outranked.add(rival.finding.cause)
    }
  }

  owed.retain(known => not outranked.has(known.finding.cause))
}

// Returns the overcharges that the whole audit shows on surveyed products, and these findings
// don't. It only runs the trials that decide that, since other aisles may be slow.
fn Job.lost_overcharges(self, found: [Evidence]) -> List<Evidence> {
  pairing = Pairing(@store)
  scope = scopes.around(@store, pairing, @period, @survey.products)
  whole = audit.run_trials(@store, pairing, AnyRow {}, scope, @effort, (trial, _) => {
    @has_surveyed_difference(trial.pairs)
  })

  var lost = whole.found.filter(owed => {
    @is_surveyed_overcharge(owed.finding)
      and not found.any(known => @stands_in_for(known.finding, owed.finding))
  })

  // Most are outranked by their own day, which spares the rest of a long period.
  latest = lost.map(owed => owed.finding.sample.visit.date).max() else return []
  for last in Set.of([latest, @period.last]) {
    @drop_outranked(edit lost, pairing, Period { ..@period, last })
  }

  @cover_skipped_days(edit lost, scope)
  lost
}

// Where the whole audit blames a rule that's set aside, the kept rows answer for the same basket.
fn Job.reassign_blame(self, take owed: Evidence, kept_pairing: Pairing) -> Evidence {
  :falls_short(_, rule, _) = owed.finding.cause else return owed
  if not @survey.set_aside.has(RowId { side: :checkout, id: rule }) { return owed }
  again = findings.of_basket(@survey.narrowed, kept_pairing, owed.finding.sample, @effort)
    .map(finding => Evidence(finding))
  again.first_where(other => subjects_of(other) == subjects_of(owed))
    else again.first()
    else owed  // It's better to name that rule than to lose the overcharge.
}

// Adds an overcharge on surveyed products, in place of one with the same cause on other products.
fn Job.put_back(self, edit found: List<Evidence>, take lost: Evidence) {
  for edit known in found {
    if known.finding.cheaper != :shelf or known.finding.cause != lost.finding.cause { continue }
    if known.finding.sample.basket == lost.finding.sample.basket { return }
    if @is_surveyed_overcharge(known.finding) { continue }
    lost.add_sightings(known)
    known = lost
    return
  }

  found.push(lost)
}

fn Job.restore_lost_overcharges(self, edit found: List<Evidence>) {
  if not @may_have_lost_overcharges() { return }
  lost = @lost_overcharges(found)
  if lost.is_empty() { return }

  kept_pairing = Pairing(@survey.narrowed)
  for owed in take lost { @put_back(edit found, @reassign_blame(owed, kept_pairing)) }
}

// Step 5: the lists of left-out products.

// These were found in a scope that skips the days when only a row elsewhere changes. The real
// prices may show more that's left out on those days.
fn Job.cover_skipped_days(self, edit found: List<Evidence>, scope: Scope) {
  days = scopes.whole(@store, @period).days
  visited = Set.of(scope.days)
  for edit known in found { known.cover_skipped_days(days, visited) }
}

Job is Witness {
  // It has to be cheaper both with and without the rows that are set aside.
  fn is_cheaper(self, side: Side, basket: [ProductId], visit: Visit) -> Bool {
    @store.is_cheaper(side, basket, visit) and @survey.narrowed.is_cheaper(side, basket, visit)
  }

  // To the kept rows, a card that they don't name is no card.
  fn tried_as(self, visit: Visit) -> Visit {
    is_known = visit.card is some(card) and @survey.cards.has(card)
    if is_known { visit } else { Visit { date: visit.date } }
  }
}
