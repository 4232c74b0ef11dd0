// Runs the trials for every day and every kind of shopper, and keeps one finding for each cause.
import parallel
import ./blame { AnyRow, Cause, Policy }
import ./efforts { Effort }
import ./findings { Finding }
import ./left_out { Evidence, Witness }
import ./pairing { Pairing }
import ./scopes { Period, Scope }
import ./stores { RowId, Side, Store }
import ./trials { Trial }

pub data Audit {
  findings: List<Finding>,   // overcharges first, and the largest first
  partly_tried: Set<RowId>,  // offers for which some trial baskets weren't priced
}

// An audit whose findings don't have their lists of left-out products yet.
pub data Draft { found: List<Evidence>, partly_tried: Set<RowId> }

pub fn Draft.put_in_report_order(edit self) {
  @found.sort_by(known => (known.finding.cheaper != :shelf, -known.finding.sample.difference()))
}

pub fn Draft.finish(self, store: Store, witness: any Witness) -> Audit {
  Audit { findings: left_out.with_lists(store, @found, witness), partly_tried: @partly_tried }
}

// Runs those trials in the scope that are wanted, given the offers that the plan has for each.
pub fn run_trials(
  store: Store,
  pairing: Pairing,
  policy: any Policy,
  scope: Scope,
  effort: Effort,
  is_wanted: fn(Trial, [RowId]) -> Bool,
) -> Draft {
  var found = Map<(Side, Cause), Evidence>(), partly_tried = Set<RowId>()

  // Most trials are the same from one visit to the next. One that found something is still run
  // again, since its cause may be a card on one day and a date on another.
  var passed = Set<Trial>()
  for visit in scope.visits() {
    var due = List<MapEntry<Trial, List<RowId>>>()
    for key, value in take trials.plan(store, pairing, scope.products, visit) {
      if not passed.has(key) and is_wanted(key, value) { due.push(MapEntry { key, value }) }
    }

    results = parallel.map(due, entry => {
      findings.investigate(store, pairing, policy, entry.key, visit, effort)
    })

    for at, entry in take due {
      outcome = results[at]
      if not outcome.is_complete { partly_tried.extend(entry.value) }
      if outcome.findings.is_empty() { passed.add(take entry.key) }
      for finding in outcome.findings {
        evidence = Evidence(finding)
        found.get_or_insert((finding.cheaper, finding.cause), evidence).merge(evidence)
      }
    }
  }

  var draft = Draft { found: found.values(), partly_tried }
  draft.put_in_report_order()
  draft
}

pub fn run_every_trial(store: Store, pairing: Pairing, scope: Scope, effort: Effort) -> Draft {
  run_trials(store, pairing, AnyRow {}, scope, effort, (_, _) => true)
}

pub fn run(store: Store, period: Period, effort: Effort) -> Audit {
  draft = run_every_trial(store, Pairing(store), scopes.whole(store, period), effort)
  draft.finish(store, witness: store)
}
