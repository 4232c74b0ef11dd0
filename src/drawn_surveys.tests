// Surveys drawn stores, and checks the promises of survey_audit.stet against the model and the
// whole audit.
import random
import server/scenarios { CommandResult }
import ./audit { Audit, audit_of }
import ./cells { Choices, store_from }
import ./checks { accounts_for, all_baskets, blames_only_faults }
import ./deals { Deal }
import ./drawn { DrawnStore }
import ./efforts { Effort }
import ./findings { Finding }
import ./fixtures { Files }
import ./main { run_on }
import ./model { Row }
import ./printed { check_finding, findings_in, has_real_totals, purchase_in, row_in }
import ./receipts { Offer, ProductId }
import ./stores { Side }
import ./survey_audit { survey_of }

test "a survey reports each overcharge on a basket of its products" (seed: u64) {
  set_time_limit(120s)

  var rng = random.new(seed)
  rows = drawn.faulty_store(edit rng, rng.below(6), has_parts: each(false, true))
  store = rows.write(edit rng).load()
  surveyed = rows.draw_survey(edit rng)
  audit = survey_of(store, surveyed, Effort { max_items: 4 })
  expect blames_only_faults(audit, rows)
  for basket in all_baskets(4).filter(basket => basket.all(product => surveyed.has(product))) {
    for shopper in drawn.all_shoppers() {
      purchase = store.compare(basket, drawn.visit_of(shopper))
      if purchase.cheaper_side() == :shelf { expect accounts_for(audit, rows, purchase, shopper) }
    }
  }
}

// These make files that have little in common, but overlap a lot.
const tangled: Choices = Map.of_pairs([
  (:products, ["A", "A", "B", "C", "A;B", "A;C", "B;C", "all"]),
  (:offer, ["bogo", "bogo", "half price", "2 for $3", "25% off", "25% off"]),
  (:limit, ["", "", "", "", "1"]),
  (:layer, ["", "", "", "2"]),
  (:loyalty, ["", "", "", "silver", "gold;silver"]),
  (:starts, ["", "", "", "", "2027-01-03"]),
])

fn overcharges_on(audit: Audit, products: [ProductId]) -> List<Finding> {
  audit.findings.filter(finding => {
    finding.cheaper == :shelf and finding.sample.basket.all(product => products.has(product))
  })
}

test "a survey shows each of the whole audit's overcharges on its products, or one like it" (
  seed: u64,
) {
  set_time_limit(120s)

  var rng = random.new(seed)
  sheets = Side.all.map(_ => cells.draw_rows(edit rng, tangled, rng.between(1, 3)))
  store = store_from(sheets[0], sheets[1])
  effort = Effort { max_items: 3, max_baskets: drawn.pick(edit rng, [1, 1000]) }
  whole = audit_of(store, effort)
  for surveyed in [List<ProductId>.filled(1, 1), [2], [1, 2], [1, 2, 3], [0, 3]] {
    audit = survey_of(store, surveyed, effort)
    for owed in overcharges_on(whole, surveyed) {
      expect overcharges_on(audit, surveyed)
        .any(shown => shown.sample.basket == owed.sample.basket or shown.cause == owed.cause)
    }

    // It still has real totals, and blames no row that's set aside.
    for finding in audit.findings {
      expect store.confirms(finding.sample)
      if finding.cause is :falls_short(_, counterpart, _) {
        blamed = store.book(finding.cheaper.other()).listings[counterpart]
        expect surveyed.any(product => blamed.products.has(product))
      }
    }
  }
}

const three_days = "audit p l r --on 2027-01-01 --through 2027-01-03 --max-items 4"

// A drawn store, and what the command printed for a survey of some of its products.
type PrintedSurvey {
  rows: DrawnStore,
  files: Files,
  products: List<ProductId>,
  outcome: CommandResult,
}

fn print_survey(edit rng: random.Rng, take rows: DrawnStore) -> PrintedSurvey {
  files = rows.write(edit rng)
  products = rows.draw_survey(edit rng)
  list = products.map(product => "P{product}").join(";")
  PrintedSurvey {
    outcome: run_on(files, "{three_days} --surveyed '{list}'"),
    rows,
    files,
    products,
  }
}

fn print_drawn_surveys(seed: u64, has_parts: Bool) -> List<PrintedSurvey> {
  var rng = random.new(seed)
  List.filled_by(5, _ => {
    rows = drawn.faulty_store(edit rng, 5, has_parts)
    print_survey(edit rng, rows)
  })
}

fn PrintedSurvey.check_totals(self) {
  for finding in findings_in(@outcome.stdout) { _ = check_finding(@rows, @files, finding) }
}

test "each of a survey's baskets comes to its two printed totals" (seed: u64) with scenarios {
  set_time_limit(120s)

  for survey in print_drawn_surveys(seed, has_parts: each(false, true)) { survey.check_totals() }
}

// Returns the line that the report has to have.
fn PrintedSurvey.count_line(self) -> Text {
  labels = @rows.outside(:shelf, @products).size.with_noun("label")
  rules = @rows.outside(:checkout, @products).size.with_noun("rule")
  "Set aside {labels} and {rules} outside the survey.\n"
}

fn PrintedSurvey.check_counts(self) {
  (before, after) = @outcome.stdout.cut_text(@count_line())
  expect after is not none and before.lines().last()?.starts_with("Found ") == true
}

test "a survey counts the rows that it sets aside" (seed: u64) with scenarios {
  set_time_limit(120s)

  for survey in print_drawn_surveys(seed, has_parts: each(false, true)) { survey.check_counts() }
}

// A list of the products that are left out loses any that the store really charges right.
fn without_lists(report: Str) -> List<Text> {
  report.lines().map(line => Text(line.cut_text(" leaves out ").0))
}

fn is_overcharge_on(finding: Str, products: [ProductId]) -> Bool {
  (basket, _) = purchase_in(row_in(finding, "basket"))
  finding.starts_with("Over") and basket.all(product => products.has(product))
}

// Returns who's blamed, without the amount, the day or the products that are left out.
fn blame_in(finding: Str) -> List<Text> {
  (rows, _) = finding.cut_text("\n  basket")
  without_lists(rows.cut_text(": ").1 else "").map(line => Text(line.cut_text(" run on ").0))
}

// Returns the findings of one report that the other lacks, whatever their lists.
fn findings_beyond(outcome: CommandResult, other: CommandResult) -> List<Text> {
  known = findings_in(other.stdout).map(finding => without_lists(finding))
  findings_in(outcome.stdout).filter(finding => not known.has(without_lists(finding)))
}

// Audits files that lack the rows outside the survey.
fn PrintedSurvey.audit_kept_rows(self) -> CommandResult {
  labels = drawn.without_rows(@files.labels, @rows.outside(:shelf, @products))
  rules = drawn.without_rows(@files.rules, @rows.outside(:checkout, @products))
  run_on(Files { ..@files, labels, rules }, three_days)
}

fn PrintedSurvey.check_is_same_as(self, plain: CommandResult) {
  expect without_lists(@outcome.stdout.replace(@count_line(), "")) == without_lists(plain.stdout)
  expect @outcome.exit_code == plain.exit_code
}

// The audit of the kept rows may miss an overcharge that the whole store's finds on surveyed
// products, or on any if it's cut short.
fn PrintedSurvey.check_adds_only_overcharges(self, plain: CommandResult) {
  extra = findings_beyond(@outcome, plain)
  whole = run_on(@files, three_days).stdout
  owed = extra.filter(finding => is_overcharge_on(finding, @products))
  expect owed == extra or plain.stdout.contains("Only some baskets")
  expect extra.all(
    finding => finding.starts_with("Over") and whole.contains(row_in(finding, "basket"))
  )

  // A finding only gives way to one on surveyed products that has the same cause.
  replaced = findings_beyond(plain, @outcome)
  expect replaced.all(finding => {
    not is_overcharge_on(finding, @products)
      and owed.any(other => blame_in(other) == blame_in(finding))
  })

  expect findings_in(@outcome.stdout).size
    == findings_in(plain.stdout).size + extra.size - replaced.size
  expect @outcome.stdout.cut_text(@count_line()).1 is some(rest) and plain.stdout.ends_with(rest)
}

// The two can only be compared if the kept rows alone give the totals that the store charges.
fn PrintedSurvey.check_against_kept_rows(self) {
  plain = @audit_kept_rows()
  if not findings_in(plain.stdout).all(finding => has_real_totals(@rows, finding)) { return }

  if findings_beyond(@outcome, plain).is_empty() {
    @check_is_same_as(plain)
  } else {
    @check_adds_only_overcharges(plain)
  }
}

test "a survey is the audit of its rows alone, if that one's totals are real" (seed: u64)
    with scenarios {
  set_time_limit(120s)

  for survey in print_drawn_surveys(seed, has_parts: each(false, true)) {
    survey.check_against_kept_rows()
  }
}

test "a survey is the audit of its rows alone, plus what that would lose" with scenarios {
  var rng = random.new(each(0..8))
  offer = Offer { id: 0, deal: Deal { quantity: 1, reward: :save(0.50) } }
  label = Row { products: [0, 1], terms: :offer(offer) }
  rule = Row { ..label, products: [0], cards: ["gold"] }
  survey = print_survey(edit rng, DrawnStore { prices: [2, 2], labels: [label], rules: [rule] })
  survey.check_totals()
  survey.check_counts()
  survey.check_against_kept_rows()
}
