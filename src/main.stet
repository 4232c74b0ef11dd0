// The command line. This is the only module that reads files or prints.
import cli
import io
import system
import time { Date }
import unicode
import zone
import ./audit
import ./books { Visit }
import ./catalog
import ./efforts { Effort }
import ./listings
import ./pricing
import ./receipts { ProductId }
import ./report
import ./scopes { Period }
import ./sheets { InvalidSheet }
import ./stores { Side, Store }
import ./survey_audit
import ./surveys { Survey }

// Compares the offers on a supermarket's shelves with the rules of its checkout.
type Command =
  // list each disagreement, with a basket that shows it
  | audit(products: cli.File, labels: cli.File, rules: cli.File, AuditOptions)
  // price one basket both ways
  | price(products: cli.File, labels: cli.File, rules: cli.File, skus: Skus, PriceOptions)

type Skus = List<Text> where it.size > 0

type Count = Int where it >= 1, "must be at least 1"

data AuditOptions {
  on: Date?,             // the day to check, as in 2027-01-31 (default: today)
  through: Date?,        // also check each later day up to this one
  surveyed: List<Text>,  // set aside rows that cover none of these products, as in "dairy; bakery"
  max_items: Count?,     // the most units in a trial basket (default: 24, or 100 for a bulk offer)
  // an offer's baskets are sampled past this many
  max_baskets: Count = efforts.default_max_baskets,
  max_work: Count = efforts.default_max_work,  // or once one takes this many steps to price
}

data PriceOptions {
  on: Date?,    // the day of the purchase, as in 2027-01-31 (default: today)
  card: Text?,  // the shopper's loyalty card (default: none)
}

Command is cli.Cli

AuditOptions is cli.Cli {
  on as "--on DATE", through as "--through DATE", surveyed as "--surveyed LIST"
}

PriceOptions is cli.Cli { on as "--on DATE", card as "--card NAME" }

// Why no answer could be given.
type Refusal { message: Text }

table Verdict | exit_code: u8 {
  agrees      | 0
  disagrees   | 1
  unfinished  | 3
}

type Outcome { output: Text, verdict: Verdict }

fn load<T: Owned>(file: cli.File, parse: fn(Str) -> T fails InvalidSheet) -> T {
  text = io.read_text(file.path()) catch error { fail Refusal { message: "{error.unquoted()}" } }
  parse(text) catch invalid {
    fail Refusal { message: "{file.setting()}:{invalid.line_number}: {invalid.message}" }
  }
}

fn load_store(products: cli.File, labels: cli.File, rules: cli.File) -> Store {
  stocked = load(products, catalog.parse)
  shelf = load(labels, text => listings.parse(text, stocked))
  checkout = load(rules, text => listings.parse(text, stocked))
  Store { catalog: stocked, shelf, checkout }
}

fn today() -> Date {
  local = zone.local(system.time_zone()) catch error {
    fail Refusal { message: "can't tell today's date, so pass --on: {error}" }
  }

  local.to_local(Clock.now()).date
}

fn verdict_of(audited: audit.Audit) -> Verdict {
  if not audited.findings.is_empty() { return :disagrees }
  if audited.partly_tried.is_empty() { :agrees } else { :unfinished }
}

// Returns none if no list is given, since the whole store is then audited.
fn survey_of(store: Store, lists: [Text]) -> Survey? {
  if lists.is_empty() { return none }

  var products = Set<ProductId>()
  for list in lists {
    products.add_all(listings.parse_plain_list(list, store.catalog) catch invalid {
      fail Refusal { message: "--surveyed: {invalid.message}" }
    })
  }

  Survey(store, products)
}

fn audit_store(store: Store, options: AuditOptions) -> Outcome {
  first = options.on else today()
  last = options.through else first
  if last < first { fail Refusal { message: "--through is before {first}" } }

  period = Period { first, last }
  effort = Effort {
    max_items: options.max_items,
    max_baskets: options.max_baskets,
    max_work: options.max_work,
  }

  survey = survey_of(store, options.surveyed)
  audited = match survey {
    none => audit.run(store, period, effort)
    some(surveyed) => survey_audit.run(store, period, effort, surveyed)
  }

  Outcome {
    output: report.of_audit(store, period, audited, survey?.set_aside),
    verdict: verdict_of(audited),
  }
}

fn known_card(store: Store, name: Str) -> Text {
  card = unicode.name_key(name)
  if not store.cards().has(card) {
    fail Refusal { message: "no label or rule mentions the card \"{name}\"" }
  }

  card
}

fn price(store: Store, skus: [Text], options: PriceOptions) -> Outcome {
  var basket = List<ProductId>()
  for sku in skus {
    basket.push(store.catalog.find_sku(sku)
      else fail Refusal { message: "no product has the SKU \"{sku}\"" })
  }

  visit = Visit {
    date: options.on else today(),
    card: options.card.map(name => known_card(store, name)),
  }

  comparison = store.compare(basket, visit) catch pricing.TooManyChoices(_) {
    fail Refusal { message: "this basket's offers combine in too many ways: try a smaller one" }
  }

  Outcome {
    output: Side.all.map(side => report.itemized(store, side, comparison.receipt(side))).join(""),
    verdict: if comparison.cheaper_side() is none { :agrees } else { :disagrees },
  }
}

fn run(command: Command) -> Outcome {
  match command {
    :audit(products, labels, rules, options) =>
      audit_store(load_store(products, labels, rules), options)
    :price(products, labels, rules, skus, options) =>
      price(load_store(products, labels, rules), skus, options)
  }
}

fn main() -> u8 {
  // Scripts take 0 to mean that the shelves are right.
  claim if result == 0 {
    every audit.run returned audited {
      audited.findings.is_empty() and audited.partly_tried.is_empty()
    }
  }

  claim if result == 0 {
    every survey_audit.run returned audited {
      audited.findings.is_empty() and audited.partly_tried.is_empty()
    }
  }

  command = cli.read<Command>("shelfcheck") catch error { return cli.report(error) }
  outcome = run(command) catch refusal {
    return io.report(2, "shelfcheck: {system.unquoted_line(refusal.message)}")
  }

  io.with_stdout(add => add(outcome.output)) catch error {
    return io.report(2, "shelfcheck: the output is incomplete: {error}")
  }

  outcome.verdict.exit_code
}
