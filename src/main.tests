// These tests run the real main on a simulated machine.
import random
import server/scenarios { CommandResult }
import ./drawn { DrawnStore }
import ./fixtures { Files, files_of, pantry }

const sample_products: Str = embed "../sample/products.csv"
const sample_labels: Str = embed "../sample/labels.csv"
const sample_rules: Str = embed "../sample/rules.csv"
const sample_report: Str = embed "../sample/report.txt"

pub const sample = Files { products: sample_products, labels: sample_labels, rules: sample_rules }

// Runs a command on a machine of its own, which has the files as p, l and r.
pub fn run_on(files: Files, command: Str) -> CommandResult {
  disk = [("p", files.products.bytes), ("l", files.labels.bytes), ("r", files.rules.bytes)]
  var outcome = CommandResult {}
  scenarios.run(main, autostart: false, files: disk, () => {
    outcome = scenarios.run_command(command)
  })

  outcome
}

// Audits the files on January 8.
pub fn run_audit(files: Files, options: Str = "") -> CommandResult {
  run_on(files, "audit p l r --on 2027-01-08 {options}")
}

pub fn refusal(message: Str) -> CommandResult {
  CommandResult { exit_code: 2, stderr: "shelfcheck: {message}\n" }
}

pub const nothing_found = "Found 0 overcharges and 0 undercharges on 2027-01-08.\n"

test "price shows both receipts, in any scanning order" with scenarios {
  skus = each("YOG-PEACH YOG-PLAIN YOG-BERRY", "yog-berry yog-peach yog-plain")
  stdout = """
    Shelf
      YOG-PLAIN  Plain yogurt  $1.66  = $1.99 - $0.33 (L1)
      YOG-BERRY  Berry yogurt  $1.67  = $1.99 - $0.32 (L1)
      YOG-PEACH  Peach yogurt  $1.67  = $1.99 - $0.32 (L1)
      Total                    $5.00
    Checkout
      YOG-PLAIN  Plain yogurt  $1.99
      YOG-BERRY  Berry yogurt  $1.99
      YOG-PEACH  Peach yogurt  $1.99
      Total                    $5.97

    """
  expect run_on(sample, "price p l r --on 2027-01-08 {skus}")
    == CommandResult { exit_code: 1, stdout }
}

test "price exits with 0 when the totals agree" with scenarios {
  expect run_on(sample, "price p l r COFFEE").exit_code == 1
  expect run_on(sample, "price p l r COFFEE --card Member").exit_code == 0
}

test "bad input is refused" with scenarios {
  expect run_on(sample, "price p l r TEA") == refusal(`no product has the SKU "TEA"`)
  expect run_on(sample, "price p l r SOUP --card gold")
    == refusal(`no label or rule mentions the card "gold"`)
  expect run_on(sample, "price p l x SOUP") == refusal("x: no such file or folder")
  files = files_of(sample.products, ["L1,TEA,bogo"], [])
  expect run_on(files, "price p l r SOUP") == refusal(`l:2: no SKU or group is named "TEA"`)
}

const readme: Str = embed "../README.md"
const yogurt_products: Str = embed "../sample/yogurt/products.csv"
const yogurt_labels: Str = embed "../sample/yogurt/labels.csv"
const yogurt_rules: Str = embed "../sample/yogurt/rules.csv"

test "the example in README.md runs as shown" with scenarios {
  files = Files { products: yogurt_products, labels: yogurt_labels, rules: yogurt_rules }
  outcome = run_audit(files)
  expect outcome.exit_code == 1
  for shown in [files.products, files.labels, files.rules, outcome.stdout] {
    expect readme.replace("\n    ", "\n").contains("\n\n{shown}\n")
  }
}

test "audit explains each disagreement in the sample" with scenarios {
  expect run_audit(sample, "--through 2027-01-31")
    == CommandResult { exit_code: 1, stdout: sample_report }
}

test "audit exits with 0 when a whole audit finds nothing, and says what it only sampled"
    with scenarios {
  expect run_on(sample, "audit p l l --on 2027-01-08") == CommandResult { stdout: nothing_found }
  reworded = sample.labels.replace("Three for five dollars", "buy 3 save 97c")
  expect run_audit(Files { ..sample, rules: reworded }, "--max-items 2").stdout
    == "{nothing_found}Only some baskets were tried for label L1.\nOnly some baskets were tried for rule L1.\n"
}

test "audit refuses a period that runs backward" with scenarios {
  expect run_audit(sample, "--through 2027-01-07") == refusal("--through is before 2027-01-08")
}

test "an audit that's cut short and finds nothing exits with 3" with scenarios {
  files = files_of(pantry, ["L1,RAMEN,30 for $12"], [])
  expect run_audit(files, "--max-items 24") == CommandResult {
    exit_code: 3,
    stdout: "{nothing_found}Only some baskets were tried for label L1.\n",
  }

  limited = files_of(pantry, ["L1,SOUP,now $1"], ["R1,SOUP,now $1,100"])
  expect run_audit(limited) == CommandResult {
    exit_code: 3,
    stdout: "{nothing_found}Only some baskets were tried for rule R1.\n",
  }
}

test "a disagreement exits with 1, even if the audit is cut short" with scenarios {
  files = files_of(pantry, ["L1,RAMEN,30 for $12", "L2,SOUP,now $1"], [])
  outcome = run_audit(files, "--max-items 24")
  expect outcome.exit_code == 1 and outcome.stdout.contains("Only some baskets")
}

// Checks the exit code against the report, and a pass against the model.
fn check_exit_code(edit rng: random.Rng, rows: DrawnStore, outcome: CommandResult) {
  lines = outcome.stdout.lines()
  if not lines[0].starts_with("Found 0 overcharges and 0 undercharges") {
    expect outcome.exit_code == 1
  } else if lines.size > 1 {
    expect outcome.exit_code == 3 and lines[1].starts_with("Only some baskets were tried")
  } else {
    expect outcome.exit_code == 0
    for shopper in drawn.all_shoppers().filter(shopper => shopper.day == 2) {
      basket = rows.draw_basket(edit rng, 4)
      expect rows.total(:shelf, basket, shopper) == rows.total(:checkout, basket, shopper)
    }
  }
}

test "however an audit is limited, it only exits with 0 if the shelves are right" (seed: u64)
    with scenarios {
  set_time_limit(120s)

  var rng = random.new(seed)
  has_parts = each(false, true)
  for _ in 0..10 {
    rows = drawn.faulty_store(edit rng, 2, has_parts)
    files = rows.write(edit rng)
    for limit in ["--max-items", "--max-items 8 --max-baskets", "--max-work"] {
      outcome = run_on(files, "audit p l r --on 2027-01-02 {limit} {rng.between(1, 3)}")
      check_exit_code(edit rng, rows, outcome)
    }
  }
}
