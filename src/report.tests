import random
import server/scenarios
import ./drawn
import ./fixtures { Files }
import ./main { run_on, sample }
import ./model { Shopper }
import ./printed { check_finding, check_price, findings_in }

test "a file can't put control characters in the report" with scenarios {
  files = Files { ..sample, labels: "id,products,offer\nL\u{1b}[2J,BUTTER,bogo\n" }
  stdout = run_on(files, "audit p l r").stdout
  expect stdout.contains("no rule matches label L\u{fffd}[2J") and not stdout.contains("\u{1b}")
}

test "each printed basket comes to its two printed totals" (seed: u64) with scenarios {
  var rng = random.new(seed)
  rows = drawn.faulty_store(edit rng, 5, has_parts: each(false, true))
  files = rows.write(edit rng)

  // The model can't price larger baskets in time.
  outcome = run_on(files, "audit p l r --on 2027-01-01 --through 2027-01-03 --max-items 5")
  excesses = findings_in(outcome.stdout).map(finding => check_finding(rows, files, finding))
  over = excesses.count(excess => excess > 0).with_noun("overcharge", "overcharges")
  under = excesses.count(excess => excess < 0).with_noun("undercharge", "undercharges")
  summary = outcome.stdout.split_text("\n\n").last()
  expect summary?.starts_with("Found {over} and {under} from") == true
  if_clean = if outcome.stdout.contains("Only some baskets") { 3 } else { 0 }
  expect outcome.exit_code == if excesses.is_empty() { if_clean } else { 1 }
  check_price(rows, files, rows.draw_basket(edit rng, 5), Shopper { day: 2 })
}
