// These tests run the real main on a simulated machine.
import server/scenarios { CommandResult, run_command, write_file }

const sample_products: Str = embed "../sample/products.csv"
const sample_labels: Str = embed "../sample/labels.csv"
const sample_rules: Str = embed "../sample/rules.csv"
const sample_report: Str = embed "../sample/report.txt"

fn with_sample(scene: fn()) {
  scenarios.run(
    main,
    autostart: false,
    files: [("p", sample_products), ("l", sample_labels), ("r", sample_rules)],
    scene,
  )
}

fn refusal(message: Str) -> CommandResult {
  CommandResult { exit_code: 2, stderr: "shelfcheck: {message}\n" }
}

test "price shows both receipts, in any scanning order" with scenarios {
  skus = each("YOG-PEACH YOG-PLAIN YOG-BERRY", "yog-berry yog-peach yog-plain")
  stdout = """
    Shelf
      YOG-PLAIN  Plain yogurt  $1.66  = $1.99 - $0.33 (L1)
      YOG-BERRY  Berry yogurt  $1.67  = $1.99 - $0.32 (L1)
      YOG-PEACH  Peach yogurt  $1.67  = $1.99 - $0.32 (L1)
      Total                    $5.00
    Checkout
      YOG-PLAIN  Plain yogurt  $1.99
      YOG-BERRY  Berry yogurt  $1.99
      YOG-PEACH  Peach yogurt  $1.99
      Total                    $5.97

    """
  with_sample(() => {
    expect run_command("price p l r --on 2027-01-08 {skus}")
      == CommandResult { exit_code: 1, stdout }
  })
}

test "price exits with 0 when the totals agree" with scenarios {
  with_sample(() => {
    expect run_command("price p l r COFFEE").exit_code == 1
    expect run_command("price p l r COFFEE --card Member").exit_code == 0
  })
}

test "bad input is refused" with scenarios {
  with_sample(() => {
    expect run_command("price p l r TEA") == refusal(`no product has the SKU "TEA"`)
    expect run_command("price p l r SOUP --card gold")
      == refusal(`no label or rule mentions the card "gold"`)
    expect run_command("price p l x SOUP") == refusal("x: no such file or folder")
    write_file("l", "id,products,offer\nL1,TEA,bogo\n")
    expect run_command("price p l r SOUP") == refusal(`l:2: no SKU or group is named "TEA"`)
  })
}

test "audit explains each disagreement in the sample" with scenarios {
  with_sample(() => {
    expect run_command("audit p l r --on 2027-01-08 --through 2027-01-31")
      == CommandResult { exit_code: 1, stdout: sample_report }
  })
}

test "audit exits with 0 when it finds nothing, and says what it only sampled" with scenarios {
  summary = "Found 0 overcharges and 0 undercharges on 2027-01-08.\n"
  with_sample(() => {
    expect run_command("audit p l l --on 2027-01-08") == CommandResult { stdout: summary }
    write_file("r", sample_labels.replace("Three for five dollars", "buy 3 save 97c"))
    expect run_command("audit p l r --on 2027-01-08 --max-items 2").stdout
      == "{summary}Only some baskets were tried for label L1.\nOnly some baskets were tried for rule L1.\n"
  })
}

test "audit names each product that's left out, unless another rule has it" with scenarios {
  with_sample(() => {
    write_file("l", "id,products,offer\nL1,yogurt; SOUP,10% off\n")
    write_file("r", "id,products,offer\nR1,YOG-PLAIN,10% off\nR2,YOG-BERRY,10% off\n")
    expect run_command("audit p l r").stdout.lines()[0]
      == "Overcharge of $0.20: rule R1 leaves out YOG-PEACH, SOUP"
  })
}

test "a file can't put control characters in the report" with scenarios {
  with_sample(() => {
    write_file("l", "id,products,offer\nL\u{1b}[2J,BUTTER,bogo\n")
    stdout = run_command("audit p l r").stdout
    expect stdout.contains("no rule matches label L\u{fffd}[2J") and not stdout.contains("\u{1b}")
  })
}

test "audit refuses a period that runs backward" with scenarios {
  with_sample(() => {
    expect run_command("audit p l r --on 2027-01-08 --through 2027-01-07")
      == refusal("--through is before 2027-01-08")
  })
}
