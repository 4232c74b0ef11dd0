# shelfcheck

Compares the offers on a supermarket's shelves with the rules of its checkout. It prices small trial
baskets both ways, and lists each disagreement with a basket that shows it and the label or rule
that's responsible.

## Running it
`stet build` writes the program to tmp/main. It takes a catalog, a survey of labels and an export of
rules:

    tmp/main audit sample/products.csv sample/labels.csv sample/rules.csv --on 2027-01-08 --through 2027-01-31

That prints [sample/report.txt](sample/report.txt), with findings like this one:

    Overcharge of $0.97: rule R101 leaves out YOG-PEACH
      label     L1 (line 2) "Three for five dollars", from 2027-01-04, through 2027-01-31
      rule      R101 (line 2) "3/$5.00", from 2027-01-04, through 2027-01-31
      basket    2 x YOG-PLAIN (Plain yogurt) + 1 x YOG-PEACH (Peach yogurt), on 2027-01-08 with no card
      shelf     $5.00 = $5.97 - $0.97 (L1)
      checkout  $5.97

Without dates it checks today. To see one basket unit by unit, list its SKUs:

    tmp/main price sample/products.csv sample/labels.csv sample/rules.csv GRANOLA GRANOLA --card member

Both commands exit with 0 if they find no disagreement, 1 if they find one, and 2 for bad input. An
audit that finds nothing, but says that only some baskets were tried, exits with 3.

### Auditing only the aisles that were surveyed
If the labels are from part of the store, list that part as you would in a `products` cell without parts:

    tmp/main audit sample/products.csv sample/labels.csv sample/rules.csv --on 2027-01-08 --surveyed "yogurt; pasta"

You can give the option more than once, to survey every product that any of the lists covers. Each list
has its own `except`, and is refused if it would be alone.

A label or rule that covers no surveyed product is set aside, and the audit runs as it would without
it. One that covers any of them is audited on all of its products. The files are still checked whole. The
report counts what was set aside, whatever its dates, and a clean audit still exits with 0:

    Found 1 overcharge and 0 undercharges on 2027-01-08.
    Set aside 6 labels and 6 rules outside the survey.

A basket's totals are always the ones that `price` gives. So if a row that's kept leads to a basket from
another aisle, the rows that were set aside still count in its totals, and it's only reported if those
differ.

Whenever the whole audit shows an overcharge on a basket of surveyed products, the survey shows that basket,
or another of surveyed products with the same cause.

## The files
All three are CSV in UTF-8, with a header. A `note` column is ignored, and any other unknown one is
refused. A list in a cell is separated by semicolons.

The catalog has `sku`, `name`, `price` and, optionally, `groups`. Labels and rules have these columns,
of which the first three are required:

| Column | Holds |
|-|-|
| `id` | What to call it in the report |
| `products` | SKUs or groups, as in `yogurt; kefir except YOG-PEACH; YOG-LIME`, or parts, as below |
| `offer` | The wording, as below |
| `starts`, `ends` | Its first and last days, as in 2027-01-31 |
| `loyalty` | The cards that qualify, as in `silver; gold`. Blank, `no`, `none`, `n`, `false` or `all` means everyone. `y`, `yes` and `true` are refused, since they don't say which card, and so is any of these eight words in a list |
| `limit` | How many times one basket can use it. With `3 for $5`, a limit of 2 is six units |
| `layer` | 1 if blank. Offers in one layer exclude each other, and a higher layer stacks on lower ones |
| `excludes` | Ids of offers in the same file that it doesn't stack with, whatever their layers. A regular price can't be excluded |

| Kind of offer | Wordings |
|-|-|
| A regular price, in place of the catalog's | `$1.99`, `99c` |
| A sale price | `now $1.49`, `sale $1.49` |
| A reduction | `20% off`, `save 20%`, `$1 off`, `save $1`, `half price` |
| A multi-buy | `3 for $5`, `3/$5`, `three for five dollars`, `buy 5 save $5`, `buy 6 save 10%` |
| Free or reduced units | `BOGO`, `3 for 2`, `buy 2 get 1 free`, `buy 1 get 1 50% off` |
| The price of a full set of parts | `meal deal $5` |

Full stops at the end of a wording are ignored, so `3 for 2.` means `3 for 2`.

### Meal deals, and other offers with parts
To take one of each, join two or more lists by a plus with a space on each side:

    id,products,offer
    L1,main + snack + drink except JUICE,meal deal $5
    L2,PIZZA + 2 x side,buy 3 save $2
    L3,pasta + sauce,buy 1 get 1 free

Each part has its own `except`, and takes one unit unless it begins with a count. One use takes a full
set, and a limit counts sets. The wording is `meal deal $5`, or any multi-buy or free-unit wording for
just as many units as the parts take. `BOGO` and the `buy 2 get 1` wordings reduce the last part whatever
it costs, so it has to take as many units as are reduced. `3 for 2` still frees the cheapest.

A SKU or a group whose name has such a plus, like `Health + Beauty`, works in a plain list, but not inside
a part.

## What it tries
For a shopper with no card and one with each card, on every day that something changes, it tries each
product alone. For each multi-buy or limited offer, it then tries the mixes of its products up to one
use, or one past the limit, and where such offers stack, wider mixes with a few of the other's
products. Past 1,000 baskets in a trial (`--max-baskets`), or once a basket takes 200,000 steps to price
(`--max-work`), it only samples: each product by itself, and with one unit of the next.

Baskets have at most 24 units, except under a bulk offer, which is one whose one use, or first use past
its limit, takes 25 to 100. Its products are sampled as far as that calls for, up to 100 units. If you
give `--max-items`, that caps every basket in place of both numbers.

A deal with parts that's sampled also has each product of each part tried in a full set, with the dearest
products in the other places. Under a limit, that set is repeated to one use past it. These samples go
up to 100 units, or to `--max-items`.

The report names the offers for which some baskets were left out in any of these ways. A clean report is
not a proof that no basket differs.

A store with 40,000 products and 4,000 offers takes about a second for one day, and under a minute for
a year of daily changes. A multi-buy that stacks on that whole store makes one day take some 15 seconds.
If all 4,000 are bulk offers, a day takes about 5 seconds while most of them are right. With 600 bulk
offers under a storewide discount that's wrong, it took three minutes.

With `--surveyed`, one aisle of that store takes under half a second. If a storewide multi-buy is kept,
it can take about as long as the whole audit. If a row that's set aside shares a product with one that's
kept, the surveyed products are also tried as the whole audit tries them. So a survey of nearly the whole
store can take twice as long as that audit.

A meal deal of 40 mains, 60 snacks and 80 drinks takes well under a second, or up to 4 seconds with a
limit of 32 sets. If the checkout also has it as a plain multi-buy, that limit takes some 13 seconds.

Multi-buys and limited offers that stack on each other are slow however small the store is, since the
ways to combine them multiply with each unit. Three of them on two products reach `--max-work` at about
seven units, and take half a second. Of 400 small stores that were full of such offers, the slowest took
about 6 seconds for one day. Raising `--max-work` tries larger mixes, and can take minutes. So can a
multi-buy that stacks on a whole store, if the two sides differ on most products, as when that offer is
itself wrong: with 6,000 products and 600 offers, it took about a minute.

## What's proved, and what's tested
The proofs start from the prices, labels and rules once they're read, and stop at the amounts that are
handed to the report, and at the exit code. They cover each basket that gets a total, and don't show
that one will.

Proved:
- The two receipts behind each finding are the ones that its basket rings up, and the side that's called
  cheaper is cheaper. So if the two sides charge the same for every basket, nothing is flagged.
- A total is the sum of its receipt's lines, in whole cents, and a finding's difference is the gap
  between its two totals.
- Each unit is charged once, between zero and its regular price. That's the lowest price tag in force,
  or the catalog's price if there's none.
- A unit only gets an offer that covers it, on that offer's dates and with its card.
- Every discount comes from a use of its offer on the full number of units. That use takes off just what
  the deal promises, and its units share that by price, to within a cent.
- A deal with parts is only given on a full set: each part is filled with its own products, and no unit
  fills two places.
- No offer is used past its limit.
- No unit counts toward two offers that exclude each other, or toward one offer twice.
- The order of scanning never changes a receipt.
- An audit only exits with 0 if it has no finding, and no offer that's listed as cut short. That each
  offer which was cut short gets listed is only tested.
- `--surveyed` starts from just the rows that cover a surveyed product, and keeps each of them whole.
  What's proved above about a finding may then hold only for those rows, and not for the whole store.

Checked on every call, by a check that's proved to let no wrong answer through:
- No offer in force is held back: none could be used once more on a finished receipt and save anything.
  If one could, the program would crash, and not give that total.
- With `--surveyed`, a finding's totals are the ones that the whole store charges. If the rows that are
  set aside would change either total, the finding is dropped. That each finding which needs this check
  gets it is only tested.

Only tested:
- That a total is the lowest that the offers allow, and who gets an odd cent. Drawn stores are written
  as CSV, read, and compared with a model that tries everything, on baskets of up to five units.
  Baskets of twelve, under a sale and a multi-buy or a deal with parts on top, are compared with a second
  model.
- Reading the files and the wordings, and printing. Each basket in a drawn store's report is read back,
  and its printed amounts are checked against the model and the `price` command.
- That the trials find the disagreements, and blame the right label or rule. In drawn stores with several
  faults, each basket of up to four units that differs has to be put down to a row that's at fault in
  it, and a rule that's said to fall short has to be at fault itself. Other drawn stores reach sampling
  and baskets of 24 units, have a bulk offer of up to 100, have several flavors that ring up alike, or
  have a deal with parts, small or sampled. In those whose offers save as much as each other, the one faulty
  row has to be the one that's blamed.
- That a list of left-out products has each one that's charged wrong on any day, with any card, and has no
  finding of its own there. Drawn stores hide them behind sales that have dates and cards.
- That offers which charge the same aren't named when a basket differs for another reason. Drawn stores
  word each sale differently on the two sides, beside one real fault.
- Which findings `--surveyed` reports, and its count of the rows that are set aside. In drawn stores, its
  report is compared with an audit of files that lack those rows, wherever that audit's totals are right.
  It may only differ by overcharges that the whole audit shows.
- That `--surveyed` loses no overcharge on a basket of surveyed products, up to four units in drawn stores.
  Other drawn stores, whose rows overlap a lot, have their surveys compared with the whole audit.
