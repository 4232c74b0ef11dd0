# shelfcheck

shelfcheck finds the places where a supermarket's checkout doesn't charge what its shelves promise. You
give it the store's catalog, a survey of its shelf labels and an export of its checkout rules. It prices
small trial baskets both ways, and lists each disagreement with a basket that shows it and the label or
rule that's responsible.

## Running an audit
Run `stet build`, which writes the program to tmp/main.

The folder sample/yogurt has a store with three flavors of yogurt. This is its catalog, products.csv:

    sku,name,price,groups
    YOG-PLAIN,Plain yogurt,1.99,yogurt
    YOG-BERRY,Berry yogurt,1.99,yogurt
    YOG-PEACH,Peach yogurt,1.99,yogurt

The shelf, in labels.csv, offers any three for five dollars:

    id,products,offer
    L1,yogurt,Three for five dollars

But the checkout, in rules.csv, only knows about two of the flavors:

    id,products,offer
    R1,YOG-PLAIN; YOG-BERRY,3/$5.00

To audit that store, run this from the top of the project:

    tmp/main audit sample/yogurt/products.csv sample/yogurt/labels.csv sample/yogurt/rules.csv --on 2027-01-08

It prints this report:

    Overcharge of $0.97: rule R1 leaves out YOG-PEACH
      label     L1 (line 2) "Three for five dollars"
      rule      R1 (line 2) "3/$5.00"
      basket    2 x YOG-PLAIN (Plain yogurt) + 1 x YOG-PEACH (Peach yogurt), on 2027-01-08 with no card
      shelf     $5.00 = $5.97 - $0.97 (L1)
      checkout  $5.97

    Found 1 overcharge and 0 undercharges on 2027-01-08.

In an overcharge, the checkout asks for more than the shelf promises. In an undercharge it asks for less,
as it does when a rule has no label. The report lists the overcharges first, from the largest down.

Without `--on`, the audit checks today. Add `--through` to check each day of a period. This command audits
a store that has more kinds of fault, and prints [sample/report.txt](sample/report.txt):

    tmp/main audit sample/products.csv sample/labels.csv sample/rules.csv --on 2027-01-08 --through 2027-01-31

To see what one basket costs, unit by unit, list its SKUs after `price`:

    tmp/main price sample/products.csv sample/labels.csv sample/rules.csv GRANOLA GRANOLA --card member

Both commands exit with 0 if they find no disagreement, 1 if they find one, and 2 for bad input. An
audit that finds nothing, but says that only some baskets were tried, exits with 3.

### Auditing only the aisles that were surveyed
If the labels are from part of the store, list that part as you would in a `products` cell without parts:

    tmp/main audit sample/products.csv sample/labels.csv sample/rules.csv --on 2027-01-08 --surveyed "yogurt; pasta"

You can give the option more than once, to survey every product that any of the lists covers. Each list
has its own `except`, and is refused if it would be refused alone.

A label or rule that covers no surveyed product, once its own `except` is taken out, is set aside. The
audit then runs as it would without that row. A row that covers any surveyed product is kept, and is tried
on all of its products. The files are still checked whole. The report counts what was set aside, whatever
its dates, and a clean audit still exits with 0. The command above ends its report like this:

    Found 1 overcharge and 0 undercharges on 2027-01-08.
    Set aside 6 labels and 6 rules outside the survey.

A survey makes two promises:
- A basket's totals are always the ones that `price` gives. So if a kept row leads to a basket from another
  aisle, the rows that were set aside still count in its totals, and it's only reported if those differ.
- Whenever the whole audit shows an overcharge on a basket of surveyed products, the survey shows that
  basket, or another of surveyed products with the same cause.

## The files
All three are CSV in UTF-8, with a header. A `note` column is ignored, and any other unknown one is
refused. A list in a cell is separated by semicolons.

The catalog has `sku`, `name`, `price` and, optionally, `groups`. Labels and rules have these columns,
of which the first three are required:

| Column | Holds |
|-|-|
| `id` | What to call it in the report |
| `products` | SKUs or groups, as in `yogurt; kefir except YOG-PEACH; YOG-LIME`, or parts, as below |
| `offer` | The wording, as below |
| `starts`, `ends` | Its first and last days, as in 2027-01-31 |
| `loyalty` | The cards that qualify, as in `silver; gold`. Blank, `no`, `none`, `n`, `false` or `all` means everyone. `y`, `yes` and `true` are refused, since they don't say which card, and so is any of these eight words in a list |
| `limit` | How many times one basket can use it. With `3 for $5`, a limit of 2 is six units |
| `layer` | 1 if blank. Offers in one layer exclude each other, and a higher layer works from the prices that lower ones leave |
| `excludes` | Ids of offers in the same file that it doesn't stack with, whatever their layers. A regular price can't be excluded |

| Kind of offer | Wordings |
|-|-|
| A regular price, in place of the catalog's | `$1.99`, `99c` |
| A sale price | `now $1.49`, `sale $1.49` |
| A reduction | `20% off`, `save 20%`, `$1 off`, `save $1`, `half price` |
| A multi-buy | `3 for $5`, `3/$5`, `three for five dollars`, `buy 5 save $5`, `buy 6 save 10%` |
| Free or reduced units | `BOGO`, `3 for 2`, `buy 2 get 1 free`, `buy 1 get 1 50% off` |
| The price of a full set of parts | `meal deal $5` |

A multi-buy takes its full number of units, so one unit under `3 for $5` doesn't cost $1.67. A bare whole
number counts units, so `5 for 4` is five for the price of four, and not for $4. Full stops at the end of
a wording are ignored.

### Meal deals, and other offers with parts
To take one of each, join two or more lists by a plus with a space on each side:

    id,products,offer
    L1,main + snack + drink except JUICE,meal deal $5
    L2,PIZZA + 2 x side,buy 3 save $2
    L3,pasta + sauce,buy 1 get 1 free

Each part has its own `except`, and takes one unit unless it begins with a count. One use takes a full
set, and a limit counts sets. The wording is `meal deal $5`, or any multi-buy or free-unit wording for
just as many units as the parts take. `BOGO` and the `buy 2 get 1` wordings reduce the last part whatever
it costs, so it has to take as many units as are reduced. `3 for 2` still frees the cheapest.

A SKU or a group whose name has such a plus, like `Health + Beauty`, works in a plain list, but not inside
a part.

## What it tries
The audit takes a shopper with no card and one with each card, on every day that something changes. It
first tries each product alone. For each multi-buy or limited offer, it then tries the mixes of its
products up to one use, or one past the limit. Where such offers stack, it tries wider mixes with a few of
the other's products.

Past 1,000 baskets in a trial (`--max-baskets`), or once a basket takes 200,000 steps to price
(`--max-work`), it only takes samples. Those are each product by itself, and with one unit of the next.

Baskets have at most 24 units, except under a bulk offer, which is one whose one use, or first use past
its limit, takes 25 to 100. Its products are sampled as far as that calls for, up to 100 units. If you
give `--max-items`, that caps every basket in place of both numbers.

A deal with parts that's sampled also has each product of each part tried in a full set, with the dearest
products in the other places. Under a limit, that set is repeated to one use past it. These samples go
up to 100 units, or to `--max-items`.

The report names the offers for which some baskets were left out in any of these ways. A clean report is
not a proof that no basket differs.

## How long it takes
A store with 40,000 products and 4,000 offers takes about a second for one day, and under a minute for a
year of daily changes. A survey of one aisle is usually quicker, but one of nearly the whole store can
take twice as long.

A multi-buy that stacks on that whole store makes a day take some 15 seconds. Stacked multi-buys and
large limits on meal deals can take several seconds even in a small store. An audit can take minutes if a
storewide offer is wrong, or if you raise `--max-work`.

## Limits
The files can be read in ways that you may not expect:
- `except` takes out everything after it, so `bakery except CAKE; dairy` doesn't cover dairy. Write
  `bakery; dairy except CAKE`. The same goes for `--surveyed`.
- Under `loyalty`, `0`, `N/A` and `silver, gold` are each one card's name.
- A lone `"` in `note` on two rows, such as a ditto mark, swallows the second row without a warning. CSV
  reads everything between the two marks as one cell.
- There's no way to write a spend threshold, a price by weight or a time of day.

Some things aren't tried or reported:
- A shopper with two cards isn't tried. Each card is tried alone, so hundreds of cards are slow.
- A label that's still on the shelf after its `ends` isn't reported.
- A label with no rule, or any other faulty offer, isn't reported while a better offer beats it.
- If one file has two regular prices for a product, the higher one isn't reported.
- One fault can hide another that only shows in the same baskets, so audit again after mending the files.
- A clean survey doesn't vouch for a kept row's products in other aisles.

The blame can point to the wrong place:
- A tag and a sale aren't paired. If the label is `now $1.50` and the rule is `$1.60`, the report says
  that no rule matches the label.
- If last week's rule was right and this week's has the wrong amount, last week's may be blamed for having
  ended.

## What's proved, and what's only tested
The proofs start from the prices, labels and rules once they're read, and stop at the amounts that are
handed to the report, and at the exit code. They cover each basket that gets a total, and don't show
that one will. `stet prove` checks them, and `stet test --scripts` runs the tests.

These rules are proved:
- The two receipts behind each finding are the ones that its basket rings up, and the side that's called
  cheaper is cheaper. So if the two sides charge the same for every basket, nothing is flagged.
- A total is the sum of its receipt's lines, in whole cents, and a finding's difference is the gap
  between its two totals.
- Each unit is charged once, between zero and its regular price. That's the lowest price tag in force,
  or the catalog's price if there's none.
- A unit only gets an offer that covers it, on that offer's dates and with its card.
- Every discount comes from a use of its offer on the full number of units. That use takes off just what
  the deal promises, and its units share that by price, to within a cent.
- A deal with parts is only given on a full set: each part is filled with its own products, and no unit
  fills two places.
- No offer is used past its limit.
- No unit counts toward two offers that exclude each other, or toward one offer twice.
- The order of scanning never changes a receipt.
- An audit only exits with 0 if it has no finding, and no offer that's listed as cut short. That each
  offer which was cut short gets listed is only tested.
- `--surveyed` starts from just the rows that cover a surveyed product, and keeps each of them whole.
  What's proved above about a finding may then hold only for those rows, and not for the whole store.

These two rules are checked on every call, by a check that's proved to let no wrong answer through:
- No offer in force is held back: none could be used once more on a finished receipt and save anything.
  If one could, the program would crash, and not give that total.
- With `--surveyed`, a finding's totals are the ones that the whole store charges. If the rows that are
  set aside would change either total, the finding is dropped. That each finding which needs this check
  gets it is only tested.

These rules are only tested, mostly on stores that are drawn at random:
- A total is the lowest that the offers allow, and the right unit gets an odd cent. Baskets of up to five
  units are compared with a model that tries everything. Baskets of twelve, under a sale with a multi-buy
  or a deal with parts on top, are compared with a second model.
- The files and the wordings are read right, and the amounts are printed right. Each basket in a report is
  read back, and checked against the model and the `price` command.
- The trials find the disagreements, and blame the right label or rule. In stores with several faults, each
  basket of up to four units that differs has to be put down to a row that's at fault in it. Other stores
  have sampled offers, bulk offers, deals with parts, flavors that ring up alike, or offers that save as
  much as each other.
- A list of left-out products has each one that's charged wrong on any day, with any card, unless it has a
  finding of its own there.
- Offers that charge the same aren't named when a basket differs for another reason.
- `--surveyed` counts the rows that it sets aside, and reports what an audit of files without those rows
  would, wherever that audit's totals are right. It may only differ by overcharges that the whole audit
  shows.
- `--surveyed` loses no overcharge on a basket of surveyed products. That's tried on baskets of up to four
  units, and against the whole audit in stores whose rows overlap a lot.

## Finding your way in the code
An audit goes through these modules in src/, in this order:
1. `catalog` and `listings` read the files, and `books` and `pricing` price a basket on one side.
2. `audit` runs each visit in its scope. `trials` plans what to mix, and `baskets` walks through the mixes.
3. `findings` traces a difference to its causes. `blame` picks the row, with `gaps` and `owners`.
4. `left_out` lists the products that a row leaves out, and `report` puts it all into words.

`survey_audit` has the steps that `--surveyed` adds. A module's tests are beside it, and the rules that
span modules are in meal_deals.tests, large_offers.tests and drawn_surveys.tests. [NOTES.md](NOTES.md) has
the rules that must always hold, and the finer ones that this page leaves out.
