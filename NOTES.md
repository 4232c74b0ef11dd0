# Notes

## Open questions about the spec
None.

## Rules that must always hold
1. Every reported basket really comes to the two totals shown, in whole cents.
2. No unit counts toward two offers that exclude each other.
3. The order in which I scan my basket never changes a total.
4. Offers that are worded differently but charge the same aren't flagged.
5. I only get an offer on its products, on its dates, with its loyalty card and within its limit.
6. Each unit is charged once, never above its regular price and never below zero.
7. If a trial basket is overcharged, I'm told, and the label or rule that's named is at fault.
8. An audit exits with 0 only if it found no disagreement and cut nothing short.
9. No total is ever a guess: it's the lowest that the offers allow, or the basket is refused.
10. A deal with parts is only given on a full set: each part is filled with its own products, and no
    unit fills two places. Every other rule for a multi-buy holds for it too.
11. Giving `--surveyed`, once or more, never loses an overcharge on a basket of surveyed products. If the
    whole audit shows one, the survey shows that basket, or another of surveyed products with the same cause.

## Other rules that a user would notice
- Where deals overlap, both sides give the cheapest mix.
- An offer that stacks works from the reduced price.
- "3 for $5" takes all three units, so a single one isn't $1.67.
- Spend thresholds, weighed goods and times of day can't be written in the files.
- A product with no regular price in a file costs the catalog's price on that side. If several are in
  force, the lowest counts.
- A rule with no label is reported as an undercharge, unless `--surveyed` sets it aside.
- A row that's set aside is left out of another row's "not with". It adds no card or day to try, except to
  check the real prices or what the whole audit shows.
- A row that's set aside is only ever named in the working of a total, for a basket from outside the survey.
  A product that it charges right isn't listed as left out.
- An overcharge that the whole audit shows on surveyed products takes the place of a survey's finding with
  the same cause on other products. If the whole audit blames a rule that's set aside, the survey blames a
  kept rule or says that there's none, so it can give one cause for two baskets.
- If a survey is cut short, it also reports an overcharge on other products that the whole store's samples
  find under its rows and its own miss, unless that offer or price is already reported.
- Where the whole audit would blame a rule that's set aside, a label that's set aside only excuses a kept
  rule's term if a kept label has that term too.
- If a survey's finding is dropped for its totals, the kept rows are tried again beside all the others, and
  are named as partly tried if that is cut short.
- A product that a row takes out by `except` doesn't count as one that it covers, for `--surveyed`.
- A mistake in the files is reported before one in `--surveyed`.
- The products of an offer mix and match, and the free or reduced units are the cheapest of each group.
  With parts, they mix within a part, and README.md says which units are reduced.
- A `products` cell only has parts if it can't be read as a plain list. A part that begins like `2 x`
  always has a count, so a group called `2 x 4` is written `1 x 2 x 4` there.
- A unit that fits several parts goes where the total comes out lowest.
- A set's saving is shared over all of its units, even if one part is free, and the order of the parts
  has no say in who gets an odd cent.
- An offer that would save nothing isn't used.
- A percentage is rounded each time that it's used, and half a cent goes to the shopper. So `10% off`
  rounds on each unit, and `buy 6 save 10%` once for the six.
- A group's saving is shared among its units in proportion to their prices, before a higher layer
  applies. Odd cents go to the largest remainders, and then in catalog order. Between units of one
  product at one price, they go where the total comes out lowest.
- A bare whole number counts units: `5 for 4` is five for the price of four, and not for $4.
- A shopper shows at most one loyalty card.
- SKUs, groups, ids, cards and loyalty flags match whatever their case.
- A stray semicolon doesn't make a list, so `no;` means everyone. `no; none` is a list, and is refused.
- A cause is reported once, with its smallest trial basket. Overcharges come first, and the largest first.
  Two wrong price tags are two causes, even if they have the same price.
- A list of products that are left out has each one that the finding would list on any one day of the
  period, with any one card or none. So its basket may not show them all.
- A multi-buy that's split over several rules is reported as one of them leaving out all the other
  products, since they only mix in one rule.
- A product that's in none of a rule's parts is reported as left out. If the rule has all of the basket's
  products but they don't fill its parts, it "has different parts". If they fill them with units to
  spare, it "takes off less".
- A rule isn't blamed for one label over a term that it shares with another label of the same amount,
  such as a members' discount's card. The first label is then said to have no rule.
- Offers only fail "when they're combined" if each is honored by a rule of its own, and those rules are the
  ones listed. A rule that saves as much as several labels on a product belongs to the one whose terms are
  most like its own. It serves another too only if its limit has room for both, or that one adds nothing.
- A price that one side has as a tag and the other reaches by a discount is only blamed if nothing else
  explains the basket, as when a multi-buy stacks on the tag but not on the discount.
- A faulty offer isn't reported while a better one beats it in every trial basket, and one fault can hide
  another that only shows in the same baskets. So audit again after mending the files.
- A bulk offer whose products ring up differently is named as only partly tried, since most of its mixes
  stop at 24 units. Products that ring up alike count as one.
- Where the two sides have the very same terms, no basket is called for, so an offer isn't named as
  partly tried however many units it takes.
- In a sampled set, the dearest products are those with the highest regular price. If others are dearest
  after sales, sets are tried with those too.
- If a deal with parts is named as partly tried, so is any on the other side that has no other products.
- An offer that has been blamed is still tried in its stacks, even if that's slow.
- The first mistake in a file stops the run. Prices go up to $1,000,000, and quantities to 1,000,000.
- Any twelve units under one single-unit sale with no limit, and one multi-buy stacked on it, get their
  total. The slowest that we measured took 0.3 seconds.
- So do any twelve units under a deal with parts, alone or on such a sale. The slowest took 0.5 seconds.
- If a basket of one product reaches `--max-work` under a sale and a multi-buy on top, it gets that much
  work again, with the sale given outright.
- Where mixes tie, a receipt that's quick to find leaves off a sale that makes no difference, as under
  "2 for $2". A larger one may show it, as may one of over eight units that has a deal with parts.
- A basket whose offers combine in too many ways gets no total. `price` refuses it past 20 million
  steps, which take a few seconds. `audit` gives up on it at `--max-work`, goes on with samples, and
  lists the offer as only partly tried. These are the most units, all of different products, that `price`
  took when we measured it. Repeats of a product usually allow more.

  | Offers on every unit, lowest layer first | Units |
  |-|-|
  | One multi-buy of 3 to 6 units, alone or on "$1 off" | 15 |
  | The same, of 2 or 7 units | 16 |
  | The same, of 12 units | 22 |
  | A meal deal of three parts on "$1 off", with a third of the units in each | 18 |
  | "$1 off" with a limit of 6, and "buy 6 save 10%" | 11 |
  | "$1 off", "buy 6 save 10%" and "5% off" | 11 |
  | "3 for 2" and "buy 2 save 10%" | 8 |
  | "3 for 2", "buy 1 get 1 50% off" and "buy 3 save $4" | 6 |
