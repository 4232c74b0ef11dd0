# Reviews
The four bugs below have been mended, and `--surveyed` can now be given more than once. The other gaps stand.

## 2027-01-08, after `--surveyed` was added (006e55e)
Tried:
- About 4,000 drawn stores with stacks, limits, exclusions and parts. Each reported basket of up to five
  units matched a separate brute-force model. Where a finished audit of up to three products reported no
  overcharge, random baskets of up to nine units found none either. Nothing crashed.
- About 26,000 more, with cards and expired rows, audited with and without `--surveyed`. Three lost a finding.
- Odd wordings and lists, a byte order mark, CRLF, broken quotes, short rows, repeated columns, an empty
  file and the year 9999. All but bug 2 were read right or refused.
- Stores of 40,000 products, with storewide offers. The times agree with README.md.

Every command below has `--on 2027-01-08`.

### Bug 1: `--surveyed` loses an overcharge on a basket of surveyed products
The ticket and rule 11 in NOTES.md say that it never does. Here are three ways. Each still exits with 1,
for another basket under the same label. The first two use this catalog:

    sku,name,price
    BUN,Bun,2.00
    YOG,Yogurt,2.00

**a. The faulty rule is kept, but the report says that there's no rule.**

    id,products,offer,loyalty       id,products,offer,loyalty
    L1,BUN; YOG,bogo,               R1,BUN; YOG,bogo,member
    L2,BUN,bogo,member              R2,BUN,$0.50 off,

- Right: with no card, 2 x YOG is $2.00 on the shelf and $4.00 at the checkout. So `--surveyed YOG` should
  say "Overcharge of $2.00: rule R1 needs the member card". The whole audit says that, and so does an audit
  of the files without L2 and R2.
- Seen: only "Overcharge of $1.00: no rule matches label L1", on 2 x BUN. Neither YOG nor R1 is in the
  report, and nothing is listed as partly tried.

**b. A rule in another aisle has expired.**

    id,products,offer               id,products,offer,ends
    L1,BUN; YOG,2 for $3            R1,YOG,10% off,
                                    R2,BUN,2 for $3,2026-12-31

- Right: 2 x YOG is $3.00 on the shelf and $3.60 at the checkout. The whole audit reports that basket as
  an overcharge of $0.60, so `--surveyed YOG` should too.
- Seen: the only overcharge is "no rule matches label L1", on 2 x BUN. YOG appears just as an undercharge
  of $0.20, and nothing is listed as partly tried.

**c. A sampled label has two faults.** The catalog has, in this order: E at $2; F10 to F29 at $2.10 to
$2.29, in the group `f`; and A, B, C and D at $2. Every product is in the group `all`.

    id,products,offer               id,products,offer,limit
    L1,all,3 for $5                 R1,f;A;B;C,3 for $5,
                                    R2,f;B;D,3 for $5,
                                    R3,A,3 for $5.50,
                                    R4,E;f,3 for $5,1

- Right: 2 x C + 1 x D is $5.00 on the shelf and $6.00 at the checkout. The whole audit reports that basket,
  and R4's limit on 6 x E, so `--surveyed "all except A"` should report both.
- Seen: only R4's limit. Both audits say that L1 was partly tried. A line in NOTES.md allows this ("unless
  that offer or price is already reported"), but the ticket and rule 11 don't.

### Bug 2: a full stop turns "3 for 2" into "3 for $2"
The catalog has A at $2. The label is `L1,A,3 for 2.` and the rule is `R1,A,3 for 2`.

- Right: no finding, since a bare whole number counts units (NOTES.md), and the two charge the same. Or
  refuse the wording, as `buy 2 get 1 free.` is refused.
- Seen: "Overcharge of $2.00: rule R1 takes off less than label L1", with a shelf total of $2.00 for three,
  where the label means $4.00.

### Gaps for the owner to decide
Each of these follows README.md or NOTES.md, but could hurt a user. I saw them all.
- `--surveyed "bakery except CAKE; dairy"` takes dairy out, though it looks like the ticket's example in
  another order. An overcharge in dairy is set aside, and the audit exits with 0. Should an `except` that
  removes nothing be refused?
- A kept row can overcharge in another aisle while the survey exits with 0. The label is `25% off` and the
  rule is `$0.50 off`, both on BUN and YOG above, and both files have a `$3` tag on BUN. `--surveyed YOG`
  is clean, but BUN is $2.25 against $2.50. Is that row "audited in full"?
- If the export has two regular prices for a product, $2.00 and $2.50, and the label says $2.00, the audit
  exits with 0 and doesn't mention the higher one.
- `0` and `N/A` under `loyalty` are taken as cards, which gives "rule R1 needs the 0 card".
- A shopper with two cards is never tried. If a member's and a staff discount stack on the shelf but not
  at the checkout, the audit exits with 0.
- A label with no rule isn't reported while a better offer beats it, as `half price` does `10% off`.
- Sampling starts early. With F10 to F29 above under `3 for $5`, one rule that lacks F10 and another that
  lacks F20, it misses $1.40 on 2 x F10 + 1 x F20. It does say that it was cut short, and exits with 3.
- `price` refuses 16 different products under one `3 for $5`.

## 2027-01-09, a second look at the same code (f09bd9e)
The last review looked at `--surveyed`, wordings and totals. This one looked at periods, cards and blame.

Tried:
- About 10,000 drawn stores with weekly dates, cards and one planted fault, audited with `--through`. I
  compared the blame with the planted fault, and the period's report with those of its days. That found
  both bugs.
- About 6,500 stores of four to six products, with stacks, parts, limits and one changed rule. In the 2,555
  whose audit finished with no overcharge, `price` found none in 40 random baskets each. Nothing crashed.
- Odd dates, time zones, cells of several lines, repeated rows and options, links, pipes and a full disk.
- Stores of up to 40,000 products, with a label or a rule for each product, a storewide staff discount, or
  hundreds of cards. Only the cards were much slower than README.md says (see the gaps).

Every command below has `--on 2027-01-08`, and this catalog:

    sku,name,price
    A,,2.00
    B,,2.00
    C,,2.00

### Bug 1: an audit of a period leaves out a product that's overcharged for most of it

    id,products,offer,ends              id,products,offer,ends
    L1,A;B;C,25% off,                   R1,A,25% off,
    L2,B,half price,2027-01-10          R2,B,half price,2027-01-10

- Right: with `--through 2027-01-31`, "rule R1 leaves out B, C". From January 11, one B is $1.50 on the
  shelf and $2.00 at the checkout. That's a trial basket, so rule 7 in NOTES.md says that I'm told. An
  audit of January 11 alone does say "leaves out B, C".
- Seen: only "rule R1 leaves out C". B is nowhere in the report, and nothing is listed as partly tried. An
  owner who adds C to R1 still overcharges for B on 21 of the 24 days.

### Bug 2: a sound rule is named, and the faulty one isn't, when a limited offer saves as much as another
SPEC.md asks for "the label or rule responsible", and rule 7 says that the one that's named is at fault.

**a. A rule has expired.**

    id,products,offer,limit             id,products,offer,limit,ends
    L1,A,half price,2                   R1,A,half price,2,
    L2,A,bogo,                          R2,A,bogo,,2026-12-31

- Right: "rule R2 doesn't run on 2027-01-08". R1 is the same as L1, and the audit is clean once R2's date
  is taken off. With A at $1.99, the program does say that.
- Seen: the only finding is "the checkout doesn't give labels L1, L2 in full when they're combined", on
  3 x A ($3.00 against $4.00). The only rule that it lists is R1, and R2 is nowhere in the report. It's the
  same if R2 wrongly needs a card, or is missing.

**b. A rule has a limit that its label lacks.**

    id,products,offer,layer             id,products,offer,limit,layer
    L1,A,10% off,                       R1,A,10% off,4,
    L2,A,10% off,2                      R2,A,10% off,,2

- Right: "rule R1 reaches its limit before label L1", on 5 x A ($8.10 against $8.28). The two do stack at
  the checkout, and R2 is the same as L2.
- Seen: only that they aren't given "in full when they're combined". The one rule listed is R2, and the
  limit isn't shown. If L2 and R2 are for members, the right finding appears, with this false one beside it.

### Gaps for the owner to decide
I saw each of these.
- `--surveyed dairy --surveyed bakery` keeps only the last list, with no warning. An overcharge in dairy is
  set aside, and the audit exits with 0. Should the lists be joined, or a repeat refused?
- A tag and a sale aren't paired. If the label is `now $1.50` and the rule is `$1.60`, the report says "no
  rule matches label L1", and never names the rule. If the label is `$1.50` and the rule is `now $1.50` but
  has expired or needs a card, it says "marked $1.50 but scans at $2.00", and names no rule either.
- If last week's rule was right and this week's has the wrong amount, the report blames last week's for
  having ended. This week's only shows in the working of the total.
- A label that's still on the shelf after its `ends` date is never reported, though it's in the survey.
- `silver, gold` under `loyalty` is one card, which gives a false overcharge and a false undercharge.
- A lone `"` as a ditto mark in `note`, on two rows running, is valid CSV for one cell. The second label is
  lost with no warning, and the audit can exit with 0.
- The time grows with the number of cards, which README.md doesn't say. With 400 coupons written as cards,
  a store of 40,000 products took 13 to 44 seconds for a day, and 96 for a week of daily changes.
