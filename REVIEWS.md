# Reviews

## 2027-01-08, after `--surveyed` was added (006e55e)
Tried:
- About 4,000 drawn stores with stacks, limits, exclusions and parts. Each reported basket of up to five
  units matched a separate brute-force model. Where a finished audit of up to three products reported no
  overcharge, random baskets of up to nine units found none either. Nothing crashed.
- About 26,000 more, with cards and expired rows, audited with and without `--surveyed`. Three lost a finding.
- Odd wordings and lists, a byte order mark, CRLF, broken quotes, short rows, repeated columns, an empty
  file and the year 9999. All but bug 2 were read right or refused.
- Stores of 40,000 products, with storewide offers. The times agree with README.md.

Every command below has `--on 2027-01-08`.

### Bug 1: `--surveyed` loses an overcharge on a basket of surveyed products
The ticket and rule 11 in NOTES.md say that it never does. Here are three ways. Each still exits with 1,
for another basket under the same label. The first two use this catalog:

    sku,name,price
    BUN,Bun,2.00
    YOG,Yogurt,2.00

**a. The faulty rule is kept, but the report says that there's no rule.**

    id,products,offer,loyalty       id,products,offer,loyalty
    L1,BUN; YOG,bogo,               R1,BUN; YOG,bogo,member
    L2,BUN,bogo,member              R2,BUN,$0.50 off,

- Right: with no card, 2 x YOG is $2.00 on the shelf and $4.00 at the checkout. So `--surveyed YOG` should
  say "Overcharge of $2.00: rule R1 needs the member card". The whole audit says that, and so does an audit
  of the files without L2 and R2.
- Seen: only "Overcharge of $1.00: no rule matches label L1", on 2 x BUN. Neither YOG nor R1 is in the
  report, and nothing is listed as partly tried.

**b. A rule in another aisle has expired.**

    id,products,offer               id,products,offer,ends
    L1,BUN; YOG,2 for $3            R1,YOG,10% off,
                                    R2,BUN,2 for $3,2026-12-31

- Right: 2 x YOG is $3.00 on the shelf and $3.60 at the checkout. The whole audit reports that basket as
  an overcharge of $0.60, so `--surveyed YOG` should too.
- Seen: the only overcharge is "no rule matches label L1", on 2 x BUN. YOG appears just as an undercharge
  of $0.20, and nothing is listed as partly tried.

**c. A sampled label has two faults.** The catalog has, in this order: E at $2; F10 to F29 at $2.10 to
$2.29, in the group `f`; and A, B, C and D at $2. Every product is in the group `all`.

    id,products,offer               id,products,offer,limit
    L1,all,3 for $5                 R1,f;A;B;C,3 for $5,
                                    R2,f;B;D,3 for $5,
                                    R3,A,3 for $5.50,
                                    R4,E;f,3 for $5,1

- Right: 2 x C + 1 x D is $5.00 on the shelf and $6.00 at the checkout. The whole audit reports that basket,
  and R4's limit on 6 x E, so `--surveyed "all except A"` should report both.
- Seen: only R4's limit. Both audits say that L1 was partly tried. A line in NOTES.md allows this ("unless
  that offer or price is already reported"), but the ticket and rule 11 don't.

### Bug 2: a full stop turns "3 for 2" into "3 for $2"
The catalog has A at $2. The label is `L1,A,3 for 2.` and the rule is `R1,A,3 for 2`.

- Right: no finding, since a bare whole number counts units (NOTES.md), and the two charge the same. Or
  refuse the wording, as `buy 2 get 1 free.` is refused.
- Seen: "Overcharge of $2.00: rule R1 takes off less than label L1", with a shelf total of $2.00 for three,
  where the label means $4.00.

### Gaps for the owner to decide
Each of these follows README.md or NOTES.md, but could hurt a user. I saw them all.
- `--surveyed "bakery except CAKE; dairy"` takes dairy out, though it looks like the ticket's example in
  another order. An overcharge in dairy is set aside, and the audit exits with 0. Should an `except` that
  removes nothing be refused?
- A kept row can overcharge in another aisle while the survey exits with 0. The label is `25% off` and the
  rule is `$0.50 off`, both on BUN and YOG above, and both files have a `$3` tag on BUN. `--surveyed YOG`
  is clean, but BUN is $2.25 against $2.50. Is that row "audited in full"?
- If the export has two regular prices for a product, $2.00 and $2.50, and the label says $2.00, the audit
  exits with 0 and doesn't mention the higher one.
- `0` and `N/A` under `loyalty` are taken as cards, which gives "rule R1 needs the 0 card".
- A shopper with two cards is never tried. If a member's and a staff discount stack on the shelf but not
  at the checkout, the audit exits with 0.
- A label with no rule isn't reported while a better offer beats it, as `half price` does `10% off`.
- Sampling starts early. With F10 to F29 above under `3 for $5`, one rule that lacks F10 and another that
  lacks F20, it misses $1.40 on 2 x F10 + 1 x F20. It does say that it was cut short, and exits with 3.
- `price` refuses 16 different products under one `3 for $5`.
