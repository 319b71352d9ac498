# Reviews

## 2027-01-09, at 6a48e7b
Amounts are in pesos. The examples start from this town: one bakery sells bread at 10.00 (supplies
5.00), has usual sales of 1,000.00, reviews every week and is thin below 100%. The index is surveyed
every week with no delay. Ana has no savings and wants 6 loaves. Her wage of 100.00 comes from outside,
is fully indexed, has weekly adjustments and paydays, and has no trigger. Shocks hit all supplies in week 1.

### Bugs
**1. Rounding builds up from raise to raise, and carries prices past the shock.**
- Input: bread's supplies cost 0.50, and the bakery pays Ana's wage, which is 949.00. One shock of 10%
  takes the supplies to exactly 0.55.
- Right answer: bread stops at 11.00 and the index at 110.00, give or take a cent of bread. At that
  point supplies, wage and price are all 10% up, and the margin is the opening one. NOTES.md's rule 8
  says that rounding to the cent doesn't build up from one shock or raise to the next.
- What it did: the index passes 110.00 in week 30, and climbs until week 47, to **111.80**. Bread ends
  at 11.18 and the wage at 1,060.98, not 1,043.90. A family sees an echo that's larger than the shock.

It's worse where wages are more of the costs, and where prices are fewer cents. The same towns with
every amount 1,000 times larger stay within the shock. Each row has one shock of 10%.

| Bread | Supplies | Wage | The index ends at | With amounts × 1,000 |
|-|-|-|-|-|
| 10.00 | 2.00 | 779.00 | 110.50 | 109.98 |
| 10.00 | 0.50 | 949.00 | 111.80 | 109.91 |
| 10.00 | 0.10 | 989.00 | 118.20 | 109.52 |
| 1.00 | 0.05 | 930.00 | 129.00 | 109.93 |

I didn't see it with bread at 2,500.00, as in the sample, and each of these runs stopped in the end.

**2. The sample's first two columns run together once prices reach 10000.00.** This one is cosmetic.
- Input: the sample caller, with `-- 11000`.
- Right answer: a last row that shows week 52, and then prices of 10170.44.
- What it did: the row begins `5210170.44  10056.24`.

### For the owner to decide
These follow README.md and NOTES.md, but could mislead a family.
- **A trigger never protects anyone sooner.** With adjustments every 13 weeks and prices up 50% in week
  3, the wage waits for week 13, with a trigger of 10% or without. This is NOTES.md's open question.
- **A rise below the trigger is never made up.** With a trigger of 10% and a shock of 9.8%, the wage is
  still 100.00 after ten years.
- **Purchasing power can look fine while a household buys nothing.** With paydays every 4 weeks from
  week 4, Ana shows 166.66 in weeks 1 to 3, and gives up every loaf.
- **A household doesn't save for a rent raise that it could foresee.** Pay the wage every 4 weeks from
  week 1, and adjust it in week 13. Add a fully indexed rent of 40.00 a week, paid every 4 weeks from week
  4 and adjusted in week 4. A shock of 200% is published in week 1. Ana spends 60.00 in each of weeks 1
  to 3, and is then 20.00 short of the rent.
- **With only weekly contracts, a household keeps nothing for next week's bills.** With savings of 100.00
  and a rent of 110.00, Ana buys 8 loaves in two weeks, and is in debt from week 3.
- **A shock of -100% can't be undone.** Two later shocks of 1,000% leave the supplies free.
- **Indexation above 100% can spiral until weeks are refused.** With supplies of 0.50 and a wage of 900.00
  from the bakery at 105%, one shock of 10% has week 235 refused as `TooLarge`.

### What else I tried, through the Rust crate, and found right
- 2,997 random towns for 60 weeks each, against a separate model in exact arithmetic. They mixed triggers,
  paydays, debts between households, and rises and falls in costs. Every figure agreed.
- Calendars and delays from 0 to `usize::MAX`, the largest and smallest shocks, stepping on after a refusal,
  oddly written percentages, and names that are empty, hold a NUL or differ only in how an accent is written.
- Up to 160,000 households, shops, contracts, list lines or shocks, which take at most 0.35 s a week. A
  million weeks run with no slowing, and eight threads at once give the same answers.
- The sample's four sliders, and the rows that README.md quotes.

## 2027-01-09, a second review, at 944d7f2
I found no new bug in the library, and one small one in the sample. The code hasn't changed, so the
two bugs above still stand. The examples start from the same town. "Paydays 2/3" means first in week
2 and then every 3 weeks, and a rent goes outside unless it says otherwise.

### Bugs
**3. The sample panics on an argument that isn't UTF-8.** It's minor, and needs a terminal or a script
in another encoding.
- Input: the sample caller, with `-- $'60\xb0'`, which is `60°` in Latin-1.
- Right answer: the usage line and exit code 2, as for `60%` or any other argument that isn't a number.
- What it did: it panicked, with exit code 101.

### For the owner to decide
These follow the tickets and NOTES.md, but could mislead a family.
- **A household can spend its way into missing the rent, with no shock.** Give the wage paydays 1/4, and
  add a rent of 70.00 with paydays 2/3. Ana buys 4, 5, 5 and 5 loaves, then none in weeks 5 to 8, and is
  still 20.00 short of the rent. That repeats every 12 weeks. At 2 loaves a week she'd never miss either.
  README.md blames such shortfalls on raises and late payments, and there are none here. With one wage
  and one rent, it only recurred where neither spacing divides the other and rent was 60% of the wage or more.
- **A little more income can stop a household eating.** Give Ana savings of 1,000.00 and a fully indexed
  weekly rent of 60.00, adjust her wage in week 4, and shock supplies by 100%. She buys her 6 loaves in each
  of weeks 1 to 3. Add an income of 1.00 a week with paydays 52/52, and she buys none, with over 900.00 in hand.
- **With partial indexation, rarer raises end in higher pay.** Take 50% indexation, and a shock of 2% in
  each of 52 weeks. The index ends at 280.00. The wage ends at 167.76 with weekly raises, and at 190.00
  with one in week 52. A trigger can do the same: shocks of 50% in weeks 1 and 2 give 156.25 with no clause,
  and 162.50 with a trigger of 100%.
- **Rounding can double a shock or swallow it, with no wages in the costs.** With bread at 10.00 and
  supplies of 0.05, a shock of 9% moves nothing, and one of 10% takes the index to 120.00. With bread at
  1.00 and supplies of 0.25, one of 2% takes it to 104.00. README.md warns only of prices chasing wages.
  Whoever fixes bug 1 should note that the trigger ticket's case 1 relies on this rounding: two shocks of
  4% give 108.20, and not 108.16.
- **Rounding can make a trigger miss.** With a trigger of 10% and shocks of 10% in weeks 1 to 4, the index
  goes from 133.20 to 146.40, so the fourth raise never comes. With bread at 2,500.00 and five shocks, the
  fifth is the one that's missed.
- **A larger shock can leave prices lower for good.** Make the bakery thin below 75%. Shocks of 25% and
  then 20% end at 150.00, while 26% and then 20% end at 126.00.
- **Late rent makes a landlord's purchasing power leap.** Make the wage 60.00 with paydays 4/4, and have
  Ana pay Rosa 40.00 with paydays 1/4. Rosa wants 4 loaves, and shows 0, 0, 0, 400, 50, 50, 50 and 250.
- **A full first payday can look like the effect of a shock.** With a rent of 40.00 on paydays 1/52 and no
  shock, Ana owes 1,980.00 in week 1 and buys nothing for 20 weeks. Her purchasing power is 100.00.
- **`1.000` is read as 1%,** though in Argentina it means a thousand. `12,5` is refused.
- **`cargo doc` says less than README.md promises.** Half of the 62 fields have no description of their
  own, and after README.md's `stet build` it calls the claims "not proved". After `stet release` it doesn't.

### What else I tried, through the Rust crate, and found right
- 4,997 random towns for 120 weeks, each against itself with its households, shops and goods reversed, its
  lists split into single units, each shock given a good at a time, and a second copy of the town beside it.
  The answers agreed, and the town's cash added up. Shops, goods and households shared names.
- One shock in each of those towns, whose indexation was at most 100%. Prices had stopped by week 2,700.
- A program that stays open: 30,000 years rerun, 10,000 short-lived threads, 1.5 million refused weeks and
  600,000 refused scenarios left it under 4 MB. An economy can move to a new thread each week, and
  100,000 can be open at once, at about 10 KB each.
- 160,000 contracts on one household, goods shocked one by one, or households in a ring of debts with
  200-letter names. Time grows in step with size, to at most 1.1 s a week.
- 3,900 settings of the sample's sliders, with every payday spacing. Prices never passed the shock, and
  with no shock nobody went without.
- README.md's Rust example, and the sample's tests against the crate from `stet release`.
