# Reviews

## 2027-01-09, at 6a48e7b
Amounts are in pesos. The examples start from this town: one bakery sells bread at 10.00 (supplies
5.00), has usual sales of 1,000.00, reviews every week and is thin below 100%. The index is surveyed
every week with no delay. Ana has no savings and wants 6 loaves. Her wage of 100.00 comes from outside,
is fully indexed, has weekly adjustments and paydays, and has no trigger. Shocks hit all supplies in week 1.

### Bugs
**1. Rounding builds up from raise to raise, and carries prices past the shock.**
- Input: bread's supplies cost 0.50, and the bakery pays Ana's wage, which is 949.00. One shock of 10%
  takes the supplies to exactly 0.55.
- Right answer: bread stops at 11.00 and the index at 110.00, give or take a cent of bread. At that
  point supplies, wage and price are all 10% up, and the margin is the opening one. NOTES.md's rule 8
  says that rounding to the cent doesn't build up from one shock or raise to the next.
- What it did: the index passes 110.00 in week 30, and climbs until week 47, to **111.80**. Bread ends
  at 11.18 and the wage at 1,060.98, not 1,043.90. A family sees an echo that's larger than the shock.

It's worse where wages are more of the costs, and where prices are fewer cents. The same towns with
every amount 1,000 times larger stay within the shock. Each row has one shock of 10%.

| Bread | Supplies | Wage | The index ends at | With amounts × 1,000 |
|-|-|-|-|-|
| 10.00 | 2.00 | 779.00 | 110.50 | 109.98 |
| 10.00 | 0.50 | 949.00 | 111.80 | 109.91 |
| 10.00 | 0.10 | 989.00 | 118.20 | 109.52 |
| 1.00 | 0.05 | 930.00 | 129.00 | 109.93 |

I didn't see it with bread at 2,500.00, as in the sample, and each of these runs stopped in the end.

**2. The sample's first two columns run together once prices reach 10000.00.** This one is cosmetic.
- Input: the sample caller, with `-- 11000`.
- Right answer: a last row that shows week 52, and then prices of 10170.44.
- What it did: the row begins `5210170.44  10056.24`.

### For the owner to decide
These follow README.md and NOTES.md, but could mislead a family.
- **A trigger never protects anyone sooner.** With adjustments every 13 weeks and prices up 50% in week
  3, the wage waits for week 13, with a trigger of 10% or without. This is NOTES.md's open question.
- **A rise below the trigger is never made up.** With a trigger of 10% and a shock of 9.8%, the wage is
  still 100.00 after ten years.
- **Purchasing power can look fine while a household buys nothing.** With paydays every 4 weeks from
  week 4, Ana shows 166.66 in weeks 1 to 3, and gives up every loaf.
- **A household doesn't save for a rent raise that it could foresee.** Pay the wage every 4 weeks from
  week 1, and adjust it in week 13. Add a fully indexed rent of 40.00 a week, paid every 4 weeks from week
  4 and adjusted in week 4. A shock of 200% is published in week 1. Ana spends 60.00 in each of weeks 1
  to 3, and is then 20.00 short of the rent.
- **With only weekly contracts, a household keeps nothing for next week's bills.** With savings of 100.00
  and a rent of 110.00, Ana buys 8 loaves in two weeks, and is in debt from week 3.
- **A shock of -100% can't be undone.** Two later shocks of 1,000% leave the supplies free.
- **Indexation above 100% can spiral until weeks are refused.** With supplies of 0.50 and a wage of 900.00
  from the bakery at 105%, one shock of 10% has week 235 refused as `TooLarge`.

### What else I tried, through the Rust crate, and found right
- 2,997 random towns for 60 weeks each, against a separate model in exact arithmetic. They mixed triggers,
  paydays, debts between households, and rises and falls in costs. Every figure agreed.
- Calendars and delays from 0 to `usize::MAX`, the largest and smallest shocks, stepping on after a refusal,
  oddly written percentages, and names that are empty, hold a NUL or differ only in how an accent is written.
- Up to 160,000 households, shops, contracts, list lines or shocks, which take at most 0.35 s a week. A
  million weeks run with no slowing, and eight threads at once give the same answers.
- The sample's four sliders, and the rows that README.md quotes.
