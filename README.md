# Prices Chasing Wages

A library, called from Rust, that steps a toy economy a week at a time. Wages, rents and shop prices
reset on different calendars, so one shock echoes for months, and a raise can vanish before the
next one arrives. Your program supplies the households, shops and contracts, and draws the charts.

## Try it
You need Stet, cargo and a C compiler. Build the crate, and run the sample caller:

    stet build --lib rust economy.stet -o dist/rust
    cargo run --quiet --manifest-path hosts/rust/Cargo.toml

It prints a year in an invented barrio, where supplies become 60% dearer in week 3. These are some
of its rows. Ana's raise in week 13 is gone by week 17, and in week 21 she's cutting back again.

    week  prices published     Ana     Beto    Carla     Rosa  Ana gives up
       2  100.00    100.00  101.12   100.95   101.07   100.00
       4  124.77    100.00   85.93    85.21    85.84    83.02  2 football, 1 beef
      13  130.33    127.99  107.12*  105.50    99.76*   90.53*
      17  136.74    130.33   96.16    97.39    96.74    94.64*
      21  140.13    136.74   94.17   100.45    95.00    92.79  1 football

Add `-- 100 6 26` for a shock of 100%, an index that's 6 weeks late, and 26 weeks between Ana's raises.
A fourth number is the weeks between paydays for her wage and rent, so `-- 60 2 13 4` pays them every
four weeks. A `*` still marks the week of a raise, though the money comes on the next payday.

## Use it
Add `stet_economy = { path = "dist/rust" }` to your dependencies, with the path to the crate that you
built. Its `cargo doc` lists every field. Money is in whole cents, and a contract's amount is
weekly, whatever its paydays.

```rust
use stet_economy::*;

fn main() -> Result<(), Box<dyn std::error::Error>> {
    let every = |weeks| Calendar { first_week: weeks, every_weeks: weeks };
    let mut economy = Economy::new(&Scenario {
        households: vec![Household {
            name: "Ana".into(),
            savings: 0,
            // The most important purchase goes first.
            shopping_list: vec![Need { good: "bread".into(), quantity: 10 }],
        }],
        shops: vec![Shop {
            name: "bakery".into(),
            goods: vec![Good { name: "bread".into(), price: 1_000, supply_cost: 400 }],
            reviews: every(1),
            thin_below: "90".parse()?, // It reprices below 90% of its opening margin.
            usual_sales: 25_000,       // Its wages and rent are spread over this.
        }],
        contracts: vec![Contract {
            name: "Ana's wage".into(),
            payer: Party::Shop("bakery".into()),
            payee: Party::Household("Ana".into()),
            amount: 10_000,
            // It's paid in weeks 1, 5, 9 and so on, four weeks' worth each time.
            paydays: Calendar { first_week: 1, every_weeks: 4 },
            adjustments: every(4),
            indexation: "100".parse()?, // Each raise makes up for all published inflation.
            trigger: "0".parse()?,      // It has no trigger clause.
        }],
        index: IndexSchedule { surveys: every(1), delay_weeks: 2 },
    })?;

    economy.step(&[Shock::AllGoods("50".parse()?)])?;
    for _ in 0..12 {
        let week = economy.step(&[])?;
        let ana = &week.households[0];
        let (power, missed) = (ana.purchasing_power, ana.purchases[0].given_up);
        println!("week {}: purchasing power {power}, loaves given up {missed}", week.number);
    }
    Ok(())
}
```

Each `step` runs one week, in this order:
1. **Shocks** make a lasting change in the cost of supplies, for every good or for one.
2. **Shops** whose date it is reprice the goods whose margins have worn thin, back to the opening
   margin, give or take a cent. A good's cost is its supplies and a share of the shop's wages and rent.
3. **The index** publishes the survey whose delay is over. Its basket is all the shopping lists.
4. **Contracts** whose date it is rise by their share of the inflation that was published since
   their last raise, if it has reached their trigger. Each one's weekly amount then builds up. On a
   payday all of that falls due, and what goes unpaid is due again every week.
5. **Households** buy down their lists within their allowance, and save the rest.

A contract's **trigger** (*cláusula gatillo*) is the percentage by which the published index has to
rise, since its last raise or else the opening, before it's raised. After a raise at 120.00, a trigger
of 10% needs 132.00, whatever the indexation. The raise is then the contract's usual share of the whole
rise, with no back pay. A trigger is from 0% to 10,000%, and 0% means no clause.

A trigger is only tested on the contract's own dates, so it can delay a raise but never bring one
forward. **For a clause that fires as soon as the rise is published, give the contract weekly
`adjustments`.**

Paydays are 1 to 52 weeks apart, and the first week can't be greater than the spacing. The first
payday is a full one, and until then households live on their savings and other income.

Households pay their bills in the scenario's order, and a bill doesn't wait for money that's listed
below it. So **list what one household pays another first,** above the bills that depend on it.

A household's **allowance** is the most that it could spend every week without running out, up to and
including the furthest of the next paydays of its non-weekly contracts. So it keeps the rent back,
and stretches a monthly wage to the month's end. If those contracts don't all have the same spacing, it
looks a whole **cycle** past this week: the least number of weeks that all the spacings divide, or 52 if
that's less. With a wage every 4 weeks and rent every 3, that's 12. It counts each contract's next
adjustment, from its own date, as this week's published figure would make it.

The look-ahead has limits:
- A cycle of over 52 weeks can still bring a missed bill.
- A long look-ahead spreads savings thinly, and one small yearly contract is enough to make it long. A
  household that can't cover its bills over that time buys nothing, even with cash in hand.
- It can't foresee a figure that isn't published yet, or another household's paying late.
- A household whose contracts are all weekly looks at this week alone.

Its **purchasing power** is its counted income as a percentage of its weekly bills and its whole list,
so 100 just covers the week. **Counted income** spreads each payment over the weeks before that
contract's next payday, while `income` is the cash received. No amount or total may pass a trillion
pesos, apart from the sums in a look-ahead, and a week in which one would is refused as `TooLarge`.
NOTES.md has the finer rules.

## What's proved
An economy opens with just the households, goods, contracts and index that its scenario gives, and
with nothing owed. Each contract has its opening amount built up for (spacing minus first week) weeks.
Then these hold for every economy, in every week that `step` returns.

**Prices**
- A good's supplies change only by the shocks that hit it, each to a ten-thousandth of a cent. Its
  reported cost is its supplies, to the nearest cent, plus its share of its shop's weekly wages and
  rent, rounded up.
- A price changes only on its shop's dates, and only if its margin is thin, judged on unrounded
  supplies, wages and rent. It then comes within a cent of restoring the opening margin. It's rounded
  up if the cent below would have risen by less than its supplies have, and otherwise down. No price
  falls, and a second review at the same costs would raise none.
- Where a shop pays no contracts, a restored price is the opening one raised by the same percentage as
  the good's unrounded supplies, rounded up to a cent.
- With no indexation above 100%, a single rise in all supplies never takes the index more than a
  cent's worth past it, however long it echoes. That's one cent as a percentage of the cheapest good's
  opening price, rounded up to a hundredth of a point. With bread at 10.00, a shock of 10% can't take
  it past 110.10.
- From the opening until the first shock, no price, wage, rent or index figure moves.
- Once an economy has *settled*, no price, wage or rent moves until supplies get dearer. Settled
  means that a review would raise no price, and that no rise in prices, published or not, is still to
  raise a contract. An economy opens that way.
- The week reports every good, in the scenario's order, with its price and its cost.

**The index and contracts**
- The level of prices is what all the shopping lists cost that week, against their opening cost.
- The published figure is the level from the newest survey whose delay is over, or the opening one
  if there's none yet.
- A contract changes only on its own dates, and only by its share of the rise in that figure.
  Fractions of a cent are carried from one raise to the next.
- On each of its own dates, a contract is raised if the published rise has reached its trigger, and
  never for less. With a trigger of 0%, any rise is enough.
- When a trigger has held a contract back, its next raise is its share of the whole rise since its
  last. That raise never comes if the rise stays below the trigger.
- A contract with 100% indexation keeps in step with the last figure that it used, to the nearest
  cent, however many raises it has had. At 132.00, it's 132% of its opening amount.
- Payments are whole cents, and go from each contract's own payer to its own payee. What's due is
  either paid or still owed. Shops and outsiders pay first and in full. Households then pay in the
  scenario's order. A bill is only left unpaid if, by its turn, the money has run out or is owed on
  the bills above it.
- A household that pays anything on a bill has kept back all that it owes on those above it.

**Paydays**
- Every cent that a contract has built up is paid, owed or not yet due. All that has built up falls
  due on a payday, and in any other week only the old debts are due.
- A household's counted income adds up the contracts that pay it. Each week, a contract counts what it
  has paid but not yet counted, divided by the weeks left before its next payday and rounded down. So
  every cent is counted before that payday.
- Before its first payday, a contract counts its opening amount, though it has paid nothing yet.
- If all paydays are weekly, each week's amount is due that week, counted income is income, and the
  allowance is cash less debts, or zero if the debts are greater.

**Households**
- A household's savings change by exactly what it received, paid and spent, and never go below zero.
- Its list stays as the scenario gave it, and every unit on it is reported as bought or given up,
  at that week's price.
- Its allowance is the most that it could spend every week without running out, up to its furthest
  next payday or through its cycle, as described above. It's zero if even spending nothing leaves it
  short.
- That plan counts each contract's next adjustment from its own date, by the rule for a real raise. It
  uses this week's published figure and no other, and assumes that nobody pays late.
- It never spends more than its allowance, buys nothing that ranks below something it gave up, and
  doesn't shop with money that it owes. What's left of its allowance wouldn't buy one more of the
  first thing that it gave up.
- Its purchasing power is its counted income, as a percentage of its bills' weekly amounts and of
  its whole list at that week's prices.

**Refusals**
- A week that's refused changes nothing. A shock to a good that nobody sells is always refused, and
  `UnknownGood` always names such a good.
- A scenario is refused if it has no households, an empty list, a repeated or unknown name of a
  household, shop or good, or a contract whose payer is its payee or whose paydays aren't allowed. Any
  other scenario can only be refused as `PricedBelowCost` or `TooLarge`.
- Unless it's `TooLarge`, the reason that a scenario is refused for is true of the household, shop,
  good or contract that it's about.
- Until the first shock, no week is refused while the money is within the limit. It's enough that these
  sums fit: the index's basket, each household's savings plus all the money in contracts, and its list
  plus that money. The money in contracts is what's built up, this week included, owed or not yet counted.
- Neither `Economy::new` nor `step` can panic or overflow, short of running out of memory.

## What's only tested
- That a week or a scenario is refused as `TooLarge` only when it passes the limit. That's proved
  of each cost, price and raise by itself, but not of a whole scenario, or of a whole week from the
  first shock on.
- That two towns that differ only in their paydays have the same prices, index and weekly amounts.
  The proved rules for those make no mention of paydays, but comparing two runs is only tested.
- That with no shock, a household that could always pay its bills by buying nothing never misses one
  because it went shopping. That's promised where its weekly incomes cover its weekly bills, no
  household pays it, and its cycle is at most 52 weeks. It's tested on generated budgets, for three years.
- That a household's plan matches what then really falls due, if nothing more is published.
- That a raise that's planned for gets no week refused before its own, however large it is.
- That a household that went shopping can pay the next week's bills. That's tested where it has a
  non-weekly contract, there's no shock and no household pays another.
- Which of a contract's two parties `UnknownParty` names.
- That rounding doesn't build up over many shocks, or over raises that aren't 100% of inflation. That's
  tested only where no shop pays a contract, so raises don't feed back into prices.
- That a shocked economy ever settles. That's tested on a few hand-made towns. Where wages are most of
  the costs, an indexation of 105% can spiral until weeks are refused.
- That an echo gets as far as its shock, with full indexation and shops that pass on every rise. That's
  tested on a few hand-made towns. Rounding can stop others short, as where a good has no supplies.
- The generated Rust crate and the sample caller, by the tests in hosts/rust/tests. The proofs stop
  at the Stet functions that the crate calls.

The other tests are weeks worked out by hand, and generated towns compared week by week with a plain
model. Those towns have amounts of a few cents, of real pesos and near the limit. Their runs include
ten years of inflation, hyperinflations that reach the limit, and refused weeks along the way. Each
has three households, two shops and four goods, and about half of its contracts are weekly. About half
have a trigger.

## What's checked at run time
Each number that Rust passes in is checked against its range, on every call.
