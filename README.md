# Prices Chasing Wages

This library steps a toy economy a week at a time, so that families can explore why a raise can vanish
before the next one arrives. Wages, rents and shop prices reset on different calendars, so one shock
echoes for months. Your Rust program invents the households, shops and contracts, and draws the charts.
The library, which is written in Stet, reports each household's purchasing power and what it gave up.

## Run the sample
You need Stet, cargo and a C compiler. From this folder, build the crate and run the sample program:

```sh
stet build --lib rust economy.stet -o dist/rust
cargo run --quiet --manifest-path hosts/rust/Cargo.toml
```

It prints a year in an invented barrio, where the shops' supplies become 60% dearer in week 3. These are
some of its rows. Ana's raise in week 13 is gone by week 17, and in week 21 she's cutting back again.

```text
week  prices published     Ana     Beto    Carla     Rosa  Ana gives up
   2  100.00    100.00  101.12   100.95   101.07   100.00
   4  124.77    100.00   85.93    85.21    85.84    83.02  2 football, 1 beef
  13  130.33    127.99  107.12*  105.50    99.76*   90.53*
  17  136.74    130.33   96.16    97.39    96.74    94.64*
  21  140.13    136.74   94.17   100.45    95.00    92.79  1 football
```

- `prices` is what all the shopping lists cost that week, as a percentage of their opening cost.
- `published` is the newest official figure for that index. It comes out late, and raises follow it.
- Under each name is that household's **purchasing power,** which is its income as a percentage of its
  weekly bills and its whole shopping list. So 100 just covers the week. A `*` marks the week of a
  raise, even if the money comes on a later payday.
- The last column lists what Ana went without.

The sample takes up to four numbers: the shock as a percentage, the index's delay in weeks, the weeks
between Ana's raises, and the weeks between paydays for her wage and rent. The defaults are `60 2 13 1`.
For example, add `-- 100 6 26` to the second command for a larger shock, a later index and rarer raises.

## Call it from Rust
Add the crate that you built to your Cargo.toml, with the path to it from there. Its `cargo doc`
describes the fields, and all money is in whole cents.

```toml
[dependencies]
stet_economy = { path = "dist/rust" }
```

```rust
use stet_economy::*;

fn main() -> Result<(), Box<dyn std::error::Error>> {
    let every = |weeks| Calendar { first_week: weeks, every_weeks: weeks };
    let mut economy = Economy::new(&Scenario {
        households: vec![Household {
            name: "Ana".into(),
            savings: 0,
            // The most important purchase goes first.
            shopping_list: vec![Need { good: "bread".into(), quantity: 10 }],
        }],
        shops: vec![Shop {
            name: "bakery".into(),
            goods: vec![Good { name: "bread".into(), price: 1_000, supply_cost: 400 }],
            reviews: every(1),
            thin_below: "90".parse()?, // It reprices below 90% of its opening margin.
            usual_sales: 25_000,       // Its wages and rent are spread over this.
        }],
        contracts: vec![Contract {
            name: "Ana's wage".into(),
            payer: Party::Shop("bakery".into()),
            payee: Party::Household("Ana".into()),
            amount: 10_000,
            // It's paid in weeks 1, 5, 9 and so on, four weeks' worth each time.
            paydays: Calendar { first_week: 1, every_weeks: 4 },
            adjustments: every(4),
            indexation: "100".parse()?, // Each raise makes up for all published inflation.
            trigger: "0".parse()?,      // It has no trigger clause.
        }],
        index: IndexSchedule { surveys: every(1), delay_weeks: 2 },
    })?;

    // Supplies become 50% dearer in week 1, and then eight more weeks go by.
    economy.step(&[Shock::AllGoods("50".parse()?)])?;
    for _ in 0..8 {
        let week = economy.step(&[])?;
        let ana = &week.households[0];
        let (power, missed) = (ana.purchasing_power, ana.purchases[0].given_up);
        println!("week {}: purchasing power {power}, loaves given up {missed}", week.number);
    }
    Ok(())
}
```

It prints these lines. Ana's first raise comes in week 4, but the bakery has passed it on by her payday in
week 5, so she's hardly better off.

```text
week 2: purchasing power 80.00, loaves given up 2
week 3: purchasing power 80.00, loaves given up 2
week 4: purchasing power 80.00, loaves given up 2
week 5: purchasing power 81.81, loaves given up 2
week 6: purchasing power 81.81, loaves given up 2
week 7: purchasing power 81.81, loaves given up 2
week 8: purchasing power 81.81, loaves given up 2
week 9: purchasing power 91.27, loaves given up 1
```

## How a week works
Each `step` runs five stages, in this order.
1. **Shocks** make a lasting change in the cost of supplies, for every good or for one.
2. **Shops** whose date it is review their prices. A good's cost is its supplies and a share of the
   shop's wages and rent. Its **margin** is the share of its price that's left after that cost. A margin
   that has worn thin is put back to its opening size, give or take a cent.
3. **The index** publishes the survey whose delay is over.
4. **Contracts,** such as wages and rents, are raised if it's their date. A contract's **indexation** is
   the share of the inflation published since its last raise that it makes up for. After inflation of
   20%, an indexation of 50% gives a raise of 10%. A shop passes a raise on at a later review, which is
   how a shock echoes.
5. **Households** are paid, pay their bills, buy down their lists within their allowance, and save the rest.

No amount may pass a trillion pesos, and a week in which one would is refused as `TooLarge`. NOTES.md has
the finer rules, such as how amounts are rounded.

### Paydays and bills
A contract's amount is weekly, and builds up until it all falls due on a payday. Whatever goes unpaid is
due again every week. Paydays are 1 to 52 weeks apart, and the first week can't be greater than that
spacing. The first payday is a full one, and until then households live on their savings and other income.

Purchasing power uses **counted income,** which spreads each payment over the weeks before that
contract's next payday. It leaves out savings and old debts.

Households pay their bills in the scenario's order, and a bill doesn't wait for money that's listed
below it. So **list what one household pays another first,** above the bills that depend on it.

### Triggers
A contract's **trigger** (*cláusula gatillo*) is the percentage by which the published index has to
rise, since its last raise or else the opening, before it's raised. After a raise at 120.00, a trigger
of 10% needs 132.00, whatever the indexation. The raise is then the contract's usual share of the whole
rise. A trigger is from 0% to 10,000%, and 0% means no clause.

A trigger is only tested on the contract's own dates, so it can delay a raise but never bring one
forward. **For a clause that fires as soon as the rise is published, give the contract weekly
`adjustments`.**

### How far a household looks ahead
A household's **allowance** is the most that it could spend every week without running out, up to and
including the furthest of the next paydays of its non-weekly contracts. So it keeps the rent back, and
stretches a monthly wage to the month's end. If those contracts don't all have the same spacing, it looks
a whole **cycle** past this week. That's the least number of weeks that all the spacings divide, or 52 if
that's less. It counts each contract's next adjustment, from its own date, as this week's published
figure would make it.

The look-ahead has limits.
- A cycle of over 52 weeks can still bring a missed bill.
- A long look-ahead spreads savings thinly, and one small yearly contract is enough to make it long. A
  household that can't cover its bills over that time buys nothing, even with cash in hand.
- It can't foresee a figure that isn't published yet, or another household's paying late.
- A household whose contracts are all weekly looks at this week alone.

## What's proved
An economy is proved to open as its scenario says, and these rules are proved for every week that
`step` returns. `stet prove --list-claims` prints their exact wording.
- **Prices** change only on their shops' dates, and only where a margin is thin. They never fall, and
  a new price is within a cent of restoring the opening margin. Supplies change only by shocks.
- **Nothing moves without a cause.** No price, wage or rent changes before the first shock. Once no
  review would raise a price, and no rise in prices, published or not, is still to raise a contract, none
  changes until supplies get dearer.
- **An echo is bounded.** With no indexation above 100%, a single rise in all supplies never takes the
  index more than a cent's worth past it. If the cheapest good opens at 10.00, a shock of 10% can't take
  the index past 110.10.
- **The index** follows the cost of the shopping lists, and the published figure is from the newest
  survey whose delay is over.
- **Contracts** are raised on just those of their dates when the published rise has reached their trigger,
  and by their share of the whole rise. With 100% indexation, one keeps in step with the last figure that
  it used, to the nearest cent.
- **No cent is lost.** What a contract has built up is paid, owed or not yet due, and falls due only on a
  payday. Savings change by exactly what was received, paid and spent, and never go below zero. No bill is
  paid with money that's owed on one above it.
- **Households** have the allowance and the purchasing power described above. They spend no more than the
  allowance, and give up their least important purchases first. What's left of it wouldn't buy one more of
  the first thing that they gave up.
- **A refused week changes nothing.** Apart from `TooLarge`, a refusal's reason is true of what it's
  about. Neither `Economy::new` nor `step` can panic or overflow, short of running out of memory.

## What's only tested
The tests are weeks worked out by hand, and small generated towns, many of which are compared week by week
with a plain model. They check these things, which aren't proved.
- A scenario or a week is refused as `TooLarge` only when it really passes the limit.
- Two towns that differ only in their paydays have the same prices, index and weekly amounts.
- A household's plan matches what then falls due, if nothing more is published. Planning for a raise gets
  no week refused.
- With no shock, shopping never costs a household a bill that it could have paid, under the conditions in
  NOTES.md. If no household pays another, one that looks ahead and went shopping can pay next week's bills.
- Rounding doesn't build up over many shocks or partial raises. That's tested only where no shop pays a
  contract.
- A shocked economy settles, and with full indexation its echo gets as far as the shock. That's tested on
  a few hand-made towns, and isn't true of all. An indexation above 100% can spiral until weeks are
  refused, and rounding can stop an echo short.
- `UnknownParty` names the right one of a contract's two parties.
- The generated crate, the sample and the examples on this page work. The proofs stop at the Stet functions
  that the crate calls. Each number from Rust is checked against its range on every call.

To run the proofs and the tests, use `stet prove --thorough` and `stet test --thorough --scripts`. The
sample's tests need Rust 1.87 or later.
