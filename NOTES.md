# Notes

## What must always hold
1. Neither a contract nor a household's plan ever uses an index figure that hasn't been published yet.
2. A wage or a rent changes only on its own dates. A trigger never raises one between them, so it can
   delay a raise but never bring one forward.
3. A contract is never raised for a rise in prices that's smaller than its trigger. What a trigger
   holds back is never dropped, and the next raise takes in all of it.
4. Every payment is in whole cents, and no household gains or loses a cent that wasn't paid.
5. Paydays change when money moves, and never a price, the index or a weekly amount. Every cent that a
   contract has built up is paid, owed or not yet due, and falls due only on a payday.
6. A household never pays a bill with money that it owes on one that's listed above it.
7. A household never spends more than its allowance. It gives up its least important purchases first,
   and no more than the allowance requires.
8. With no shock, a household that could always pay its bills by buying nothing never misses one
   because it went shopping. That's promised where its weekly incomes cover its weekly bills, no
   household pays it, and its cycle is at most 52 weeks.
9. With no shock or change in costs, prices stay where they are. That's so at the opening, and again
   whenever a shock's echoes have died out.
10. Rounding to the cent doesn't build up from one shock or raise to the next. So with no indexation
    above 100%, a single rise in all supplies never takes the index more than a cent's worth past it.
    That's one cent as a percentage of the cheapest good's opening price, rounded up to a hundredth of
    a point.
11. A week that's refused leaves the economy as it was.

## Other rules
**The opening**
- The economy opens at rest, with nothing owed and no past inflation still to be passed on.
- A contract opens with its opening amount built up for (spacing minus first week) weeks.
- A scenario is refused if a good opens below its cost, a household wants nothing, there are no
  households, a contract's payer is its payee or its paydays aren't allowed, or a household's, shop's or
  good's name is repeated or unknown.

**Shocks and prices**
- Several shocks in one week apply in order. A shock can be as low as -100%, and supplies that cost
  nothing stay free whatever follows. A week with a shock to a good that nobody sells is refused.
- A shop's wages and rent are the weekly amounts of the contracts that it pays. They're spread over its
  usual sales, and each good carries a share by its opening price. What a shop is paid on a contract
  doesn't lower its costs.
- Shops never run out of goods or money, and their usual sales don't change when households cut back.
- Prices never fall. A fall in costs widens the margin, so the index and contracts only go up too.

**Rounding**
- Shocks and raises compound in ten-thousandths of a cent, and what's charged is the nearest cent.
- Margins, the opening one too, are judged on unrounded supplies, wages and rent. The cost that a week
  reports is in whole cents: the supplies to the nearest, plus the share of the bills rounded up.
- A restored price rounds up if the cent below would leave it behind its supplies, as percentages of
  their opening amounts, and otherwise down. So a shop whose margin is under a cent can be left losing
  a fraction of a cent on a unit.
- The index rounds to the nearest hundredth of a point, and purchasing power down to one.

**The index and raises**
- The index's basket is fixed at the opening, and includes what households give up. With a delay of 0, a
  contract can use that week's survey.
- Indexation can be from 0% to 10,000%. Raises compound, and none brings back pay.
- A rise is compared with a trigger exactly, with no rounding. A raise that's too small to show in whole
  cents is still a raise, so the next rise is measured from it.
- A rise that stays below a trigger is held back for good, so a shock's echoes can die out with a
  contract still behind prices.

**Payments**
- Each week's amount builds up in whole cents, after any adjustment, and a payday includes that week's.
  What isn't due yet is not debt.
- Shops and outsiders pay first and in full. If money reaches a household after a bill's turn, what that
  bill lacks is kept back for the next week, and only the rest goes to the bills below.
- A household keeps nothing back from a lower bill for a higher one that isn't due yet. So a weekly
  loan can be paid ahead of a monthly rent that's listed above it.
- Debts carry no interest, and a landlord's income is what was really paid.

**Households**
- A line of a shopping list is given up a unit at a time, and isn't made up for in a later week. A
  household buys nothing that ranks below something it gave up.
- The allowance is in whole cents, and is worked out afresh each week, after the bills are paid. The
  look-ahead starts from cash less debts, so nobody spends money that they owe. It covers incomes and
  bills alike, weekly ones too. It assumes that whatever falls due later is paid in full, but doesn't
  count on money that's overdue.
- Counted income is rounded down. Each week, a contract counts what it has paid but not yet counted,
  divided by the weeks left before its next payday, this one included. Before its first payday it counts
  its opening amount, which isn't taken off later.

**The limit**
- The limit of a trillion pesos covers every amount that a week reports, and some that it doesn't: what
  a contract opens with built up, all that's due on one in a week, the index's basket, a household's cash
  before it shops, the total of any payer's weekly amounts, and what any one shop, or all outsiders
  together, pay or are paid. Sums in the look-ahead have no limit, and never get a week refused.
- Savings and debts count too, so an economy can reach the limit with no shock. No zeros are ever struck
  off, so weeks are then refused for as long as they would pass it.

**The sample**
- A star compares a household's pay with the week before's. That pay is what its weekly contracts paid
  it, plus the weekly amounts of its others.
- The columns are always at least a space apart.
- An argument that isn't a number, or isn't UTF-8, gets the usage line and exit code 2. A number that the
  library refuses gets the reason and code 1. If the output is closed early, it ends quietly, with code 0.
